import test_tabs { css, in_row, open_tab }

with test_tabs

test "the paddocks that suit a forage come first, with the same figures as its result" {
  tab = open_tab("/")
  expect tab.texts(in_row("Lucerne", css("dd"))) == ["+18.7 days", "−4.5 days", "+9.9 days"]
  tab.click("Try Lucerne")
  expect tab.texts(css("tbody tr:has(.row-link)"))[0]
    == "Top Bank Suits it +18.7 days −4.5 days +9.9 days +45 days"
  expect tab.texts(css(".row-link"))[..3] == ["Top Bank", "Quarry Piece", "Home Close"]
  expect tab.count(css("td", text: "Doesn’t suit it")) == 3
}

test "picking a row moves the trial there" {
  tab = open_tab("/")
  tab.click("Try Lucerne")
  tab.click("Try it in Home Close")
  expect tab.texts(css(".trial h2")) == ["Lucerne in Home Close"]
  expect tab.texts(css(".row-link[aria-current]")) == ["Home Close"]
  expect tab.texts(css(".years h3 span"))
    == tab.texts(css("tr:has([aria-current]) :is(.gain, .loss)"))[1..3]
}

test "the table's first figure is for the chosen weeks" {
  tab = open_tab("/")
  tab.click("Nov 5 to Mar 11")
  tab.click("Try Kale")
  expect tab.texts(css("tbody tr:has(.row-link)"))[0]
    == "Top Bank Suits it +57.6 days +54.1 days +54.1 days"
}

test "the headings have no sort ranks" {
  tab = open_tab("/")
  tab.click("Try Lucerne")
  expect tab.texts(css("thead th")) == [
    "Paddock",
    "Ground",
    "Jul 2 to Sep 9, settled",
    "Sowing year",
    "Settled year",
    "All 6 years",
  ]
}

test "a heading sorts the rows either way, and leaves the trial where it is" {
  tab = open_tab("/")
  tab.click("Try Lucerne")
  rising: List<Text> = [
    "Long Acre", "Home Close", "Quarry Piece", "Church Field", "Water Meadow", "Top Bank",
  ]
  for (rows, ends) in [
    (rising, ["+0.1 days", "+9.9 days"]),
    (rising.reversed(), ["+9.9 days", "+0.1 days"]),
  ] {
    tab.click(css("th button", text: "Settled year"))
    expect tab.texts(css(".row-link")) == rows
    settled = tab.texts(css("tr:has(.row-link) > :nth-child(5)"))
    expect [settled[0], settled[5]] == ends
    expect tab.texts(css(".trial h2")) == ["Lucerne in Top Bank"]
  }
}
