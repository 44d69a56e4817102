import test_tabs { css, open_tab }

with test_tabs

test "the best bet follows the facets, and opens in its own paddock" {
  tab = open_tab("/")
  tab.type("Sown in", "Long Acre")
  expect tab.texts(css(".best-bet p")) == [
    "Best bet: Lucerne in Top Bank. It would save 16.7 days of that hay in a settled year. Counting every week, it’s −4.5 days of grazing in the sowing year, and +8.8 days in a settled one.",
  ]
  tab.click(css(".option-name", text: "2 to 4 years"))
  tab.click("Try it")
  expect tab.texts(css(".trial h2")) == ["Chicory in Top Bank"]
}

test "there's no best bet for weeks that aren't hungry" {
  tab = open_tab("/")
  tab.type("First week", "May 7")
  tab.type("Last week", "May 27")
  expect tab.is_visible("You need no hay then, so there are no days to gain.")
  expect tab.count(css(".best-bet")) == 0
}
