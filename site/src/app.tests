import test_tabs { css, open_tab }

with test_tabs

test "the first visit tells the story of an example farm" {
  tab = open_tab("/")
  expect tab.is_visible("The grass runs short twice a year")
  expect tab.texts(css(".callout"))
    == ["52.4 days of hay Nov 5 to Mar 11", "17.2 days of hay Jul 2 to Sep 9"]
  expect tab.texts(css("mark")) == ["69.6 days of hay"]
  expect tab.texts(css(".year-chart .gridline")) == ["500", "1,000", "1,500 kg a day"]
}
