import test_tabs { BrowserTab, css }
import ../rules/calendar { Month }
import ../rules/farm { Farm, Flock }
import ../rules/helpers { level_paddock }
import ./steps { example_with, open_farm }

with test_tabs

// The headline, the days of hay and her weeks.
fn summary(tab: BrowserTab) -> List<Text> {
  tab.texts(css(".headline :is(h2, mark), .chosen-dates"))
}

fn week_buttons(tab: BrowserTab) -> List<Text> { tab.texts(css(".week-picker button")) }

test "a small flock runs short once a year" {
  expect summary(example_with(100))
    == ["The grass runs short once a year", "8.3 days of hay", "Dec 24 to Feb 11"]
}

test "a large flock runs short all year, and has no other gap to choose" {
  tab = example_with(500)
  expect summary(tab)[..2] == ["The grass runs short all year", "208.7 days of hay"]
  expect week_buttons(tab) == ["All year"]
  expect tab.texts(css("#results-title")) == ["36 forages grow at some time of year"]
}

test "three months with no growth are three gaps" {
  var paddock = level_paddock("Ley", 10.0, 40.0)
  for month in [Month.february, Month.june, Month.october] {
    paddock.monthly_growth[Int(month)] = 0.0
  }

  tab = open_farm(Farm {
    flock: Flock { ewes: 100, monthly_intake: [2.0; 12] },
    paddocks: [paddock],
  })

  expect summary(tab)
    == ["The grass runs short 3 times a year", "76 days of hay", "Oct 1 to Oct 28"]
  expect week_buttons(tab) == ["Jan 29 to Feb 25", "Jun 4 to Jul 1", "Oct 1 to Oct 28", "All year"]
}
