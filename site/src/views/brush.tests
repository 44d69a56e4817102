import test_tabs { BrowserTab, css, open_tab }
import ./steps { brush_weeks, point_at_week, week_x }

with test_tabs

const summer_gap = "Jul 2 to Sep 9"

fn chosen(tab: BrowserTab) -> Text { tab.texts(css(".chosen-dates")).join("|") }

test "a drag chooses the same weeks in either direction" {
  tab = open_tab("/")
  expect chosen(tab) == summer_gap
  brush_weeks(tab, 30, 34)
  expect chosen(tab) == "Jul 30 to Sep 2"
  tab.click("All year")
  brush_weeks(tab, 34, 30)
  expect chosen(tab) == "Jul 30 to Sep 2"

  (chart, band) = (tab.bounding_box(css(".brush")), tab.bounding_box(css(".year-chart .chosen")))
  expect (band.x - chart.x - chart.width * 30.0 / 52.0).abs() < 1.0
  expect (band.width - chart.width * 5.0 / 52.0).abs() < 1.0
}

test "a drag off the edge stops at the year's end" {
  tab = open_tab("/")
  brush_weeks(tab, 48, 58)
  expect chosen(tab) == "Dec 3 to Dec 31"
}

test "a click chooses a whole gap, or else one week" {
  tab = open_tab("/")
  brush_weeks(tab, 2, 2)
  expect chosen(tab) == "Nov 5 to Mar 11" and tab.count(css(".year-chart .chosen")) == 2
  brush_weeks(tab, 20, 20)
  expect chosen(tab) == "May 21 to May 27"
}

test "Escape gives up a drag" {
  tab = open_tab("/")
  point_at_week(tab, 4)
  tab.pointer_down()
  point_at_week(tab, 8)
  expect chosen(tab) == "Jan 29 to Mar 4"
  tab.press("escape")
  point_at_week(tab, 12)
  tab.pointer_up()
  expect chosen(tab) == summer_gap
}

test "a second finger is ignored, and an interrupted touch changes nothing" {
  tab = open_tab("/")
  tab.finger_down(css(".brush"), week_x(tab, 4), 100.0)
  tab.finger_move(css(".brush"), week_x(tab, 8), 100.0)
  tab.finger_down(css(".brush"), week_x(tab, 20), 100.0, finger: 2)
  tab.finger_up(finger: 2)
  expect chosen(tab) == "Jan 29 to Mar 4"
  tab.cancel_touch()
  expect chosen(tab) == summer_gap
}

test "weeks can be chosen without a pointer" {
  tab = open_tab("/")
  tab.type("First week", "Dec 17")
  tab.type("Last week", "Jan 14")
  expect chosen(tab) == "Dec 17 to Jan 14"
  tab.click("Nov 5 to Mar 11")
  expect chosen(tab) == "Nov 5 to Mar 11"
}
