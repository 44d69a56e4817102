import test_tabs { BrowserTab, css }

// The middle of a week on the year chart, in pixels.
pub fn week_x(tab: BrowserTab, week: Int) -> F64 {
  tab.bounding_box(css(".brush")).width * (F64(week) + 0.5) / 52.0
}

pub fn point_at_week(tab: BrowserTab, week: Int) {
  tab.point_at(css(".brush"), week_x(tab, week), 100.0)
}

pub fn brush_weeks(tab: BrowserTab, from: Int, to: Int) {
  point_at_week(tab, from)
  tab.pointer_down()
  point_at_week(tab, to)
  tab.pointer_up()
}
