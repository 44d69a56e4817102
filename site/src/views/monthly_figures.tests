import test_tabs { BrowserTab, css, open_blank_tab }

with test_tabs

// The form is taller than this screen, so she has to scroll to reach Save.
fn form_on_phone(opener: Str) -> BrowserTab {
  tab = open_blank_tab()
  tab.add_touch_screen()
  tab.resize(360, 640)
  tab.visit("/")
  tab.tap(opener)
  tab
}

test "a swipe that begins on a month's bar scrolls the form" {
  tab = form_on_phone("Edit Top Bank")
  save_at = tab.bounding_box("Save").y
  tab.finger_down(css(".monthly"), 120.0, 40.0)
  tab.finger_move(css(".monthly"), 120.0, -150.0)
  tab.finger_up()
  expect tab.value("March") == "15.0"
  expect tab.bounding_box("Save").y < save_at - 100.0
}
