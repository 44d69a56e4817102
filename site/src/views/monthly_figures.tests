import test_tabs { BrowserTab, css, open_blank_tab, open_tab }

with test_tabs

const march_bar = css(".monthly > :nth-child(3) > :first-child")

// The form is taller than this screen, so she has to scroll to reach Save.
fn form_on_phone(opener: Str) -> BrowserTab {
  tab = open_blank_tab()
  tab.add_touch_screen()
  tab.resize(360, 640)
  tab.visit("/")
  tab.tap(opener)
  tab
}

test "a swipe that begins on a month's bar scrolls the form" {
  tab = form_on_phone("Edit Top Bank")
  save_at = tab.bounding_box("Save").y
  tab.finger_down(css(".monthly"), 120.0, 40.0)
  tab.finger_move(css(".monthly"), 120.0, -150.0)
  tab.finger_up()
  expect tab.value("March") == "15.0"
  expect tab.bounding_box("Save").y < save_at - 100.0
}

test "no swipe up or down a form changes her farm, wherever it begins" {
  set_time_limit(120s)
  tab = form_on_phone(each("Edit Top Bank", "Edit the flock"))
  months = css(".monthly")
  for y in 5..270 by 15 {
    tab.finger_down(months, 70.0, F64(y))
    tab.finger_move(months, 75.0, F64(if y % 2 == 0 { y + 40 } else { y - 60 }))
    tab.finger_up()
  }

  tab.tap("Save")
  expect tab.count(css(".editor")) == 0 and tab.is_visible("Clear the example")
}

test "a tap on a bar still sets its month" {
  tab = form_on_phone("Edit Top Bank")
  tab.finger_down(march_bar, 20.0, 1.0)
  tab.finger_up()
  expect ["February", "March", "April"].map(it => tab.value(it)) == ["5.0", "90.0", "32.0"]
  tab.tap(march_bar)
  expect tab.value("March") == "45.0"
}

test "on a laptop with a touch screen, a swipe leaves a month alone and a click sets it" {
  tab = open_tab("/")
  tab.click("Edit Top Bank")
  height = tab.bounding_box(march_bar).height
  tab.finger_down(march_bar, 20.0, height - 20.0)
  tab.finger_move(march_bar, 20.0, -50.0)
  tab.finger_up()
  expect tab.value("March") == "15.0"
  tab.click(march_bar)
  expect tab.value("March") == "45.0"
}
