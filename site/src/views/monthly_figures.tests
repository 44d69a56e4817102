import test_tabs { BrowserTab, css, open_blank_tab, open_tab }

with test_tabs

const march_bar = css(".monthly > :nth-child(3) > :first-child")

type MainPointer = finger | mouse

// The form is taller than this screen, so she has to scroll to reach Save.
fn form_to_scroll(opener: Str, main_pointer: MainPointer) -> BrowserTab {
  tab = open_blank_tab()
  if main_pointer == :finger { tab.add_touch_screen() }
  tab.resize(360, 640)
  tab.visit("/")
  tab.tap(opener)
  tab
}

test "a swipe that begins on a month's bar scrolls the form" {
  tab = form_to_scroll("Edit Top Bank", each(MainPointer.finger, MainPointer.mouse))
  save_at = tab.bounding_box("Save").y
  tab.finger_down(css(".monthly"), 120.0, 40.0)
  tab.finger_move(css(".monthly"), 120.0, -150.0)
  tab.finger_up()
  expect tab.value("March") == "15.0"
  expect tab.bounding_box("Save").y < save_at - 100.0
}

test "no swipe up or down a form changes her farm, wherever it begins and on any device" {
  set_time_limit(240s)
  tab = form_to_scroll(
    each("Edit Top Bank", "Edit the flock"),
    each(MainPointer.finger, MainPointer.mouse),
  )
  months = css(".monthly")
  for y in 5..270 by 15 {
    tab.finger_down(months, 70.0, F64(y))
    tab.finger_move(months, 75.0, F64(if y % 2 == 0 { y + 40 } else { y - 60 }))
    tab.finger_up()
  }

  tab.tap("Save")
  expect tab.count(css(".editor")) == 0 and tab.texts(css("aside .link")) == ["Clear the example"]
}

test "a tap on a bar still sets its month" {
  tab = form_to_scroll("Edit Top Bank", each(MainPointer.finger, MainPointer.mouse))
  tab.finger_down(march_bar, 20.0, 1.0)
  tab.finger_up()
  expect ["February", "March", "April"].map(it => tab.value(it)) == ["5.0", "90.0", "32.0"]
  tab.tap(march_bar)
  expect tab.value("March") == "45.0"
}

test "on a laptop with a touch screen, a swipe leaves a month alone and a click sets it" {
  tab = open_tab("/")
  tab.click("Edit Top Bank")
  height = tab.bounding_box(march_bar).height
  tab.finger_down(march_bar, 20.0, height - 20.0)
  tab.finger_move(march_bar, 20.0, -50.0)
  tab.finger_up()
  expect tab.value("March") == "15.0"
  tab.click(march_bar)
  expect tab.value("March") == "45.0"
}

test "a mouse drags a bar, even past its end, until it lets go" {
  tab = open_tab("/")
  tab.click("Edit Top Bank")
  height = tab.bounding_box(march_bar).height
  tab.point_at(march_bar, 20.0, height / 2.0)
  expect tab.value("March") == "15.0"
  tab.pointer_down()
  expect tab.value("March") == "45.0"
  tab.point_at(march_bar, 20.0, -30.0)
  expect tab.value("March") == "90.0"
  tab.point_at(march_bar, 80.0, height + 30.0)
  tab.pointer_up()
  tab.point_at(march_bar, 20.0, 10.0)
  expect ["February", "March", "April"].map(it => tab.value(it)) == ["5.0", "0.0", "32.0"]
  tab.press("up")
  expect tab.value("March") == "1.0"
}
