// A notice and its buttons stay in the window. The rules for that are in style.css.
import test_tabs { BrowserTab, css, open_tab, wait }
import ../rules/farm { Farm }
import ../rules/helpers { level_farm, level_paddock }
import ./steps { add_to_plan, open_farm, remove_paddock, sowings }

with test_tabs

fn is_in_window(tab: BrowserTab, target: Str, width: Int, height: Int) -> Bool {
  tab.bounding_boxes(target).all(
    box => box.x >= 0.0
      and box.y >= 0.0
      and box.x + box.width <= F64(width)
      and box.y + box.height <= F64(height)
  )
}

test "a paddock with a long name can be brought back" {
  set_time_limit(120s)
  (name, width) = (each("NORTH_MEADOW_BEHIND_THE_OLD_BARN_2026", "W".repeat(40)), each(360, 1280))
  tab = open_tab("/")
  tab.resize(width, 740)
  add_to_plan(tab, "Lucerne", "Top Bank")
  tab.click("Dismiss")
  tab.click("Edit Top Bank")
  tab.type("Name", name)
  tab.click("Save")
  remove_paddock(tab, name)
  expect tab.texts(css("mark, .toast > span")) == ["92.6 days of hay", "Removed {name}."]
  expect is_in_window(tab, css(".toast, .toast > *"), width, 740)
  tab.click("Undo")
  expect tab.texts(css(".entry strong"))[1] == name
  expect sowings(tab) == ["{name}, Lucerne, 1, Apr 9"]
  expect tab.texts(css("mark")) == ["77.7 days of hay"]
}

// Each fills the form's forty characters in its own way. U+FDFD is about ten letters wide.
const fillings: List<Text> = ["W", "Wm ", "i", "牧", "\u{FDFD}", "\u{0489}"]

fn longest_name(number: Int) -> Text {
  filling = fillings[number % fillings.size]
  "{number}{filling.repeat(39 / filling.char_count())}".trim()
}

// The keyboard reaches a control even if a notice is over it.
test "every notice and its buttons are in the window, whatever the names and with several at once" {
  set_time_limit(240s)
  (width, height, removals) = each((360, 640, 7), (640, 360, 4), (1280, 720, 7))
  paddocks = List.filled_by(8, i => level_paddock(longest_name(i), 1.0, 20.0))
  tab = open_farm(Farm { ..level_farm(), paddocks })
  tab.resize(width, height)
  tab.click("Try Lucerne")
  tab.click("Add to plan")
  for i, paddock in paddocks[..removals].reversed() {
    tab.press_in("Edit {paddock.name}", "enter")
    tab.press_in(css(".editor .remove"), "enter")
    expect tab.count(css(".toast button", text: "Undo")) == i + 1
    expect is_in_window(tab, css(".toast, .toast > *"), width, height)
  }

  for _ in 0..removals {
    tab.click(css(".toast:first-child button", text: "Undo"))
    wait(600ms)
  }

  expect tab.texts(css(".entry strong"))[1..] == paddocks.map(it => it.name)
}

test "if there are more notices than the window holds, she can scroll to the oldest Undo" {
  set_time_limit(120s)
  paddocks = List.filled_by(9, i => level_paddock("Strip {i}", 1.0, 20.0))
  tab = open_farm(Farm { ..level_farm(), paddocks })
  tab.resize(640, 360)
  for paddock in paddocks {
    tab.press_in("Edit {paddock.name}", "enter")
    tab.press_in(css(".editor .remove"), "enter")
  }

  tab.scroll_by(css(".toasts"), 0.0, 900.0)
  expect is_in_window(tab, css(".toast:last-child"), 640, 360)
  tab.click(css(".toast:last-child button", text: "Undo"))
  expect tab.texts(css(".entry strong"))[1..] == ["Strip 0"]
}
