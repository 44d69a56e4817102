import test_tabs { BrowserTab, css, open_tab }
import ../views/steps { add_to_plan, remove_paddock, sowings }

with test_tabs

fn is_in_window(tab: BrowserTab, target: Str, width: Int, height: Int) -> Bool {
  tab.bounding_boxes(target).all(
    box => box.x >= 0.0
      and box.y >= 0.0
      and box.x + box.width <= F64(width)
      and box.y + box.height <= F64(height)
  )
}

test "a paddock with a long name can be brought back" {
  set_time_limit(120s)
  (name, width) = (each("NORTH_MEADOW_BEHIND_THE_OLD_BARN_2026", "W".repeat(40)), each(360, 1280))
  tab = open_tab("/")
  tab.resize(width, 740)
  add_to_plan(tab, "Lucerne", "Top Bank")
  tab.click("Dismiss")
  tab.click("Edit Top Bank")
  tab.type("Name", name)
  tab.click("Save")
  remove_paddock(tab, name)
  expect tab.texts(css("mark, .toast > span")) == ["92.6 days of hay", "Removed {name}."]
  expect is_in_window(tab, css(".toast, .toast > *"), width, 740)
  tab.click("Undo")
  expect tab.texts(css(".entry strong"))[1] == name
  expect sowings(tab) == ["{name}, Lucerne, 1, Apr 9"]
  expect tab.texts(css("mark")) == ["77.7 days of hay"]
}
