// How the pins follow changes to her farm, and that they change nothing themselves.
import json
import test_tabs { css, open_tab }
import ../rules/helpers { half_fed_farm, level_paddock, plan_of }
import ../rules/presets { example_farm }
import ../views/steps { open_farm, open_plan, pin_two, pins, remove_paddock, sowings, story }

with test_tabs

test "pins follow her flock, and their paddocks' names" {
  set_time_limit(120s)
  tab = pin_two(open_tab("/"))
  tab.click("Edit the flock")
  tab.type("Ewes", "200")
  tab.click("Save")
  tab.click("Edit Top Bank")
  tab.type("Name", "High Bank")
  tab.click("Save")
  expect pins(tab) == [
    "Lucerne in High Bank: +15.6, −4, +6.8",
    "Reed canary grass in Water Meadow: +6.7, −16.8, +3.4",
  ]
}

test "a pin goes with its paddock, and Undo doesn't bring it back" {
  set_time_limit(120s)
  tab = pin_two(open_tab("/"))
  remove_paddock(tab, "Water Meadow")
  expect pins(tab) == ["Lucerne in Top Bank: +23.2, −6.3, +15.6"]
  tab.click("Undo")
  expect tab.is_visible("Edit Water Meadow")
  expect pins(tab) == ["Lucerne in Top Bank: +18.7, −4.5, +9.9"]
}

test "a pin that has gone leaves room for another" {
  set_time_limit(120s)
  tab = pin_two(open_tab("/"))
  tab.click("Pin Lucerne")
  remove_paddock(tab, "Top Bank")
  tab.click("Pin Chicory")
  expect pins(tab).size == 3
}

test "a pin goes with her last paddock too" {
  set_time_limit(120s)
  tab = open_farm(half_fed_farm())
  tab.click("Pin Kale")
  remove_paddock(tab, "Ley")
  tab.click("Undo")
  expect tab.is_visible("Pin Kale") and pins(tab).is_empty()
}

test "each tab has its own pins, which go when another tab removes their paddock" {
  set_time_limit(120s)
  (first, second) = (pin_two(open_tab("/")), open_tab("/"))
  expect pins(second).is_empty()
  if each(false, true) { first.hide() }
  remove_paddock(second, "Water Meadow")
  second.click("Undo")
  first.show()
  expect pins(first) == ["Lucerne in Top Bank: +18.7, −4.5, +9.9"]
}

test "clearing the example, and going back to it, drop the pins of just the paddocks that go" {
  set_time_limit(120s)
  var farm = example_farm()
  farm.paddocks[0].name = "High Bank"
  farm.put(level_paddock("Yard", 1.0, 5.0))
  tab = open_farm(farm)
  for paddock in ["High Bank", "Long Acre", "Yard"] {
    tab.type("Sown in", paddock)
    tab.click("Pin Lucerne")
  }

  tab.click("Clear the example")
  expect tab.texts(css(".pin h3")) == ["Lucerne in High Bank", "Lucerne in Yard"]
  tab.click("Back to the example")
  tab.click("Erase my figures")
  expect tab.texts(css(".pin h3")) == ["Lucerne in Top Bank"]
}

test "pinning saves nothing, and a reload clears the pins" {
  set_time_limit(120s)
  tab = pin_two(open_tab("/"))
  expect pins(tab).size == 2
  expect tab.stored(:local, "farm") is none and tab.stored(:local, "plan") is none
  expect tab.is_visible("This one is an example. Open any line to put in your own figures.")
  tab.reload()
  expect pins(tab).is_empty() and tab.is_visible("Pin Lucerne")
}

test "pinning, opening and unpinning leave her farm and her plan as they are" {
  set_time_limit(120s)
  plan = plan_of([("Top Bank", :herbal_ley, 2)])
  tab = open_plan(plan, farm: example_farm())
  before = (story(tab), sowings(tab))
  _ = pin_two(tab)
  tab.click("Try Lucerne in Top Bank")
  tab.click("Close")
  tab.click("Unpin Lucerne in Top Bank")
  expect (story(tab), sowings(tab)) == before
  expect tab.stored(:local, "farm") == json.encode(example_farm())
  expect tab.stored(:local, "plan") == json.encode(plan)
}
