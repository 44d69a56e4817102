// How the saved plan follows changes to her farm.
import json
import test_tabs { BrowserTab, css, open_blank_tab, open_tab }
import ../rules/helpers { plan_of }
import ../rules/presets { example_farm }
import ../views/steps { add_to_plan, open_plan, plan_hay, remove_paddock, sowings }

with test_tabs

const two_sowings = plan_of([("Top Bank", :herbal_ley, 2), ("Long Acre", :kale, 3)])

fn saved_plan(tab: BrowserTab) -> Plan? { json.try_decode<Plan>(try tab.stored(:local, "plan")) }

test "the plan follows a paddock that's changed, removed and restored" {
  set_time_limit(120s)
  tab = open_plan(plan_of([("Top Bank", :herbal_ley, 1)]))
  tab.click("Edit Top Bank")
  tab.type("Name", "High Bank")
  tab.type("Hectares", "6")
  tab.type("Ground", "Heavy and wet")
  tab.click("Save")
  expect tab.texts(css(".headline mark")) == ["73.5 days of hay"]
  flagged: List<Text> = ["High Bank, Herbal ley Not for heavy, wet ground, 1, Apr 9"]
  expect sowings(tab) == flagged and plan_hay(tab)[5] == "51.9"
  remove_paddock(tab, "High Bank")
  expect sowings(tab).is_empty() and plan_hay(tab).is_empty()
  tab.click("Undo")
  expect sowings(tab) == flagged and plan_hay(tab)[5] == "51.9"
  tab.click("Back to the example")
  tab.click("Erase my figures")
  expect sowings(tab).is_empty()
  tab.reload()
  expect sowings(tab).is_empty()
}

test "the plan follows her flock" {
  set_time_limit(120s)
  tab = open_plan(two_sowings)
  tab.click("Edit the flock")
  tab.type("Ewes", "1")
  tab.click("Save")
  expect plan_hay(tab) == ["0", "0", "0", "0", "0", "0"]
}

test "a paddock's sowing goes with it, and Undo restores both" {
  set_time_limit(120s)
  tab = open_plan(two_sowings)
  remove_paddock(tab, "Top Bank")
  expect saved_plan(tab) == plan_of([("Long Acre", :kale, 3)])
  tab.click("Undo")
  expect sowings(tab) == ["Top Bank, Herbal ley, 2, Apr 9", "Long Acre, Kale, 3, May 14"]
}

test "a sowing that this tab hasn't heard of goes with its paddock too, and comes back" {
  set_time_limit(120s)
  tab = open_tab("/")
  tab.store(:local, "plan", json.encode(two_sowings), is_heard: false)
  remove_paddock(tab, "Top Bank")
  expect saved_plan(tab) == plan_of([("Long Acre", :kale, 3)])
  tab.click("Undo")
  expect saved_plan(tab) == two_sowings
}

test "Undo keeps what another tab has planned since" {
  set_time_limit(120s)
  (first, second) = (open_plan(two_sowings), open_tab("/"))
  second.click("Edit Top Bank")
  remove_paddock(first, "Top Bank")
  second.click("Save")
  add_to_plan(second, "Lucerne", "Top Bank")
  second.type("Year for Long Acre", "Year 5")
  first.click("Undo")
  expect sowings(first) == ["Top Bank, Lucerne, 1, Apr 9", "Long Acre, Kale, 5, May 14"]
}

test "clearing the example removes the sowings of just the paddocks that it removes" {
  set_time_limit(120s)
  tab = open_plan(two_sowings)
  var farm = example_farm()
  farm.paddocks[2].area = 7.0
  tab.store(:local, "farm", json.encode(farm), is_heard: each(true, false))
  tab.click("Clear the example")
  expect saved_plan(tab) == plan_of([("Long Acre", :kale, 3)])
}

test "going back to the example empties the plan, if she agrees to that" {
  set_time_limit(120s)
  var farm = example_farm()
  farm.flock.ewes = 300
  tab = open_plan(two_sowings, farm: farm)
  tab.click("Back to the example")
  expect tab.is_visible("Your flock and paddocks will be erased, and your plan will be emptied.")
  tab.click("Cancel")
  expect saved_plan(tab) == two_sowings
  tab.click("Back to the example")
  tab.click("Erase my figures")
  expect saved_plan(tab) == Plan() and sowings(tab).is_empty()
}

test "removing paddocks leaves alone a plan that can't be read" {
  set_time_limit(120s)
  tab = open_blank_tab()
  tab.store(:local, "plan", "from a later page")
  tab.visit("/")
  remove_paddock(tab, "Top Bank")
  tab.click("Undo")
  tab.click("Clear the example")
  expect tab.stored(:local, "plan") == "from a later page"
}

test "removing a paddock doesn't lose a sowing that the browser couldn't store" {
  set_time_limit(120s)
  tab = open_plan(two_sowings)
  tab.set_storage_full(true)
  add_to_plan(tab, "Lucerne", "Home Close")
  remove_paddock(tab, each("Top Bank", "Church Field"))
  expect sowings(tab)[0] == "Home Close, Lucerne, 1, Apr 9"
}
