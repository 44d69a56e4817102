// How her farm is saved: Undo, two tabs at once, clearing the example, and storage that fails.
import json
import test_tabs { BrowserTab, css, open_blank_tab, open_tab }
import ../rules/helpers { level_farm }
import ../views/steps { open_farm, paddocks, story }

with test_tabs

test "Undo puts a removed paddock back in its place" {
  tab = open_farm(level_farm())
  as_entered = tab.stored(:local, "farm")
  tab.click("Edit Bank")
  tab.click("Remove")
  expect story(tab) == "A flock of 100 ewes on 1.5 ha needs 208 days of hay a year."
  tab.click("Undo")
  expect tab.stored(:local, "farm") == as_entered
}

test "Undo puts a paddock back between its neighbors" {
  tab = open_tab("/")
  as_entered = paddocks(tab)
  tab.click("Edit Long Acre")
  tab.click("Remove")
  expect paddocks(tab) == as_entered[..2] + as_entered[3..]
  tab.click("Undo")
  expect paddocks(tab) == as_entered
}

test "Undo doesn't leave two paddocks with one name" {
  tab = open_farm(level_farm())
  tab.click("Edit Bank")
  tab.click("Remove")
  tab.click("Edit Bog")
  tab.type("Name", "Bank")
  tab.click("Save")
  tab.click("Undo")
  expect paddocks(tab) == ["Bank 2 2 ha · Free-draining", "Bank 1.5 ha · Heavy and wet"]
}

test "Undo doesn't overwrite a paddock that she has saved since" {
  (first, second) = (open_farm(level_farm()), open_tab("/"))
  second.click("Edit Bank")
  second.type("Hectares", "8")
  first.click("Edit Bank")
  first.click("Remove")
  second.click("Save")
  first.click("Undo")
  expect paddocks(first) == ["Bog 1.5 ha · Heavy and wet", "Bank 8 ha · Free-draining"]
}

test "Undo brings back what was removed, even if this tab hadn't heard of its last save" {
  tab = open_farm(level_farm())
  tab.click("Edit Bank")
  var newer = level_farm()
  newer.paddocks[0].area = 8.0
  tab.store(:local, "farm", json.encode(newer), is_heard: false)
  tab.click("Remove")
  tab.click("Undo")
  expect paddocks(tab) == ["Bank 8 ha · Free-draining", "Bog 1.5 ha · Heavy and wet"]
}

test "two tabs that edit at once keep both changes" {
  (first, second) = (open_farm(level_farm()), open_tab("/"))
  first.click("Edit Bank")
  second.click("Edit Bog")
  first.type("Hectares", "7")
  second.type("Hectares", "8")
  second.click("Save")
  first.click("Save")
  expect paddocks(second) == ["Bank 7 ha · Free-draining", "Bog 8 ha · Heavy and wet"]
}

test "a form that was left open doesn't undo what she has saved in another tab" {
  (first, second) = (open_farm(level_farm()), open_tab("/"))
  first.click("Edit Bank")
  second.click("Edit Bank")
  second.type("Hectares", "8")
  second.click("Save")
  first.type("Name", "Brow")
  first.click("Save")
  expect paddocks(second) == ["Brow 8 ha · Free-draining", "Bog 1.5 ha · Heavy and wet"]
}

test "the example can be cleared, and comes back only if she agrees" {
  tab = open_tab("/")
  tab.click("Clear the example")
  expect story(tab) == "A flock of 220 ewes on 0 ha needs 364 days of hay a year."
  tab.click("Back to the example")
  tab.click("Cancel")
  expect paddocks(tab).is_empty()
  tab.click("Back to the example")
  tab.click("Erase my figures")
  expect paddocks(tab).size == 6
}

fn offers(tab: BrowserTab) -> List<Text> { tab.texts(css("aside .link")) }

test "clearing the example keeps her flock, and the paddocks that she has added or changed" {
  set_time_limit(120s)
  tab = open_tab("/")
  expect offers(tab) == ["Clear the example"]
  tab.click("Edit the flock")
  tab.type("Ewes", "300")
  tab.click("Save")
  tab.click("Edit Long Acre")
  tab.type("Hectares", "7")
  tab.click("Save")
  tab.click("Add a paddock")
  tab.type("Name", "Orchard")
  tab.type("Hectares", "1")
  tab.click("Save")
  expect offers(tab) == ["Clear the example", "Back to the example"]
  tab.click("Clear the example")
  expect tab.is_visible("300 ewes")
  expect paddocks(tab) == ["Long Acre 7 ha · Moderate", "Orchard 1 ha · Moderate"]
  expect offers(tab) == ["Back to the example"]
}

test "any change makes a paddock hers, even one that this tab hasn't heard of" {
  tab = open_tab("/")
  var farm = example_farm()
  farm.paddocks[0].name = "Brow"
  farm.paddocks[2].drainage = :wet
  farm.paddocks[5].monthly_growth[11] = 2.1
  tab.store(:local, "farm", json.encode(farm), is_heard: false)
  tab.click("Clear the example")
  expect tab.texts(css(".entry strong"))[1..] == ["Brow", "Long Acre", "Water Meadow"]
}

test "clearing the example spares a farm that another tab has just saved" {
  tab = open_tab("/")
  tab.store(:local, "farm", json.encode(level_farm()), is_heard: false)
  tab.click("Clear the example")
  expect tab.stored(:local, "farm") == json.encode(level_farm()) and paddocks(tab).size == 2
}

test "she's told if her saved farm can't be read" {
  tab = open_blank_tab()
  tab.store(:local, "farm", "not a farm")
  tab.visit("/")
  expect tab.is_visible("Your saved figures couldn’t be read, so this is the example farm.")
}

test "a reload after Save asks only if the browser couldn't store it" {
  is_full = each(true, false)
  tab = open_farm(level_farm())
  tab.set_storage_full(is_full)
  tab.click("Edit Bank")
  tab.type("Name", "Long Bank")
  tab.click("Save")
  tab.reload()
  expect tab.browser_messages().size == if is_full { 1 } else { 0 }
}
