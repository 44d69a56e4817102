import json
import test_tabs { BrowserTab, css, open_blank_tab, open_tab }
import ../rules/calendar { Month }
import ../rules/helpers { level_farm }
import ../rules/presets { example_farm }
import ./steps { open_farm, story }

with test_tabs

fn paddocks(tab: BrowserTab) -> List<Text> { tab.texts(css(".entry"))[1..] }

test "a paddock's area and ground can be changed" {
  tab = open_farm(level_farm())
  tab.click("Edit Bank")
  tab.type("Hectares", "3")
  tab.type("Ground", "Moderate")
  tab.click("Save")
  expect paddocks(tab) == ["Bank 3 ha · Moderate", "Bog 1.5 ha · Heavy and wet"]
  expect story(tab) == "A flock of 100 ewes on 4.5 ha needs 52 days of hay a year."
}

// This is just as the page saved it when an area had one decimal.
const saved_in_tenths = `{"flock":{"ewes":100,"monthly_intake":[1.0,1.0,1.0,1.0,1.0,1.0,1.0,1.0,1.0,1.0,1.0,1.0]},"paddocks":[{"id":"a","name":"Ley","area":2.2,"drainage":"free","monthly_growth":[40.0,40.0,40.0,40.0,40.0,40.0,40.0,40.0,40.0,40.0,40.0,40.0]}]}`

fn open_earlier_farm(language: Str = "en-US") -> BrowserTab {
  tab = open_blank_tab()
  tab.set_language(language)
  tab.store(:local, "farm", saved_in_tenths)
  tab.visit("/")
  tab
}

test "a farm that was saved with one decimal opens as it was" {
  tab = open_earlier_farm()
  expect paddocks(tab) == ["Ley 2.2 ha · Free-draining"]
  expect story(tab) == "A flock of 100 ewes on 2.2 ha needs 41.6 days of hay a year."
  tab.click("Edit Ley")
  tab.click("Dry bank")
  expect tab.value("Hectares") == "2.2"
}

test "an area may have two decimals, and keeps them after a reload" {
  (language, typed) = each(("en-US", "2.25"), ("de", "2,25"))
  tab = open_earlier_farm(language: language)
  tab.click("Edit Ley")
  tab.type("Hectares", typed)
  tab.click("Save")
  for _ in 0..2 {
    expect paddocks(tab) == ["Ley 2.25 ha · Free-draining"]
    expect story(tab) == "A flock of 100 ewes on 2.25 ha needs 36.4 days of hay a year."
    tab.reload()
  }
}

test "a third decimal, or an area past the limits, is refused in words that say why" {
  set_time_limit(120s)
  tab = open_earlier_farm()
  tab.click("Edit Ley")
  for mistake in ["2.255", "0.09", "10000.01"] {
    tab.type("Hectares", mistake)
    expect tab.count(css(".editor p.danger")) == 0
    tab.click("Save")
    expect tab.texts(css(".editor p.danger"))
      == ["Enter from 0.1 to 10,000 hectares, with no more than two decimals."]
    expect tab.value("Hectares") == mistake and tab.is_focused("Hectares")
    expect tab.stored(:local, "farm") == saved_in_tenths
  }

  tab.type("Hectares", "10,000")
  tab.click("Save")
  expect paddocks(tab) == ["Ley 10,000 ha · Free-draining"]
}

fn months(tab: BrowserTab) -> List<Text> { Month.all.map(it => tab.value(it.label)) }

test "a month is saved only if it's from 0 to 200, with one decimal at most" {
  set_time_limit(120s)
  tab = open_tab("/")
  tab.click("Edit Top Bank")
  as_opened = months(tab)
  for mistake in ["", "-1", "1.25", "200.1"] {
    tab.type("August", mistake)
    tab.click("Save")
    expect tab.count(css(".editor")) == 1 and tab.texts(css("mark")) == ["77.7 days of hay"]
  }

  tab.type("August", "200")
  tab.click("Save")
  expect tab.count(css(".editor")) == 0 and tab.texts(css("mark")) == ["63.9 days of hay"]
  tab.click("Edit Top Bank")
  expect months(tab) == as_opened[..7] + ["200.0"] + as_opened[8..]
}

test "a renamed paddock takes the place of the old one" {
  tab = open_farm(level_farm())
  tab.click("Edit Bank")
  tab.type("Name", "Brow")
  tab.click("Save")
  expect paddocks(tab) == ["Brow 2 ha · Free-draining", "Bog 1.5 ha · Heavy and wet"]
}

test "saving a form that she hasn't touched keeps every figure" {
  var farm = example_farm()
  farm.paddocks[0].monthly_growth[7] = 187.3
  farm.flock.monthly_intake[7] = 9.9
  tab = open_farm(farm)
  as_entered = tab.stored(:local, "farm")
  for opener in ["Edit Top Bank", "Edit the flock"] {
    tab.click(opener)
    tab.click("Save")
    expect tab.count(css(".editor")) == 0 and tab.stored(:local, "farm") == as_entered
  }
}

test "a new paddock needs an area and a name of its own" {
  tab = open_farm(level_farm())
  tab.click("Add a paddock")
  tab.click("Save")
  expect tab.count(css("input:invalid")) == 1
  tab.type("Hectares", "2.5")
  tab.click("Save")
  expect tab.is_visible("Give the paddock a name.")
  tab.type("Name", " bog ")
  tab.click("Save")
  expect tab.is_visible("Another paddock has that name.")
  tab.type("Name", "Brow")
  tab.click("Dry bank")
  tab.click("Save")
  expect paddocks(tab)[2..] == ["Brow 2.5 ha · Moderate"]
  tab.click("Edit Brow")
  expect tab.value("August") == "5.0"
}

test "a name's problem and an area's are each shown until she changes that field" {
  tab = open_farm(level_farm())
  tab.click("Edit Bank")
  tab.type("Name", "Bog")
  tab.click("Save")
  expect tab.is_focused("Name")
  tab.type("Hectares", "0")
  tab.click("Save")
  both: List<Text> = [
    "Another paddock has that name.",
    "Enter from 0.1 to 10,000 hectares, with no more than two decimals.",
  ]
  expect tab.texts(css(".editor p.danger")) == both and tab.is_focused("Hectares")
  (field, left) = each(("Name", 1), ("Hectares", 0))
  tab.type(field, "7")
  expect tab.texts(css(".editor p.danger")) == [both[left]]
}

test "Undo puts a removed paddock back in its place" {
  tab = open_farm(level_farm())
  as_entered = tab.stored(:local, "farm")
  tab.click("Edit Bank")
  tab.click("Remove")
  expect story(tab) == "A flock of 100 ewes on 1.5 ha needs 208 days of hay a year."
  tab.click("Undo")
  expect tab.stored(:local, "farm") == as_entered
}

test "Undo puts a paddock back between its neighbors" {
  tab = open_tab("/")
  as_entered = paddocks(tab)
  tab.click("Edit Long Acre")
  tab.click("Remove")
  expect paddocks(tab) == as_entered[..2] + as_entered[3..]
  tab.click("Undo")
  expect paddocks(tab) == as_entered
}

test "Undo doesn't leave two paddocks with one name" {
  tab = open_farm(level_farm())
  tab.click("Edit Bank")
  tab.click("Remove")
  tab.click("Edit Bog")
  tab.type("Name", "Bank")
  tab.click("Save")
  tab.click("Undo")
  expect paddocks(tab) == ["Bank 2 2 ha · Free-draining", "Bank 1.5 ha · Heavy and wet"]
}

test "Undo doesn't overwrite a paddock that she has saved since" {
  (first, second) = (open_farm(level_farm()), open_tab("/"))
  second.click("Edit Bank")
  second.type("Hectares", "8")
  first.click("Edit Bank")
  first.click("Remove")
  second.click("Save")
  first.click("Undo")
  expect paddocks(first) == ["Bog 1.5 ha · Heavy and wet", "Bank 8 ha · Free-draining"]
}

test "Undo brings back what was removed, even if this tab hadn't heard of its last save" {
  tab = open_farm(level_farm())
  tab.click("Edit Bank")
  var newer = level_farm()
  newer.paddocks[0].area = 8.0
  tab.store(:local, "farm", json.encode(newer), is_heard: false)
  tab.click("Remove")
  tab.click("Undo")
  expect paddocks(tab) == ["Bank 8 ha · Free-draining", "Bog 1.5 ha · Heavy and wet"]
}

test "two tabs that edit at once keep both changes" {
  (first, second) = (open_farm(level_farm()), open_tab("/"))
  first.click("Edit Bank")
  second.click("Edit Bog")
  first.type("Hectares", "7")
  second.type("Hectares", "8")
  second.click("Save")
  first.click("Save")
  expect paddocks(second) == ["Bank 7 ha · Free-draining", "Bog 8 ha · Heavy and wet"]
}

test "a form that was left open doesn't undo what she has saved in another tab" {
  (first, second) = (open_farm(level_farm()), open_tab("/"))
  first.click("Edit Bank")
  second.click("Edit Bank")
  second.type("Hectares", "8")
  second.click("Save")
  first.type("Name", "Brow")
  first.click("Save")
  expect paddocks(second) == ["Brow 8 ha · Free-draining", "Bog 1.5 ha · Heavy and wet"]
}

test "the example can be cleared, and comes back only if she agrees" {
  tab = open_tab("/")
  tab.click("Clear the example")
  expect story(tab) == "A flock of 220 ewes on 0 ha needs 364 days of hay a year."
  tab.click("Back to the example")
  tab.click("Cancel")
  expect paddocks(tab).is_empty()
  tab.click("Back to the example")
  tab.click("Erase my figures")
  expect paddocks(tab).size == 6
}

fn offers(tab: BrowserTab) -> List<Text> { tab.texts(css("aside .link")) }

test "clearing the example keeps her flock, and the paddocks that she has added or changed" {
  set_time_limit(120s)
  tab = open_tab("/")
  expect offers(tab) == ["Clear the example"]
  tab.click("Edit the flock")
  tab.type("Ewes", "300")
  tab.click("Save")
  tab.click("Edit Long Acre")
  tab.type("Hectares", "7")
  tab.click("Save")
  tab.click("Add a paddock")
  tab.type("Name", "Orchard")
  tab.type("Hectares", "1")
  tab.click("Save")
  expect offers(tab) == ["Clear the example", "Back to the example"]
  tab.click("Clear the example")
  expect tab.is_visible("300 ewes")
  expect paddocks(tab) == ["Long Acre 7 ha · Moderate", "Orchard 1 ha · Moderate"]
  expect offers(tab) == ["Back to the example"]
}

test "any change makes a paddock hers, even one that this tab hasn't heard of" {
  tab = open_tab("/")
  var farm = example_farm()
  farm.paddocks[0].name = "Brow"
  farm.paddocks[2].drainage = :wet
  farm.paddocks[5].monthly_growth[11] = 2.1
  tab.store(:local, "farm", json.encode(farm), is_heard: false)
  tab.click("Clear the example")
  expect tab.texts(css(".entry strong"))[1..] == ["Brow", "Long Acre", "Water Meadow"]
}

test "clearing the example spares a farm that another tab has just saved" {
  tab = open_tab("/")
  tab.store(:local, "farm", json.encode(level_farm()), is_heard: false)
  tab.click("Clear the example")
  expect tab.stored(:local, "farm") == json.encode(level_farm()) and paddocks(tab).size == 2
}

test "she's told if her saved farm can't be read" {
  tab = open_blank_tab()
  tab.store(:local, "farm", "not a farm")
  tab.visit("/")
  expect tab.is_visible("Your saved figures couldn’t be read, so this is the example farm.")
}

test "Escape doesn't throw away a paddock that she has typed in" {
  tab = open_farm(level_farm())
  tab.click("Add a paddock")
  tab.type("Name", "Brow")
  tab.press("escape")
  expect tab.count(css(".editor")) == 1
  tab.click("Keep editing")
  expect tab.value("Name") == "Brow"
}

test "a name is judged by how it looks on the page" {
  (name, problem) =
    each(("Top  Bank", "Another paddock has that name."), ("\u{200b}", "Give the paddock a name."))
  tab = open_tab("/")
  tab.click("Edit Long Acre")
  tab.type("Name", name)
  tab.click("Save")
  expect tab.is_visible(problem)
}
