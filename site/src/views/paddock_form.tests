import test_tabs { BrowserTab, css, open_blank_tab, open_tab }
import ../rules/helpers { level_farm }
import ../rules/presets { example_farm }
import ./steps { months, open_farm, paddocks, story }

with test_tabs

test "a paddock's area and ground can be changed" {
  tab = open_farm(level_farm())
  tab.click("Edit Bank")
  tab.type("Hectares", "3")
  tab.type("Ground", "Moderate")
  tab.click("Save")
  expect paddocks(tab) == ["Bank 3 ha · Moderate", "Bog 1.5 ha · Heavy and wet"]
  expect story(tab) == "A flock of 100 ewes on 4.5 ha needs 52 days of hay a year."
}

// This is just as the page saved it when an area had one decimal.
const saved_in_tenths = `{"flock":{"ewes":100,"monthly_intake":[1.0,1.0,1.0,1.0,1.0,1.0,1.0,1.0,1.0,1.0,1.0,1.0]},"paddocks":[{"id":"a","name":"Ley","area":2.2,"drainage":"free","monthly_growth":[40.0,40.0,40.0,40.0,40.0,40.0,40.0,40.0,40.0,40.0,40.0,40.0]}]}`

fn open_earlier_farm(language: Str = "en-US") -> BrowserTab {
  tab = open_blank_tab()
  tab.set_language(language)
  tab.store(:local, "farm", saved_in_tenths)
  tab.visit("/")
  tab
}

test "a farm that was saved with one decimal opens as it was" {
  tab = open_earlier_farm()
  expect paddocks(tab) == ["Ley 2.2 ha · Free-draining"]
  expect story(tab) == "A flock of 100 ewes on 2.2 ha needs 41.6 days of hay a year."
  tab.click("Edit Ley")
  tab.click("Dry bank")
  expect tab.value("Hectares") == "2.2"
}

test "an area may have two decimals, and keeps them after a reload" {
  (language, typed) = each(("en-US", "2.25"), ("de", "2,25"))
  tab = open_earlier_farm(language: language)
  tab.click("Edit Ley")
  tab.type("Hectares", typed)
  tab.click("Save")
  for _ in 0..2 {
    expect paddocks(tab) == ["Ley 2.25 ha · Free-draining"]
    expect story(tab) == "A flock of 100 ewes on 2.25 ha needs 36.4 days of hay a year."
    tab.reload()
  }
}

test "a third decimal, or an area past the limits, is refused in words that say why" {
  set_time_limit(120s)
  tab = open_earlier_farm()
  tab.click("Edit Ley")
  for mistake in ["2.255", "0.09", "10000.01"] {
    tab.type("Hectares", mistake)
    expect tab.count(css(".editor p.danger")) == 0
    tab.click("Save")
    expect tab.texts(css(".editor p.danger"))
      == ["Enter from 0.1 to 10,000 hectares, with no more than two decimals."]
    expect tab.value("Hectares") == mistake and tab.is_focused("Hectares")
    expect tab.stored(:local, "farm") == saved_in_tenths
  }

  tab.type("Hectares", "10,000")
  tab.click("Save")
  expect paddocks(tab) == ["Ley 10,000 ha · Free-draining"]
}

test "a month is saved only if it's from 0 to 200, with one decimal at most" {
  set_time_limit(120s)
  tab = open_tab("/")
  tab.click("Edit Top Bank")
  as_opened = months(tab)
  for mistake in ["", "-1", "1.25", "200.1"] {
    tab.type("August", mistake)
    tab.click("Save")
    expect tab.count(css(".editor")) == 1 and tab.texts(css("mark")) == ["77.7 days of hay"]
  }

  tab.type("August", "200")
  tab.click("Save")
  expect tab.count(css(".editor")) == 0 and tab.texts(css("mark")) == ["63.9 days of hay"]
  tab.click("Edit Top Bank")
  expect months(tab) == as_opened[..7] + ["200.0"] + as_opened[8..]
}

test "a renamed paddock takes the place of the old one" {
  tab = open_farm(level_farm())
  tab.click("Edit Bank")
  tab.type("Name", "Brow")
  tab.click("Save")
  expect paddocks(tab) == ["Brow 2 ha · Free-draining", "Bog 1.5 ha · Heavy and wet"]
}

test "saving a form that she hasn't touched keeps every figure" {
  var farm = example_farm()
  farm.paddocks[0].monthly_growth[7] = 187.3
  farm.flock.monthly_intake[7] = 9.9
  tab = open_farm(farm)
  as_entered = tab.stored(:local, "farm")
  for opener in ["Edit Top Bank", "Edit the flock"] {
    tab.click(opener)
    tab.click("Save")
    expect tab.count(css(".editor")) == 0 and tab.stored(:local, "farm") == as_entered
  }
}

test "a new paddock needs an area and a name of its own" {
  tab = open_farm(level_farm())
  tab.click("Add a paddock")
  tab.click("Save")
  expect tab.count(css("input:invalid")) == 1
  tab.type("Hectares", "2.5")
  tab.click("Save")
  expect tab.is_visible("Give the paddock a name.")
  tab.type("Name", " bog ")
  tab.click("Save")
  expect tab.is_visible("Another paddock has that name.")
  tab.type("Name", "Brow")
  tab.click("Dry bank")
  tab.click("Save")
  expect paddocks(tab)[2..] == ["Brow 2.5 ha · Moderate"]
  tab.click("Edit Brow")
  expect tab.value("August") == "5.0"
}

test "a name's problem and an area's are each shown until she changes that field" {
  tab = open_farm(level_farm())
  tab.click("Edit Bank")
  tab.type("Name", "Bog")
  tab.click("Save")
  expect tab.is_focused("Name")
  tab.type("Hectares", "0")
  tab.click("Save")
  both: List<Text> = [
    "Another paddock has that name.",
    "Enter from 0.1 to 10,000 hectares, with no more than two decimals.",
  ]
  expect tab.texts(css(".editor p.danger")) == both and tab.is_focused("Hectares")
  (field, left) = each(("Name", 1), ("Hectares", 0))
  tab.type(field, "7")
  expect tab.texts(css(".editor p.danger")) == [both[left]]
}

test "a mistake stays as she typed it while she changes the other fields" {
  tab = open_farm(level_farm())
  tab.click("Edit Bank")
  entries: List<(Text, Text)> = [
    ("Hectares", "2.255"), ("May", "1.25"), ("June", "7"), ("Name", "Brow "), ("Ground", "wet"),
  ]
  for (field, text) in entries { tab.type(field, text) }
  expect entries.map(it => tab.value(it.0)) == entries.map(it => it.1)
}

test "a name is judged by how it looks on the page" {
  (name, problem) =
    each(("Top  Bank", "Another paddock has that name."), ("\u{200b}", "Give the paddock a name."))
  tab = open_tab("/")
  tab.click("Edit Long Acre")
  tab.type("Name", name)
  tab.click("Save")
  expect tab.is_visible(problem)
}
