import test_tabs { css, role }
import ../rules/helpers { level_farm }
import ./steps { open_farm, story }

with test_tabs

const as_entered = "A flock of 100 ewes on 3.5 ha needs 104 days of hay a year."

test "a changed flock changes the story, and is still there after a reload" {
  tab = open_farm(level_farm())
  expect story(tab) == as_entered
  tab.click("Edit the flock")
  tab.type("Ewes", "250")
  tab.click("Save")
  tab.reload()
  expect story(tab) == "A flock of 250 ewes on 3.5 ha needs 260 days of hay a year."
  expect tab.is_visible("Eating up to 350 kg a day")
}

test "a small flock has no gap" {
  tab = open_farm(level_farm())
  tab.click("Edit the flock")
  tab.type("Ewes", "1")
  tab.click("Save")
  expect story(tab) == "A flock of 1 ewe on 3.5 ha needs no hay."
  expect tab.is_visible("The grass lasts all year") and tab.count(css(".callout")) == 0
}

test "a preset, a slider and a field all fill in the same months" {
  tab = open_farm(level_farm())
  tab.click("Edit the flock")
  tab.click("Lambing in February")
  tab.type("March slider", "45")
  tab.type("April", "0")
  tab.click("Save")
  tab.click("Edit the flock")
  expect ["January", "February", "March", "April"].map(it => tab.value(it))
    == ["1.9", "2.8", "4.5", "0.0"]
}

test "a form with a mistake isn't saved, and canceling forgets it" {
  set_time_limit(120s)
  tab = open_farm(level_farm())
  for (field, mistake) in [
    ("Ewes", "0"), ("Ewes", "lots"), ("May", ""), ("May", "-1"), ("May", "11"), ("May", "1.25"),
  ] {
    tab.click("Edit the flock")
    expect (tab.value("Ewes"), tab.value("May")) == ("100", "1.4")
    tab.type(field, mistake)
    tab.click("Save")
    expect tab.count(css("input:invalid")) == 1
    tab.click("Cancel")
    expect story(tab) == as_entered
  }
}
