import json
import test_tabs { css, open_blank_tab, open_tab }
import ../rules/helpers { level_farm, plan_of }
import ./steps { add_to_plan, open_farm, open_plan, sowings, story }

with test_tabs

const how_to_start = "Your plan To start one, open a forage and press “Add to plan”."

test "a trial is added for year 1, and the plan outlasts a reload" {
  set_time_limit(120s)
  tab = open_tab("/")
  expect tab.texts(css(".plan")) == [how_to_start]
  add_to_plan(tab, "Herbal ley", "Top Bank")
  expect tab.count(css(".trial")) == 0
  tab.click("See the plan")
  expect tab.is_focused(css("#plan-title"))
  for _ in 0..2 {
    expect sowings(tab) == ["Top Bank, Herbal ley, 1, Apr 9"]
    expect tab.texts(css(".headline mark")) == ["77.7 days of hay"]
    expect tab.has_text(css("aside"), "This one is an example.")
    tab.reload()
  }

  tab.click("Remove the sowing in Top Bank")
  expect tab.texts(css(".plan")) == [how_to_start] and tab.is_focused(css("#plan-title"))
}

test "the offer to see the plan works from another trial" {
  set_time_limit(120s)
  tab = open_tab("/")
  add_to_plan(tab, "Herbal ley", "Top Bank")
  tab.click("Try Lucerne")
  tab.click("See the plan")
  expect tab.count(css(".trial")) == 0 and tab.is_focused(css("#plan-title"))
  expect 0.0 <= tab.bounding_box(css("#plan-title")).y < 50.0
}

test "a trial in a planned paddock says what it replaces, and keeps the year" {
  set_time_limit(120s)
  tab = open_plan(plan_of([("Top Bank", :herbal_ley, 1)]))
  tab.type("Year for Top Bank", "Year 3")
  tab.click("Try Lucerne")
  tab.click("Add to plan, replacing Herbal ley")
  expect sowings(tab) == ["Top Bank, Lucerne, 3, Apr 9"]
  tab.click("Try Lucerne")
  expect tab.is_disabled("In your plan") and tab.is_visible("It’s planned for year 3.")
}

test "a sowing on the wrong ground is allowed, and flagged" {
  set_time_limit(120s)
  tab = open_farm(level_farm())
  add_to_plan(tab, "Lucerne", "Bog")
  add_to_plan(tab, "Lucerne", "Bank")
  expect sowings(tab)
    == ["Bank, Lucerne, 1, Apr 9", "Bog, Lucerne Not for heavy, wet ground, 1, Apr 9"]
}

test "a sowing that's moved goes to its place in the list, and keeps the focus" {
  set_time_limit(120s)
  tab = open_plan(plan_of([("Top Bank", :chicory, 1), ("Long Acre", :kale, 1)]))
  for (year, first) in [("Year 2", "Long Acre"), ("Year 1", "Top Bank")] {
    tab.focus("Year for Top Bank")
    tab.type("Year for Top Bank", year)
    expect sowings(tab)[0].starts_with(first) and tab.is_focused("Year for Top Bank")
  }
}

test "a trial saves nothing, and the plan's controls save only the plan" {
  set_time_limit(120s)
  tab = if each(true, false) { open_farm(level_farm()) } else { open_tab("/") }
  as_entered = (tab.stored(:local, "farm"), story(tab))
  paddock = tab.texts(css(".entry strong"))[2]
  tab.click("Try Lucerne")
  tab.type("Try it in", paddock)
  expect tab.stored(:local, "plan") is none
  tab.click("Add to plan")
  tab.type("Year for {paddock}", "Year 4")
  planned = tab.stored(:local, "plan")
  expect planned == json.encode(plan_of([(paddock, :lucerne, 4)]))
  tab.click("Try Chicory")
  tab.press("escape")
  expect tab.stored(:local, "plan") == planned
  expect (tab.stored(:local, "farm"), story(tab)) == as_entered
  tab.click("Remove the sowing in {paddock}")
  expect (tab.stored(:local, "farm"), story(tab)) == as_entered
}

test "each change keeps a sowing that this tab hasn't heard of" {
  set_time_limit(120s)
  tab = open_plan(plan_of([("Top Bank", :chicory, 1)]))
  tab.store(
    :local,
    "plan",
    json.encode(plan_of([("Top Bank", :chicory, 1), ("Long Acre", :kale, 5)])),
    is_heard: false,
  )

  match each(0..3) {
    0 => add_to_plan(tab, "Lucerne", "Home Close")
    1 => tab.type("Year for Top Bank", "Year 2")
    else => tab.click("Remove the sowing in Top Bank")
  }

  expect sowings(tab).last() == "Long Acre, Kale, 5, May 14"
}

test "she's told if her plan can't be read, and her farm opens without it" {
  set_time_limit(120s)
  tab = open_blank_tab()
  tab.store(:local, "farm", json.encode(level_farm()))
  tab.store(:local, "plan", each("not a plan", `{"sowings":{"Bank":{"entry":"kale","year":6}}}`))
  tab.visit("/")
  expect tab.texts(css("main [role=alert]"))
    == ["Your saved plan couldn’t be read, so your farm is shown without it."]
  expect story(tab) == "A flock of 100 ewes on 3.5 ha needs 104 days of hay a year."
  expect tab.texts(css(".plan")) == [how_to_start]
  add_to_plan(tab, "Kale", "Bank")
  expect sowings(tab) == ["Bank, Kale, 1, May 14"] and tab.count(css("main [role=alert]")) == 0
}

test "a reload after planning asks only if the browser couldn't store it" {
  set_time_limit(120s)
  is_full = each(true, false)
  tab = open_farm(level_farm())
  tab.set_storage_full(is_full)
  add_to_plan(tab, "Kale", "Bank")
  tab.reload()
  expect tab.browser_messages().size == if is_full { 1 } else { 0 }
}
