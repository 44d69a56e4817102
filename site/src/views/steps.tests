import json
import test_tabs { BrowserTab, css, open_blank_tab }
import ../rules/calendar { Month }
import ../rules/farm { Ewes, Farm, Flock }
import ../rules/plan { Plan }
import ../rules/presets { example_farm }

// The middle of a week on the year chart, in pixels.
pub fn week_x(tab: BrowserTab, week: Int) -> F64 {
  tab.bounding_box(css(".brush")).width * (F64(week) + 0.5) / 52.0
}

pub fn point_at_week(tab: BrowserTab, week: Int) {
  tab.point_at(css(".brush"), week_x(tab, week), 100.0)
}

pub fn brush_weeks(tab: BrowserTab, from: Int, to: Int) {
  point_at_week(tab, from)
  tab.pointer_down()
  point_at_week(tab, to)
  tab.pointer_up()
}

pub fn open_farm(farm: Farm) -> BrowserTab {
  tab = open_blank_tab()
  tab.store(:local, "farm", json.encode(farm))
  tab.visit("/")
  tab
}

pub fn example_with(ewes: Ewes) -> BrowserTab {
  open_farm(Farm { ..example_farm(), flock: Flock { ..example_farm().flock, ewes } })
}

// With no farm, it's the example's plan.
pub fn open_plan(plan: Plan, farm: Farm? = none) -> BrowserTab {
  tab = open_blank_tab()
  if farm is some(figures) { tab.store(:local, "farm", json.encode(figures)) }
  tab.store(:local, "plan", json.encode(plan))
  tab.visit("/")
  tab
}

pub fn remove_paddock(tab: BrowserTab, name: Str) {
  tab.click("Edit {name}")
  tab.click(css(".editor .remove"))
}

pub fn add_to_plan(tab: BrowserTab, forage: Str, paddock: Str) {
  tab.click("Try {forage}")
  tab.type("Try it in", paddock)
  tab.click("Add to plan")
}

// Each row of the plan, as in "Top Bank, Kale, 2, May 14".
pub fn sowings(tab: BrowserTab) -> List<Text> {
  tab.texts(css(".plan td")).chunks(5).map(cells => {
    "{cells[0]}, {cells[1]}, {tab.value("Year for {cells[0]}")}, {cells[3]}"
  })
}

// The days of hay in years 1 to 5, and then in a settled year.
pub fn plan_hay(tab: BrowserTab) -> List<Text> {
  tab.texts(css(".plan-year .hay strong")).map(it => Text(it.cut(' ').0))
}

// In Jul 2 to Sep 9, pins lucerne in Top Bank and then reed canary grass in Water Meadow.
pub fn pin_two(tab: BrowserTab) -> BrowserTab {
  tab.click(css(".week-picker button", text: "Jul 2 to Sep 9"))
  tab.click("Pin Lucerne")
  tab.type("Sown in", "Water Meadow")
  tab.click("Pin Reed canary grass")
  tab
}

// The three figures of each card that the selector finds, as in "+18.7, −4.5, +9.9".
pub fn figures(tab: BrowserTab, cards: Str) -> List<Text> {
  tab.texts(css("{cards} dd")).map(it => Text(it.cut(' ').0)).chunks(3).map(it => it.join(", "))
}

// Each pin's title, and then its figures.
pub fn pins(tab: BrowserTab) -> List<Text> {
  (titles, days) = (tab.texts(css(".pin h3")), figures(tab, ".pin"))
  List.filled_by(titles.size, i => "{titles[i]}: {days[i]}")
}

pub fn story(tab: BrowserTab) -> Text { tab.texts(css(".headline p")).join("|") }

// Each of her paddocks, as in "Bank 2 ha · Free-draining".
pub fn paddocks(tab: BrowserTab) -> List<Text> { tab.texts(css(".entry"))[1..] }

// The twelve figures of the form that's open.
pub fn months(tab: BrowserTab) -> List<Text> { Month.all.map(it => tab.value(it.label)) }
