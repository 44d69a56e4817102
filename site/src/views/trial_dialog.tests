import test_tabs { BrowserTab, css, open_tab }
import ../rules/helpers { level_farm, stocked_with }
import ./chart_reading { heights_at }
import ./steps { open_farm, story }

with test_tabs

// These figures were worked out by a separate model, outside Stet.
test "the sowing year and a settled year are captioned separately" {
  tab = open_tab("/")
  tab.click("Try Lucerne")
  expect tab.texts(css(".trial h2")) == ["Lucerne in Top Bank"]
  expect tab.is_visible("Sown Apr 9 and first grazed Jul 30, at 55% of its full yield.")
  expect tab.texts(css(".years h3")) == ["The sowing year −4.5 days", "A settled year +9.9 days"]
  expect tab.texts(css(".years .caption")) == [
    "It gains 6.4 days of grazing, and loses 1.2 days while it establishes. It loses 9.7 days in other weeks, when the old sward would have grown more. Hay rises from 77.7 to 82.2 days.",
    "It gains 18.7 days of grazing. It loses 8.8 days in other weeks, when the old sward would have grown more. Hay falls from 77.7 to 67.8 days.",
  ]
  expect tab.texts(css(".years .spare")) == [
    "That leaves 32.1 tonnes to spare in the good weeks, against 45.1 tonnes now.",
    "That leaves 64.9 tonnes to spare in the good weeks, against 45.1 tonnes now.",
  ]
}

// The middle of August is 18 weeks after sowing, when Bank's 2 ha of settled lucerne grow 136 kg.
test "both charts take the old sward away" {
  tab = open_farm(level_farm())
  tab.click("Try Lucerne")
  expect tab.count(css(".years .gridline", text: "250 kg a day")) == 2
  expect kg(tab, ".sowing path.old", 0) == [100] and kg(tab, ".sowing path.demand", 0) == [140]
  expect kg(tab, ".sowing path.growth", 0) == [60]
  expect kg(tab, ".sowing path.loss", 0) == [100, 60]
    and kg(tab, ".sowing path.gap", 0) == [140, 100]
  expect kg(tab, ".sowing path.growth", 18) == [60 + 75]
  expect kg(tab, ".sowing path.gap", 18) == [140, 60 + 75]
  expect kg(tab, ".settled path.growth", 18) == [60 + 136]
  expect kg(tab, ".settled path.gain", 18) == [140, 100]
  expect tab.count(css(".sowing .establishing")) == 1
    and tab.count(css(".settled .establishing")) == 0
}

test "the sowing year's chart begins at sowing, with its wait hatched" {
  tab = open_tab("/")
  tab.click("Try Lucerne")
  [chart, hatch] =
    tab.bounding_boxes(css(".sowing :is(.plot, .establishing)")) else panic("one is missing")
  expect (hatch.x - chart.x).abs() < 1.0 and (hatch.width / chart.width * 52.0).round() == 16.0
  august = tab.bounding_box(css(".sowing .months > span:nth-child(8)"))
  expect ((august.x + august.width / 2.0 - chart.x) / chart.width * 52.0).floor() == 18.0
}

// Bank is bare for kale's 24 weeks, and each of those costs two days.
test "an annual loses its wait in a settled year too" {
  tab = open_farm(level_farm())
  tab.click("Try Kale")
  expect tab.count(css(".years span.loss", text: "48 days while it establishes")) == 2
}

// Fifty ewes eat 70 kg a day. Bog alone grows 60, so each of lucerne's 16 bare weeks costs a day.
test "a farm with grass to spare loses only what the flock would have eaten" {
  tab = open_farm(stocked_with(50))
  tab.click("Try Lucerne")
  expect kg(tab, ".sowing path.loss", 0) == [70, 60]
  caption = css(".sowing .caption")
  expect tab.has_text(caption, "gains 0 days of grazing, and loses 16 days while it establishes")
  expect tab.has_text(caption, "Hay rises from 0 to")
}

test "a trial that changes nothing says so" {
  tab = open_farm(stocked_with(1))
  tab.click("Try Lucerne")
  expect tab.texts(css(".settled .caption")) == ["It gains 0 days of grazing. Hay stays at 0 days."]
}

test "a wait that falls in the spring flush costs no grazing" {
  tab = open_tab("/")
  tab.click("Try Herbal ley")
  expect tab.has_text(css(".sowing"), "loses none while it establishes")
  expect tab.count(css(".sowing .caption .loss", showing: "establishes")) == 0
}

test "she's warned if the paddock's ground doesn't suit the forage" {
  tab = open_farm(level_farm())
  tab.click("Try Lucerne")
  expect tab.count(css(".trial .unsuited")) == 0
  tab.type("Try it in", "Bog")
  expect tab.has_text(css(".trial .unsuited"), "Bog is heavy, wet ground")
  expect tab.has_text(css(".sowing"), "loses 48 days while it establishes")
}

test "trying forages leaves the farm as she entered it, and one trial doesn't affect the next" {
  tab = open_farm(level_farm())
  as_entered = farm_as_shown(tab)
  tab.click("Try Lucerne")
  first_trial = tab.texts(css(".years .caption"))
  tab.type("Try it in", "Bog")
  tab.press("escape")
  tab.click("Try Kale")
  tab.type("Try it in", "Bank")
  tab.click("Close")
  expect farm_as_shown(tab) == as_entered
  tab.click("Try Lucerne")
  expect tab.texts(css(".years .caption")) == first_trial
  tab.reload()
  expect farm_as_shown(tab) == as_entered
}

test "the farm is as she entered it at each step of a trial, however she opens and leaves it" {
  set_time_limit(120s)
  tab = if each(true, false) { open_farm(level_farm()) } else { open_tab("/") }
  as_entered = farm_as_shown(tab)
  last_paddock = tab.texts(css(".entry strong")).last() else panic("the farm isn't listed")
  for (opener, escapes) in [("Try it", true), ("Try Chicory", false)] {
    tab.click(opener)
    expect tab.count(css(".trial")) == 1 and farm_as_shown(tab) == as_entered
    tab.click("Try it in {last_paddock}")
    expect tab.has_text(css(".trial h2"), last_paddock) and farm_as_shown(tab) == as_entered
    if escapes { tab.press("escape") } else { tab.click("Close") }
    expect tab.count(css(".trial")) == 0 and farm_as_shown(tab) == as_entered
  }

  tab.click("Try it")
  tab.reload()
  expect farm_as_shown(tab) == as_entered
}

test "a trial that lost its last paddock doesn't open again by itself" {
  set_time_limit(120s)
  (first, second) = (open_tab("/"), open_tab("/"))
  first.click("Try Lucerne")
  second.click("Clear the example")
  first.click("Add a paddock")
  first.type("Name", "Brow")
  first.type("Hectares", "9")
  first.click("Save")
  expect first.is_visible("Edit Brow") and first.count(css(".trial")) == 0
}

fn farm_as_shown(tab: BrowserTab) -> (Text?, Text, Text?) {
  (tab.stored(:local, "farm"), story(tab), tab.attribute(css(".year-chart path.growth"), "d"))
}

fn kg(tab: BrowserTab, shape: Str, column: Int) -> List<Int> {
  heights_at(tab, css(shape), column, 250)
}

test "fodder beet loses all its days establishing, until it's first grazed on Oct 29" {
  set_time_limit(120s)
  tab = open_tab("/")
  tab.click("All year")
  tab.type("Sown in", "Long Acre")
  tab.click("Try Fodder beet")
  expect tab.texts(css(".sowing .setting")) == ["Sown Apr 9 and first grazed Oct 29."]
  caption = "It gains 57.6 days of grazing, and loses 22.4 days while it establishes. Hay falls from 77.7 to 42.5 days."
  expect tab.texts(css(".years .caption")) == [caption, caption]
  tab.click("Add to plan")
  expect tab.texts(css(".plan-year.apart dd")) == ["57.6 days", "22.4 days", "0 days"]
}
