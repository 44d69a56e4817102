import test_tabs { BrowserTab, css, open_tab }
import ../rules/helpers { level_farm, level_paddock, plan_of }
import ./chart_reading { heights_at }
import ./steps { figures, open_farm, open_plan, pin_two, pins }

with test_tabs

fn result(name: Str) -> Text { ".result:has([aria-label='Try {name}'])" }

test "with no pins, nothing is drawn for them" {
  tab = open_tab("/")
  expect tab.count(css(".pins")) == 0
  tab.click("Pin Lucerne")
  expect tab.count(css(".pins")) == 1 and tab.count(css("dialog[open]")) == 0
  tab.click(each("Unpin Lucerne", "Unpin Lucerne in Top Bank"))
  expect tab.count(css(".pins")) == 0 and tab.is_visible("Pin Lucerne")
}

test "pins keep their own paddocks' figures, and the results and the best bet keep theirs" {
  set_time_limit(120s)
  tab = pin_two(open_tab("/"))
  expect pins(tab) == [
    "Lucerne in Top Bank: +18.7, −4.5, +9.9",
    "Reed canary grass in Water Meadow: +7.1, −17.3, +4",
  ]
  expect figures(tab, result("Lucerne")) == ["+13.8, −8.8, +9.1"]
  expect tab.texts(css("{result("Lucerne")} .pin-button")) == ["Pin"]
  expect tab.texts(css("{result("Reed canary grass")} .pin-button")) == ["Unpin"]
  expect tab.texts(css(".pin .pin-button")) == ["Unpin", "Unpin"]
  expect tab.texts(css(".best-bet strong")) == ["Best bet: Herbal ley in Top Bank."]
}

test "with three pins, the others are disabled until one is unpinned" {
  set_time_limit(120s)
  tab = pin_two(open_tab("/"))
  tab.click("Pin Lucerne")
  expect pins(tab)[2] == "Lucerne in Water Meadow: +13.8, −8.8, +9.1"
  expect tab.texts(css(".pin:nth-child(3) .unsuited")) == ["Not for heavy, wet ground"]
  expect tab.count(css(".pin .unsuited")) == 1
  expect tab.is_disabled("Pin Chicory") and not tab.is_disabled("Unpin Lucerne")
  expect tab.texts(css("{result("Chicory")} small")) == ["Three pins at most. Unpin one first."]
  tab.click("Unpin Lucerne in Top Bank")
  expect tab.count(css(".pin-button small")) == 0
  tab.click("Pin Chicory")
  expect tab.texts(css(".pin h3"))
    == ["Reed canary grass in Water Meadow", "Lucerne in Water Meadow", "Chicory in Water Meadow"]
}

test "pins follow her weeks, and stay when their forages aren't results" {
  set_time_limit(120s)
  tab = pin_two(open_tab("/"))
  tab.click(css(".week-picker button", text: "Nov 5 to Mar 11"))
  expect tab.count(css(result("Lucerne"))) == 0 and tab.count(css(result("Reed canary grass"))) == 0
  in_winter: List<Text> = [
    "Lucerne in Top Bank: −8.5, −4.5, +9.9",
    "Reed canary grass in Water Meadow: −3.1, −17.3, +4",
  ]
  expect pins(tab) == in_winter
  for choice in ["5 years or more", "Grazed only once"] {
    tab.click(css(".option-name", text: choice))
  }

  expect tab.count(css(".result")) == 0 and pins(tab) == in_winter
}

test "opening a pin tries it in its paddock, and the pins then count the plan" {
  set_time_limit(120s)
  tab = pin_two(open_tab("/"))
  expect not tab.has_text(css(".pins header"), "your plan")
  tab.click("Try Lucerne in Top Bank")
  expect tab.texts(css("#trial-title")) == ["Lucerne in Top Bank"]
  tab.click("Add to plan")
  expect tab.value("Sown in") == "Top Bank"
  expect pins(tab) == [
    "Lucerne in Top Bank: +18.7, −4.5, +9.9",
    "Reed canary grass in Water Meadow: +1.4, −11.4, −1.3",
  ]
  expect tab.has_text(css(".pins header"), "Each counts your plan for the other paddocks.")
}

test "a pin shows what its result did, after she has picked another paddock" {
  set_time_limit(120s)
  tab = open_plan(plan_of([("Top Bank", :herbal_ley, 2), ("Long Acre", :kale, 3)]))
  tab.type("Sown in", each("Long Acre", "Home Close"))
  as_result = figures(tab, result("Chicory"))
  tab.click("Pin Chicory")
  tab.type("Sown in", "Top Bank")
  expect figures(tab, ".pin") == as_result and figures(tab, result("Chicory")) != as_result
}

// In the middle of August, a hectare of lucerne grows 68 kg. Wide has ten hectares, which grow 10
// kg a day between them, and Bank has two. The flock is 30 kg short.
test "a pin is drawn over its own gap, and the results share its scale while it's there" {
  set_time_limit(120s)
  var farm = level_farm()
  farm.put(level_paddock("Wide", 10.0, 1.0))
  tab = open_farm(farm)
  tab.type("Sown in", "Wide")
  tab.click("Pin Lucerne")
  tab.type("Sown in", "Bank")
  expect Set.of(tab.texts(css(".small-chart .gridline"))) == Set.of(["800 kg a day"])
  expect heights_at(tab, css(".pin path.growth"), 32, 800) == [680]
  expect heights_at(tab, css(".pin path.gap"), 32, 800) == [40, 10]
  expect heights_at(tab, css("{result("Lucerne")} path.growth"), 32, 800) == [136]
  expect heights_at(tab, css("{result("Lucerne")} path.gap"), 32, 800) == [70, 40]
  tab.click("Unpin Lucerne in Wide")
  expect Set.of(tab.texts(css(".small-chart .gridline"))) == Set.of(["200 kg a day"])
}

test "only the first pin names its parts" {
  set_time_limit(120s)
  tab = open_tab("/")
  for name in ["Lucerne", "Chicory"] { tab.click("Pin {name}") }
  parts: List<Text> = ["Filled", "Your gap", "New growth", "Old sward", "Lost"]
  expect tab.texts(css(".pin:nth-child(1) .chart-label")) == parts
  expect tab.count(css(".pin:nth-child(2) .chart-label")) == 0
  tab.click("Unpin Lucerne")
  expect tab.texts(css(".pin h3")) == ["Chicory in Top Bank"]
  expect tab.texts(css(".pin .chart-label")) == parts
}

test "the focus stays on a result's button, and goes to a heading when a pin's has gone" {
  set_time_limit(120s)
  tab = pin_two(open_tab("/"))
  expect tab.is_focused("Unpin Reed canary grass")
  tab.click("Unpin Lucerne in Top Bank")
  expect tab.is_focused(css("#pins-title"))
  tab.click("Unpin Reed canary grass in Water Meadow")
  expect tab.is_focused(css("#results-title"))
}

test "pins are above the results, level with each other, and as large" {
  set_time_limit(120s)
  tab = pin_two(open_tab("/"))
  [first, second, listed, ..] = tab.bounding_boxes(css(".small-chart")) else panic("too few charts")
  expect first == tab.bounding_box(css(".pin:first-child .small-chart"))
  expect first.y == second.y and first.x < second.x and first.y + first.height < listed.y
  expect first.width == listed.width and first.height == listed.height
}

test "pinning a result that's far down the list doesn't move it on the screen" {
  set_time_limit(120s)
  tab = open_tab("/")
  tab.resize(each(360, 1280), 800)
  tab.hover("Pin Timothy")
  before = tab.bounding_box("Pin Timothy")
  tab.click("Pin Timothy")
  expect (tab.bounding_box("Unpin Timothy").y - before.y).abs() < 2.0
}

test "a press on a disabled Pin doesn't open the result behind it" {
  set_time_limit(120s)
  tab = pin_two(open_tab("/"))
  tab.click("Pin Lucerne")
  tab.point_at(css("{result("Chicory")} .pin-button"), 20.0, 20.0)
  tab.pointer_down()
  tab.pointer_up()
  expect tab.count(css("dialog[open]")) == 0 and tab.bounding_boxes(css(".pin")).size == 3
}

test "pins fit a phone, even in a paddock with a long name" {
  set_time_limit(120s)
  var farm = level_farm()
  farm.paddocks[0].name = "W".repeat(40)
  tab = open_farm(farm)
  tab.resize(360, 740)
  for name in ["Lucerne", "Kale", "Timothy"] { tab.click("Pin {name}") }
  expect tab.count(css(".pin")) == 3 and not tab.overflows_horizontally(css("html"))
}
