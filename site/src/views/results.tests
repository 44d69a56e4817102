import test_tabs { BrowserTab, css, in_row, open_tab }
import ../rules/helpers { level_farm, level_paddock, stocked_with }
import ../rules/presets { example_farm }
import ./chart_reading { heights_at }
import ./steps { brush_weeks, open_farm }

with test_tabs

fn names(tab: BrowserTab) -> List<Text> { tab.texts(css(".result h3")) }

test "summer and winter find different forages" {
  tab = open_tab("/")
  expect names(tab).has("Chicory") and not names(tab).has("Kale")
  brush_weeks(tab, 0, 3)

  // The first three fill the whole gap, and oats tie with rye, so those go by their settled years.
  // Kale and beet tie in those too, and stay in the catalog's order.
  expect names(tab) == [
    "Kale", "Fodder beet", "Swedes", "Stubble turnips", "Prairie brome", "Forage oats",
    "Forage rye", "Winter triticale", "Italian ryegrass", "Tall fescue", "Festulolium",
    "Hybrid ryegrass", "Crimson clover", "Ribwort plantain", "Perennial ryegrass", "Herbal ley",
    "Cocksfoot", "Ryegrass and clover",
  ]
  expect tab.is_visible("18 forages grow from Jan 1 to Jan 28")
}

// Timothy's 2 kg only equals Water Meadow's.
test "January lists what outgrows a paddock, whichever paddock it's sown in" {
  set_time_limit(120s)
  tab = open_tab("/")
  tab.type("First week", "Jan 1")
  tab.type("Last week", "Jan 28")
  for paddock in example_farm().paddocks.reversed() {
    tab.type("Sown in", paddock.name)
    expect names(tab).size == 18 and not names(tab).has("Timothy")
  }

  expect tab.texts(css(".option")).has("5 years or more 4")
  tab.click(css(".option-name", text: "5 years or more"))
  expect names(tab) == ["Tall fescue", "Perennial ryegrass", "Cocksfoot", "Ryegrass and clover"]
}

test "the shortfall is that of the chosen weeks" {
  tab = open_farm(level_farm())
  brush_weeks(tab, 30, 34)
  expect tab.is_visible("You’re 1,400 kg short then, which is 10 days of hay.")
}

// In the middle of August, timothy grows 24 kg a hectare. That's 8 kg a day more than Bank does
// now, and 24 less than Bog.
test "a result's gain is net of the chosen paddock's old sward" {
  tab = open_farm(level_farm())
  tab.type("First week", "Aug 13")
  tab.type("Last week", "Aug 19")
  expect tab.texts(in_row("Timothy", css(".main dd"))) == ["+0.4 days"]
  expect tab.texts(in_row("Timothy", css(".unsuited"))) == ["Not for free-draining ground"]
  tab.type("Sown in", "Bog")
  expect tab.texts(in_row("Timothy", css(".main dd"))) == ["−1.2 days"]
  expect tab.count(in_row("Timothy", css(".unsuited"))) == 0
}

test "a small chart stacks the gap on the old sward, under the forage's curve" {
  tab = open_farm(level_farm())
  expect august_kg(tab, "Timothy", ".old") == [40]
  expect august_kg(tab, "Timothy", ".gap") == [80, 40]
  expect august_kg(tab, "Timothy", ".gain") == [48, 40]
  expect august_kg(tab, "Lucerne", ".gain") == [80, 40]
  expect august_kg(tab, "Kale", ".loss") == [40, 0]
}

// Fifty ewes eat 70 kg a day, and Bog grows 60 of that.
test "a small chart shades as lost only the grass that the flock would have eaten" {
  expect august_kg(open_farm(stocked_with(50)), "Kale", ".loss") == [10, 0]
}

test "a small chart marks the chosen weeks" {
  tab = open_farm(level_farm())
  brush_weeks(tab, 26, 38)
  chart = tab.bounding_box(in_row("Lucerne", css(".small-chart")))
  band = tab.bounding_box(in_row("Lucerne", css(".chosen")))
  expect (band.x - chart.x - chart.width / 2.0).abs() < 1.0
  expect (band.width - chart.width / 4.0).abs() < 1.0
}

test "the scale holds the chosen paddock's old sward, even if that outgrows every forage" {
  var farm = level_farm()
  farm.put(level_paddock("Lush", 2.0, 150.0))
  tab = open_farm(farm)
  tab.type("Sown in", "Lush")
  expect Set.of(tab.texts(css(".small-chart .gridline"))) == Set.of(["400 kg a day"])
  expect heights_at(tab, in_row("Kale", css("path.old")), 32, 400) == [300]
}

test "every small chart is drawn to one scale, whichever weeks are chosen" {
  tab = open_farm(level_farm())
  expect ["Timothy", "Lucerne", "Sudangrass"].map(name => august_kg(tab, name, ".growth")[0])
    == [48, 136, 184]
  boxes = tab.bounding_boxes(css(".small-chart"))
  expect boxes.size == 36 and boxes.all(box => box.height == boxes[0].height)
  brush_weeks(tab, 40, 42)
  expect tab.count(css(".small-chart .gridline", text: "200 kg a day")) == names(tab).size
  expect august_kg(tab, "Timothy", ".growth") == [48]
}

// Nothing for wet ground grows 150 kg a day in Bank, so these results alone would fit a smaller
// scale.
test "narrowing the results doesn't change their scale" {
  tab = open_farm(level_farm())
  tab.click(css(".option-name", text: "Heavy and wet"))
  expect Set.of(tab.texts(css(".small-chart .gridline"))) == Set.of(["200 kg a day"])
}

test "a result gives its family, lifespan and rest" {
  tab = open_farm(level_farm())
  expect tab.texts(in_row("Timothy", css(".traits"))) == ["Grass · 8 years · 5 weeks’ rest"]
  expect tab.texts(in_row("Kale", css(".traits"))) == ["Grazing crop · One season · Grazed once"]
}

test "the first small chart names its parts" {
  expect open_tab("/").texts(css(".result .chart-label"))
    == ["Filled", "Your gap", "New growth", "Old sward", "Lost"]
}

fn august_kg(tab: BrowserTab, name: Str, shape: Str) -> List<Int> {
  heights_at(tab, in_row(name, css("path{shape}")), 32, 200)
}
