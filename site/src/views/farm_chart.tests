import random
import test_tabs { BrowserTab, css, open_tab, wait }
import ../rules/catalog { Entry }
import ../rules/helpers { plan_of }
import ../rules/presets { example_farm }
import ./chart_reading { faults_in }
import ./steps { example_with, open_plan }

fn open_trial(tab: BrowserTab, forage: Str, paddock: Str) {
  tab.click("All year")
  tab.click("Try {forage}")
  tab.type("Try it in", paddock)
}

fn labels(tab: BrowserTab, chart: Str) -> List<Text> {
  tab.texts(css("{chart} :is(.chart-label, .wait-label)"))
}

fn plan_chart(number: Int) -> Text { ".plan-year:nth-child({number})" }

test "with 300 ewes, what forage oats gain is named by the blue" with test_tabs {
  set_time_limit(120s)
  tab = example_with(300)
  open_trial(tab, "Forage oats", "Top Bank")
  for year in [".sowing", ".settled"] {
    expect labels(tab, year).has("Gained")
    expect faults_in(tab, year) == []
  }
}

test "what settled lucerne loses in Long Acre is named by the red" with test_tabs {
  set_time_limit(120s)
  tab = open_tab("/")
  open_trial(tab, "Lucerne", "Long Acre")
  expect labels(tab, ".settled").has("Lost")
  expect faults_in(tab, ".settled") == []
}

test "a plan that leaves little hay never names it by the blue or the red" with test_tabs {
  set_time_limit(120s)
  tab = open_plan(plan_of([
    ("Top Bank", :lucerne, 1), ("Church Field", :chicory, 1), ("Long Acre", :kale, 1),
  ]))
  expect tab.texts(css(".apart .hay strong")) == ["5.3 days of hay"]
  expect ["Gained", "Lost", "Still hay"].all(it => labels(tab, plan_chart(1)).has(it))
  for number in 1..=6 { expect faults_in(tab, plan_chart(number)) == [] }
}

test "on a phone, no label of forage oats touches Establishing" with test_tabs {
  set_time_limit(120s)
  tab = open_tab("/")
  tab.resize(360, 740)
  open_trial(tab, "Forage oats", "Top Bank")
  for paddock in ["Top Bank", "Long Acre", "Water Meadow"] {
    tab.type("Try it in", paddock)
    for year in [".sowing", ".settled"] {
      expect labels(tab, year).has("Establishing")
      expect faults_in(tab, year) == []
    }
  }
}

// Each sowing is tried, and then joins the plan. The widths give the narrowest and widest charts.
test "on any screen, every chart's areas are named truly and its labels are apart" with test_tabs {
  set_time_limit(300s)
  (ewes, width) = each((120, 360), (220, 700), (300, 360), (450, 1280))
  var rng = random.new(u64(ewes)), found = List<Text>()
  tab = example_with(ewes)
  tab.resize(width, 800)
  tab.click("All year")
  for paddock in example_farm().paddocks[..3] {
    tab.type("Sown in", paddock.name)
    found.extend(faults_in(tab, ".result:first-child"))
    tab.click("Try {Entry.all[rng.below(Entry.all.size)].title}")
    for year in [".sowing", ".settled"] { found.extend(faults_in(tab, year)) }
    tab.press_in("Add to plan", "enter")
    wait(11s)
  }

  for number in 1..=6 { found.extend(faults_in(tab, plan_chart(number))) }
  expect found == []
}
