import random
import test_tabs { BoundingBox, BrowserTab, css, open_tab, wait }
import ../charts/plot { Band }
import ../charts/reseeding_placement { place }
import ../charts/scale { Scale }
import ../rules/calendar { Week }
import ../rules/catalog { Entry }
import ../rules/curve { from_months }
import ../rules/farm { Farm, Flock }
import ../rules/helpers { plan_of }
import ../rules/presets { example_farm }
import ../rules/trial { sites }
import ./chart_reading { Area, Name, faults, faults_in }
import ./steps { example_with, open_plan }

fn open_trial(tab: BrowserTab, forage: Str, paddock: Str) {
  tab.click("All year")
  tab.click("Try {forage}")
  tab.type("Try it in", paddock)
}

fn labels(tab: BrowserTab, chart: Str) -> List<Text> {
  tab.texts(css("{chart} :is(.chart-label, .wait-label)"))
}

fn plan_chart(number: Int) -> Text { ".plan-year:nth-child({number})" }

test "with 300 ewes, what forage oats gain is named by the blue" with test_tabs {
  set_time_limit(120s)
  tab = example_with(300)
  open_trial(tab, "Forage oats", "Top Bank")
  for year in [".sowing", ".settled"] {
    expect labels(tab, year).has("Gained")
    expect faults_in(tab, year) == []
  }
}

test "what settled lucerne loses in Long Acre is named by the red" with test_tabs {
  set_time_limit(120s)
  tab = open_tab("/")
  open_trial(tab, "Lucerne", "Long Acre")
  expect labels(tab, ".settled").has("Lost")
  expect faults_in(tab, ".settled") == []
}

test "a plan that leaves little hay never names it by the blue or the red" with test_tabs {
  set_time_limit(120s)
  tab = open_plan(plan_of([
    ("Top Bank", :lucerne, 1), ("Church Field", :chicory, 1), ("Long Acre", :kale, 1),
  ]))
  expect tab.texts(css(".apart .hay strong")) == ["5.3 days of hay"]
  expect ["Gained", "Lost", "Still hay"].all(it => labels(tab, plan_chart(1)).has(it))
  for number in 1..=6 { expect faults_in(tab, plan_chart(number)) == [] }
}

test "on a phone, no label of forage oats touches Establishing" with test_tabs {
  set_time_limit(120s)
  tab = open_tab("/")
  tab.resize(360, 740)
  open_trial(tab, "Forage oats", "Top Bank")
  for paddock in ["Top Bank", "Long Acre", "Water Meadow"] {
    tab.type("Try it in", paddock)
    for year in [".sowing", ".settled"] {
      expect labels(tab, year).has("Establishing")
      expect faults_in(tab, year) == []
    }
  }
}

// Each sowing is tried, and then joins the plan. The widths give the narrowest and widest charts.
test "on any screen, every chart's areas are named truly and its labels are apart" with test_tabs {
  set_time_limit(300s)
  (ewes, width) = each((120, 360), (220, 700), (300, 360), (450, 1280))
  var rng = random.new(u64(ewes)), found = List<Text>()
  tab = example_with(ewes)
  tab.resize(width, 800)
  tab.click("All year")
  for paddock in example_farm().paddocks[..3] {
    tab.type("Sown in", paddock.name)
    found.extend(faults_in(tab, ".result:first-child"))
    tab.click("Try {Entry.all[rng.below(Entry.all.size)].title}")
    for year in [".sowing", ".settled"] { found.extend(faults_in(tab, year)) }
    tab.press_in("Add to plan", "enter")
    wait(11s)
  }

  for number in 1..=6 { found.extend(faults_in(tab, plan_chart(number))) }
  expect found == []
}

// The narrowest chart, the lowest and the widest, each with the size of its letters.
const screens: List<(F64, F64, F64)> = [
  (227.0, 208.0, 10.9), (432.0, 176.0, 12.7), (667.0, 208.0, 12.7),
]

// Each name's width in ems, as Chromium draws it.
table width_of(name: Str) -> F64 {
  "Lost" or "Now" => 2.2
  "Needs"         => 3.0
  "Gained"        => 3.4
  "Still hay"     => 3.9
  else            => 4.8
}

// It lays out a chart as the browser would, so that thousands can be judged. It works out the areas
// for itself, so that a slip in Reseeding can't move both an area and its name.
fn faults_on_paper(demand: Curve, before: Curve, after: Curve, first_week: Week) -> List<Text> {
  plot = Plot { scale: Scale.fitting([demand, before, after]), first_week }
  growth = Reseeding { needed: demand, before, after }
  placed = place(plot, part_names(growth, :trial), lines_of(growth))
  screens.flat_map(((width, height, em)) => {
    frame = BoundingBox { x: 0.0, y: 0.0, width, height }
    areas = [
      Area("gap", plot.band(Band { lower: greater(before, after), upper: demand }), frame),
      Area("gain", plot.band(Band { lower: before, upper: lesser(after, demand) }), frame),
      Area("loss", plot.band(Band { lower: after, upper: lesser(before, demand) }), frame),
    ]
    names = placed.map(name => {
      (x, y) = (plot.across(name.week) * width / 100.0, plot.down(name.amount) * height / 100.0)
      wide = width_of(name.text) * em
      pointer = name.pointer.map(it => {
        (from, to) = (plot.down(it.from) * height / 100.0, plot.down(it.to) * height / 100.0)
        BoundingBox { x, y: min(from, to), width: 1.0, height: (to - from).abs() }
      })

      Name {
        text: name.text,
        box: BoundingBox { x: x - wide / 2.0, y: y - em / 2.0, width: wide, height: em },
        color: areas.first_where(it => it.color == name.tone.name)?.color,
        pointer,
      }
    })

    faults(names, areas)
  })
}

test "every trial on the example farm has its areas named truly, and its names apart" {
  set_time_limit(300s)
  farm = Farm {
    ..example_farm(),
    flock: Flock { ..example_farm().flock, ewes: each(120, 220, 300) },
  }

  for site in sites(farm) {
    for forage in catalog.forages {
      for year in [site.sowing_year(forage), site.settled_year(forage)] {
        (now, sown) = (year.before, forage.establishing.first)
        expect faults_on_paper(now.demand, now.supply, year.after.supply, sown) == []
      }
    }
  }
}

fn in_kilograms(months: [u8; 12]) -> Curve { from_months(months.map(it => Int(it) * 1000)) }

test "so has a chart of any three lines" (
  demand: [u8; 12],
  before: [u8; 12],
  after: [u8; 12],
  first_week: Week,
) {
  set_time_limit(120s)
  expect faults_on_paper(
    in_kilograms(demand),
    in_kilograms(before),
    in_kilograms(after),
    first_week,
  ) == []
}
