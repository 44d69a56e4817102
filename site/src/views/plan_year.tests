import test_tabs { BrowserTab, css, open_tab }
import ../charts/reseeding_placement { place }
import ../charts/whole_farm { plan_scale }
import ../rules/catalog { Entry }
import ../rules/helpers { half_fed_farm, plan_of, stocked_with }
import ../rules/outlook { five_years }
import ../rules/presets { example_farm }
import ./chart_reading { heights_at, names_in, touching }
import ./farm_chart { lines_of, part_names }
import ./steps { add_to_plan, open_farm, open_plan, plan_hay, sowings }

const herbal_ley = plan_of([("Top Bank", :herbal_ley, 1)])

// The days gained, lost establishing and lost in other weeks. The sixth chart is the settled year.
fn days_in(tab: BrowserTab, chart: Int) -> List<Text> {
  tab.texts(css(".plan-year:nth-child({chart}) dd"))
}

// The first week of each hatched strip, and how many weeks wide it is.
fn hatched_weeks(tab: BrowserTab, chart: Str) -> List<(Int, Int)> {
  plot = tab.bounding_box(css("{chart} .plot"))
  tab.bounding_boxes(css("{chart} .establishing")).map(strip => {
    [first, length] = [strip.x - plot.x, strip.width].filter_map(
      it => (it / plot.width * 52.0).round().to_int()
    ) else panic("no number")
    (first, length)
  })
}

fn total(tab: BrowserTab) -> Text { tab.texts(css(".plan .total")).join("|") }

test "each year gives its hay, in all and in her weeks, and a reload keeps it" with test_tabs {
  set_time_limit(120s)
  tab = open_tab("/")
  add_to_plan(tab, "Herbal ley", "Top Bank")
  for _ in 0..2 {
    expect tab.texts(css(".plan-year .hay")) == [
      "65.6 days of hay, with 7.9 in your weeks.",
      "60.7 days of hay, with 4.1 in your weeks.",
      "59.2 days of hay, with 4.1 in your weeks.",
      "59.2 days of hay, with 4.1 in your weeks.",
      "64.6 days of hay, with 7.9 in your weeks.",
      "59.2 days of hay, with 4.1 in your weeks.",
    ]
    expect total(tab) == "The five years save 79.2 days of hay in all."
    tab.reload()
  }

  expect tab.texts(css(".apart .chart-label:is(.old_sward, .growth)")) == ["Now", "Planned"]
  expect tab.texts(css(".plan-year h3"))[4..] == ["Year 5 +13.1 days", "A settled year +18.5 days"]
  tab.click("Nov 5 to Mar 11")
  expect tab.texts(css(".apart .hay")) == ["59.2 days of hay, with 55.1 in your weeks."]
}

test "two sowings in one year lose days establishing, and don't if they're a year apart"
    with test_tabs {
  set_time_limit(120s)
  tab = open_plan(herbal_ley)
  add_to_plan(tab, "Herbal ley", "Church Field")
  expect plan_hay(tab)[0] == "62" and days_in(tab, 1) == ["19.6 days", "2.2 days", "1.7 days"]
  tab.type("Year for Church Field", "Year 2")
  expect plan_hay(tab) == ["65.6", "58.3", "56.8", "54.9", "56.2", "54.9"]
  for chart in 1..=6 { expect days_in(tab, chart)[1] == "0 days" }
}

test "a replacement is sown in the year of the sowing that it replaces" with test_tabs {
  set_time_limit(120s)
  tab = open_plan(herbal_ley)
  tab.type("Year for Top Bank", "Year 3")
  tab.click("Try Lucerne")
  tab.click("Add to plan, replacing Herbal ley")
  expect plan_hay(tab)[..5] == ["77.7", "77.7", "77", "68.2", "67.8"]
}

// Kale is sown in week 19 and waits for 24 weeks. It then grows 700 kg a day in December.
test "an annual's years cost days, and their charts show the old sward until it's sown"
    with test_tabs {
  set_time_limit(120s)
  tab = open_farm(half_fed_farm())
  add_to_plan(tab, "Kale", "Ley")
  tab.type("Year for Ley", "Year 2")
  expect plan_hay(tab) == ["182", "234.5", "215.5", "215.5", "215.5", "215.5"]
  expect days_in(tab, 2) == ["31.5 days", "84 days", "0 days"]
  expect total(tab) == "The five years cost 153 days of hay in all."
  expect tab.count(css(".plan .gridline", text: "800 kg a day")) == 6
  for (chart, kg) in [
    (1, [100, 100, 100]),
    (2, [100, 0, 700]),
    (3, [0, 0, 700]),
    (6, [0, 0, 700]),
  ] {
    line = css(".plan-year:nth-child({chart}) path.growth")
    expect [18, 19, 51].flat_map(week => heights_at(tab, line, week, 800)) == kg
  }

  expect tab.count(css(".plan-year:nth-child(1) .establishing")) == 0
  expect hatched_weeks(tab, ".plan-year:nth-child(2)") == [(19, 24)]
}

// Winter vetch is sown on September 10, in week 36, and waits for 22 weeks.
test "a wait over New Year is hatched at both ends of a chart, and is named once" with test_tabs {
  set_time_limit(120s)
  tab = open_plan(plan_of([("Top Bank", :winter_vetch, 2)]))
  expect plan_hay(tab) == ["77.7", "83.6", "84.7", "84.7", "84.7", "84.7"]
  expect tab.count(css(".plan-year:nth-child(1) :is(.establishing, .wait-label)")) == 0
  for number in 2..=6 {
    chart = ".plan-year:nth-child({number})"
    expect hatched_weeks(tab, chart) == if number == 2 { [(36, 16)] } else { [(36, 16), (0, 6)] }
    expect tab.texts(css("{chart} .wait-label")) == ["Establishing"]
    strip = tab.bounding_boxes(css("{chart} .establishing"))[0]
    label = tab.bounding_box(css("{chart} .wait-label"))
    expect strip.x <= label.x and label.x + label.width <= strip.x + strip.width
    expect label.y > tab.bounding_box(css("{chart} .months")).y
  }
}

test "a forage that lasts two years waits in years 1, 3 and 5" with test_tabs {
  set_time_limit(120s)
  tab = open_farm(half_fed_farm())
  add_to_plan(tab, "Italian ryegrass", "Ley")
  expect sowings(tab) == ["Ley, Italian ryegrass, 1, Aug 13"]
  expect plan_hay(tab) == ["188.9", "46.3", "102.3", "46.3", "102.3", "46.3"]
  expect List.filled_by(6, i => days_in(tab, i + 1)[1])
    == ["28 days", "0 days", "28 days", "0 days", "28 days", "0 days"]
}

test "a plan that makes no difference says so" with test_tabs {
  set_time_limit(120s)
  tab = open_plan(plan_of([("Bank", :kale, 1)]), farm: stocked_with(1))
  expect total(tab) == "The five years save no hay in all, and cost none."
}

// Sown in year 5, the lucerne is at its full 780 kg a day only in the settled year.
test "the scale holds the settled year, even if that outgrows all five" with test_tabs {
  set_time_limit(120s)
  tab = open_plan(plan_of([("Ley", :lucerne, 5)]), farm: half_fed_farm())
  expect tab.count(css(".plan .gridline", text: "800 kg a day")) == 6
}

test "two tabs keep each other's sowings" with test_tabs {
  set_time_limit(120s)
  (first, second) = (open_plan(herbal_ley), open_tab("/"))
  first.click("Nov 5 to Mar 11")
  add_to_plan(first, "Kale", "Quarry Piece")
  first.type("Year for Quarry Piece", "Year 3")
  add_to_plan(second, "Herbal ley", "Church Field")
  second.type("Year for Church Field", "Year 2")
  for tab in [first, second] {
    tab.reload()
    expect sowings(tab) == [
      "Top Bank, Herbal ley, 1, Apr 9",
      "Church Field, Herbal ley, 2, Apr 9",
      "Quarry Piece, Kale, 3, May 14",
    ]
    expect plan_hay(tab)[..5] == ["65.6", "58.3", "37.9", "0.1", "0.2"]
    expect total(tab) == "The five years save 226.4 days of hay in all."
  }
}

test "the plan fits a phone, and no label is on another" with test_tabs {
  set_time_limit(120s)
  tab = match each(0..3) {
    0 => open_plan(plan_of([("Top Bank", :herbal_ley, 1), ("Water Meadow", :kale, 3)]))
    1 => open_plan(plan_of([("Ley", :kale, 2)]), farm: half_fed_farm())
    else => open_plan(plan_of([("Ley", :winter_vetch, 2)]), farm: half_fed_farm())
  }

  tab.resize(360, 740)
  expect not tab.overflows_horizontally(css("html"))
  expect tab.count(css(".plan :is(.chart-label, .wait-label)")) >= 30
  expect touching(names_in(tab, ".plan")) == []
}

test "every chart names its three lines, whichever forage is planned" {
  set_time_limit(120s)
  farm = each(example_farm(), half_fed_farm())
  var unnamed = List<Text>()
  for entry in Entry.all {
    plan = plan_of([(farm.paddocks[0].id, entry, 2)])
    years = five_years(farm, plan) + [Outlook(farm, plan, :settled)]
    plot = Plot { scale: plan_scale(years) }
    for i, year in years {
      growth = Reseeding.of_farm(year.before, year.after)
      placed = place(plot, part_names(growth, :plan), lines_of(growth))
      for text in ["Needs", "Now", "Planned"] {
        if not placed.any(it => it.text == text) {
          unnamed.push("{text}, for {entry.name} in chart {i + 1}")
        }
      }
    }
  }

  expect unnamed == []
}
