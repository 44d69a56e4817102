import ./helpers { example_plan, half_fed_farm, plan_of }
import ./presets { example_farm }

fn hay(years: [Outlook]) -> List<DayTenths> { years.map(it => it.ledger().hay_after) }

test "a ley is sown again when its four years are up" {
  plan = plan_of([("Top Bank", :herbal_ley, 1)])
  years = five_years(example_farm(), plan)
  expect hay(years) == [656, 607, 592, 592, 646] and days_saved(years) == 792
  expect hay([Outlook(example_farm(), plan, :settled)]) == [592]
}

test "an annual follows the old sward, and then waits every year" {
  plan = plan_of([("Ley", :kale, 2)])
  years = five_years(half_fed_farm(), plan)
  expect hay(years) == [1820, 2345, 2155, 2155, 2155] and days_saved(years) == -1530
  expect years[1].ledger()
    == Ledger { hay_before: 1820, gained: 315, lost_establishing: 840, hay_after: 2345 }
  expect Outlook(half_fed_farm(), plan, :settled).ledger() == years[4].ledger()
}

// Winter vetch is sown on September 10, and waits for 22 weeks.
test "a wait runs on over New Year, but not back to the January before its sowing" {
  years = five_years(half_fed_farm(), plan_of([("Ley", :winter_vetch, 2)]))
  expect years.map(it => it.ledger().lost_establishing) == [0, 16 * 35, 22 * 35, 22 * 35, 22 * 35]
}

test "a sowing for a paddock that has gone changes nothing" {
  for year in five_years(example_farm(), plan_of([("Sold Field", :kale, 1)])) {
    expect year.after == year.before and not year.is_establishing(25)
  }
}

// A plain model, which walks through the five years and sows as a farmer would. For each week, it
// gives what the paddock grows and whether it's waiting.
fn walk(paddock: Paddock, sowing: Sowing?) -> List<(Int, Bool)> {
  sward = paddock.sward()
  planned = sowing else return List.filled_by(260, i => (Int(sward[i % 52]), false))
  forage = planned.entry.forage()
  var weeks = List<(Int, Bool)>(), age: Int? = none
  for year in 1..=5 {
    for week in 0..52 {
      if (year == planned.year and week == forage.establishing.first) or age == 52 * forage.years {
        age = 0
      }

      weeks_old = age else {
        weeks.push((sward[week], false))
        continue
      }

      is_waiting = weeks_old < forage.establishing.length
      percent = if is_waiting {
        0
      } else if weeks_old < 52 {
        forage.first_year_percent
      } else {
        100
      }

      weeks.push((forage.full_growth[week] * percent / 100 * paddock.area.units / 100, is_waiting))
      age = weeks_old + 1
    }
  }

  weeks
}

test "any plan's five years are the plain model's" (sowings: [Sowing?; 6]) {
  farm = example_farm()
  walks = List.filled_by(6, i => walk(farm.paddocks[i], sowings[i]))
  for i, year in five_years(farm, example_plan(sowings)) {
    for week in 0..52 {
      expect year.after.supply[week] == walks.sum(it => it[52 * i + week].0)
      expect year.is_establishing(week) == walks.any(it => it[52 * i + week].1)
    }
  }
}
