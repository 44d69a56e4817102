import ./calendar { whole_year }
import ./helpers { level_farm }

fn hungry_in(weeks: [Week]) -> Budget {
  Budget {
    demand: by_week(_ => 100),
    supply: by_week(week => if weeks.has(week) { 50 } else { 900 }),
  }
}

test "a farm's budget adds up its paddocks by their areas" {
  budget = Budget.of_farm(level_farm())
  expect budget.demand.all(it => it == 140_000) and budget.supply.all(it => it == 100_000)
  expect budget.hay_in(whole_year) == 52 * 20
  expect budget.kg_short_in(Stretch.spanning(51, 1)) == 40 * 21
  expect budget.kg_spare_in(whole_year) == 0
  expect budget.gaps() == [whole_year]
}

test "a farm with no paddocks is on hay all year" {
  expect Budget.of_farm(Farm { ..level_farm(), paddocks: [] }).hay_in(whole_year) == 3640
}

test "a flock that's away needs no hay" {
  expect Budget { demand: by_week(_ => 0), supply: by_week(_ => 0) }.gaps().is_empty()
}

test "spare grass doesn't feed a later week" { expect hungry_in([30]).hay_in(whole_year) == 35 }

test "a winter is one gap" {
  budget = hungry_in([0, 1, 30, 51])
  expect budget.gaps() == [Stretch.spanning(30, 30), Stretch.spanning(51, 1)]
  expect budget.gap_at(0) == Stretch.spanning(51, 1)
  expect budget.gap_at(2) is none
}

test "a week is in one gap if it's hungry, and in none if it isn't" (is_hungry: [Bool; 52]) {
  gaps = hungry_in(whole_year.weeks().filter(week => is_hungry[week])).gaps()
  for week in 0..52 {
    expect gaps.count(gap => gap.has(week)) == if is_hungry[week] { 1 } else { 0 }
  }
}

test "a week that's partly short needs its share of hay, to the nearest tenth of a day" {
  hay = [1391, 1390, 1371, 1370, 700, 11, 10].map(
    grown => Budget { demand: by_week(_ => 1400), supply: by_week(_ => grown) }.hay(0)
  )
  expect hay == [0, 1, 1, 2, 35, 69, 70]
}
