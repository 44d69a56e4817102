import ./catalog { Entry }
import ./helpers { example_plan, level_farm, level_forage, plan_of }
import ./presets { example_farm }

// Bank has 2 ha that grow 40 kg a day between them, and the farm needs two days of hay a week.
fn bank() -> Site { sites(level_farm())[0] }

test "a settled year gains only what the new sowing grows beyond the old sward" {
  expect bank().settled_year(level_forage("Ley", 30)).ledger()
    == Ledger { hay_before: 1040, gained: 520, hay_after: 520 }
}

test "the sowing year loses the old sward while it waits, and then grows thinly" {
  expect bank().sowing_year(level_forage("Ley", 30)).ledger() == Ledger {
    hay_before: 1040,
    lost_establishing: 10 * 20,
    lost_otherwise: 42 * 5,
    hay_after: 1450,
  }
}

test "sowing what's already there gains nothing" {
  expect bank().settled_year(level_forage("Same", 20)).after == bank().budget
}

test "feed beyond the flock's appetite gains nothing" {
  expect bank().settled_year(level_forage("Huge", 250)).ledger().gained == 1040
}

test "an annual's wait is lost in every year" {
  annual = Forage { ..level_forage("Rape", 60), years: 1 }
  expect bank().settled_year(annual).ledger().lost_establishing == 200
}

test "a wait that runs over New Year is counted in full" {
  late = Forage { ..level_forage("Late", 60), establishing: Stretch.spanning(48, 3) }
  expect bank().sowing_year(late).ledger().lost_establishing == 8 * 20
}

test "a stretch's ledger has only its own weeks" {
  ledger = bank().sowing_year(level_forage("Ley", 60)).ledger(stretch: Stretch.spanning(22, 26))
  expect (ledger.lost_establishing, ledger.gained) == (2 * 20, 3 * 10)
}

test "the wait's first and last weeks are lost to establishing, and the weeks beside them aren't" {
  year = bank().sowing_year(level_forage("Ley", 30))
  ledgers = [13, 14, 23, 24].map(week => year.ledger(stretch: Stretch.spanning(week, week)))
  expect ledgers.map(it => (it.lost_establishing, it.lost_otherwise))
    == [(0, 5), (20, 0), (20, 0), (0, 5)]
}

test "a trial counts the other paddocks' sowings as settled, in both years, and not its own" {
  plan = plan_of([("Top Bank", :herbal_ley, each(1, 5))])
  [top_bank, church_field, ..] = sites(example_farm(), plan: plan) else panic("there are six")
  expect top_bank.budget == Budget.of_farm(example_farm())
  ley = Entry.herbal_ley.forage()
  ledgers = [church_field.sowing_year(ley).ledger(), church_field.settled_year(ley).ledger()]
  expect ledgers.map(it => (it.hay_before, it.net())) == [(592, 6), (592, 43)]
}

test "a trial's settled year is the plan's, once it has been added" (
  sowings: [Sowing?; 6],
  entry: Entry,
) {
  (farm, plan) = (example_farm(), example_plan(sowings))
  for site in sites(farm, plan: plan) {
    var (with_it, without) = (copy plan, copy plan)
    with_it.add(site.paddock.id, entry)
    _ = without.remove(site.paddock.id)
    year = site.settled_year(entry.forage())
    expect year.before == planned_budget(farm, without, :settled)
    expect year.after == planned_budget(farm, with_it, :settled)
  }
}
