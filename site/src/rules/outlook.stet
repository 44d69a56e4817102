// How the whole farm would go under her plan, in each of its years and once it has settled.
import ./budget { Budget, DayTenths }
import ./calendar { Week, weeks_in_year, whole_year }
import ./curve { Curve, by_week }
import ./farm { Farm, Paddock }
import ./ledger { Ledger }
import ./plan { Plan, Sowing, Year, years_in_plan }

pub type Period = year(Year) | settled

// What stands in a paddock in one week.
type Stage = old_sward | sowing_year | settled

fn stage(sowing: Sowing, period: Period, week: Week) -> Stage {
  forage = sowing.entry.forage()
  :year(year) = period else return if forage.is_annual() { :sowing_year } else { :settled }

  // A forage's years turn in its week of sowing, and not at New Year.
  age = year - sowing.year - if week < forage.establishing.first { 1 } else { 0 }
  if age < 0 { :old_sward } else if age % forage.years == 0 { :sowing_year } else { :settled }
}

// These four state the rule again by counting weeks, where the code counts years. They're kept
// apart from it, so that one slip can't change both.
spec fn weeks_since_sown(sowing: Sowing, year: Year, week: Week) -> Int {
  (52 * year + week) - (52 * sowing.year + sowing.entry.forage().establishing.first)
}

spec fn is_sown(sowing: Sowing, period: Period, week: Week) -> Bool {
  match period {
    :year(year) => weeks_since_sown(sowing, year, week) >= 0
    :settled => true
  }
}

spec fn is_in_sowing_year(sowing: Sowing, period: Period, week: Week) -> Bool {
  years = sowing.entry.forage().years
  is_sown(sowing, period, week) and match period {
    :year(year) => weeks_since_sown(sowing, year, week) / 52 % years == 0
    :settled => years == 1
  }
}

spec fn grown(paddock: Paddock, planned: Sowing?, period: Period, week: Week) -> Int {
  if planned is some(sowing) and is_sown(sowing, period, week) {
    forage = sowing.entry.forage()
    each_hectare = if is_in_sowing_year(sowing, period, week) {
      forage.sowing_year()[week]
    } else {
      forage.settled_year()[week]
    }

    each_hectare * paddock.area.units / 100
  } else {
    paddock.sward()[week]
  }
}

// What one paddock grows: its old sward before it's sown, and only the new forage from then on.
pub fn growth(paddock: Paddock, planned: Sowing?, period: Period) -> Curve {
  claim every week in 0..weeks_in_year { result[week] == grown(paddock, planned, period, week) }

  old_sward = paddock.sward()
  sowing = planned else return old_sward
  young = paddock.yield_at(sowing.entry.forage().sowing_year())
  mature = paddock.yield_at(sowing.entry.forage().settled_year())
  by_week(week => match stage(sowing, period, week) {
    :old_sward => old_sward[week]
    :sowing_year => young[week]
    :settled => mature[week]
  })
}

// Claims add this up, since the prover can't follow a sum of indexed curves as far.
pub fn growth_in(paddock: Paddock, planned: Sowing?, period: Period, week: Week) -> Int {
  growth(paddock, planned, period)[week]
}

pub fn planned_budget(farm: Farm, plan: Plan, period: Period) -> Budget {
  claim result.demand == farm.flock.demand()

  // Each paddock counts once.
  claim every week in 0..weeks_in_year {
    result.supply[week] == farm.paddocks.sum(it => growth_in(it, plan.sowing_in(it), period, week))
  }

  // With no plan, it's her farm as she entered it.
  claim if every paddock in farm.paddocks { not plan.sowings.has(paddock.id) } {
    every week in 0..weeks_in_year {
      result.supply[week] == farm.paddocks.sum(it => it.sward()[week])
    }
  }

  var supply = by_week(_ => 0)
  for at, paddock in farm.paddocks {
    invariant every week in 0..weeks_in_year {
      supply[week] == farm.paddocks[..at].sum(it => growth_in(it, plan.sowing_in(it), period, week))
    }

    invariant if every other in farm.paddocks { not plan.sowings.has(other.id) } {
      every week in 0..weeks_in_year {
        supply[week] == farm.paddocks[..at].sum(it => it.sward()[week])
      }
    }

    own = growth(paddock, plan.sowing_in(paddock), period)
    supply = by_week(week => supply[week] + own[week])
  }

  Budget { demand: farm.flock.demand(), supply }
}

// One year of the plan, set against her farm as she entered it.
pub type Outlook {
  pub readonly period: Period,
  pub readonly before: Budget,
  pub readonly after: Budget,
  establishing: List<Week>,
}

pub fn Outlook.new(farm: Farm, plan: Plan, period: Period) -> Outlook {
  claim result.period == period and result.before == Budget.of_farm(farm)
  claim result.after == planned_budget(farm, plan, period)
  claim every week: Week {
    result.is_establishing(week) == any paddock in farm.paddocks {
      plan.sowings.get(paddock.id) is some(sowing)
        and is_in_sowing_year(sowing, period, week)
        and sowing.entry.forage().establishing.has(week)
    }
  }

  Outlook {
    period,
    before: Budget.of_farm(farm),
    after: planned_budget(farm, plan, period),
    establishing: whole_year.weeks().filter(
      week => farm.paddocks.any(
        it => plan.sowing_in(it) is some(sowing) and is_waiting(sowing, period, week)
      )
    ),
  }
}

fn is_waiting(sowing: Sowing, period: Period, week: Week) -> Bool {
  stage(sowing, period, week) == :sowing_year and sowing.entry.forage().establishing.has(week)
}

// Whether any sowing is waiting for its first grazing.
pub fn Outlook.is_establishing(self, week: Week) -> Bool { @establishing.has(week) }

pub fn Outlook.ledger(self) -> Ledger {
  claim result.hay_before == @before.hay_in(whole_year)
    and result.hay_after == @after.hay_in(whole_year)
  claim result.net() == result.hay_before - result.hay_after
  claim result.gained
    == whole_year.weeks().sum(week => max(@before.hay(week) - @after.hay(week), 0))
  claim result.lost_establishing == whole_year.weeks().sum(week => if @is_establishing(week) {
    max(@after.hay(week) - @before.hay(week), 0)
  } else {
    0
  })

  Ledger.between(@before, @after, whole_year, week => @is_establishing(week))
}

pub fn five_years(farm: Farm, plan: Plan) -> List<Outlook> {
  claim result.size == 5
  claim every i in 0..5 { result[i] == Outlook(farm, plan, :year(i + 1)) }

  List.filled_by(years_in_plan, i => Outlook(farm, plan, :year(i + 1)))
}

// It's below zero if the years cost days.
pub fn days_saved(years: [Outlook]) -> DayTenths { years.sum(it => it.ledger().net()) }
