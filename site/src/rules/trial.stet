// Trying a forage in a paddock. A trial only reads the farm and the plan, and gives back nothing
// that could be saved in their place.
import ./budget { Budget }
import ./calendar { Stretch, Week, weeks_in_year, whole_year }
import ./catalog { Entry }
import ./curve { Curve, by_week, excess }
import ./farm { Farm, Paddock }
import ./forage { Forage }
import ./ledger { Ledger }
import ./outlook { growth, growth_in, planned_budget }
import ./plan { Plan, Sowing, keeps_others }

// A paddock that might be reseeded. The farm's supply is split into this paddock's old sward, which
// a reseeding destroys, and what the rest of the farm grows once its sowings have settled.
pub type Site {
  pub readonly paddock: Paddock,
  pub readonly planned: Sowing?,  // No figure here counts it.
  pub readonly budget: Budget,
  pub readonly old_sward: Curve,
  pub readonly elsewhere: Curve,
}
  claim every week in 0..weeks_in_year {
    @budget.supply[week] == @old_sward[week] + @elsewhere[week]
  }

pub fn sites(farm: Farm, plan: Plan = Plan()) -> List<Site> {
  claim result.map(site => site.paddock) == farm.paddocks
  claim every site in result { is_site_on(site, farm, plan) }

  // With no plan, a forage is tried against her farm as she entered it.
  claim if every paddock in farm.paddocks { not plan.sowings.has(paddock.id) }
      and Budget.of_farm(farm) returns as_entered {
    every site in result { site.budget == as_entered }
  }

  settled = planned_budget(farm, plan, :settled)
  prove if every paddock in farm.paddocks { not plan.sowings.has(paddock.id) }
      and Budget.of_farm(farm) returns as_entered {
    every week in 0..weeks_in_year { settled.supply[week] == as_entered.supply[week] }
  }

  farm.paddocks.map(paddock => {
    planned = plan.sowing_in(paddock)
    (old_sward, own) = (paddock.sward(), growth(paddock, planned, :settled))
    elsewhere = by_week(week => settled.supply[week] - own[week])
    supply = by_week(week => old_sward[week] + elsewhere[week])
    prove if planned is none { supply == settled.supply }
    budget = Budget { demand: settled.demand, supply }
    Site { paddock, planned, budget, old_sward, elsewhere }
  })
}

spec fn is_site_on(site: Site, farm: Farm, plan: Plan) -> Bool {
  site.planned == plan.sowings.get(site.paddock.id)
    and site.old_sward == site.paddock.sward()
    and site.budget.demand == farm.flock.demand()
    and every week in 0..weeks_in_year {
      site.elsewhere[week]
        == planned_budget(farm, plan, :settled).supply[week]
          - growth(site.paddock, site.planned, :settled)[week]
    }
}

// What the flock needs from this paddock, once it has eaten what the others grow.
pub fn Site.needed(self) -> Curve {
  // The small charts shade from the old sward up to this, so that has to be just her gap.
  claim every week in 0..weeks_in_year {
    max(result[week] - @old_sward[week], 0) == max(@budget.demand[week] - @budget.supply[week], 0)
  }

  excess(@budget.demand, @elsewhere)
}

// One year of a trial. Only `Site.replace_sward` makes one, so none can count the old sward too.
pub type Outcome {
  pub readonly before: Budget,
  pub readonly after: Budget,
  pub readonly new_growth: Curve,
  pub readonly establishing: Stretch?,
}

// The flock eats what it did before, and the farm grows what its other paddocks do and what the new
// sowing does. Nothing of the old sward is left.
spec fn is_replacement(outcome: Outcome, site: Site, each_hectare: Curve) -> Bool {
  outcome.before == site.budget
    and outcome.after.demand == site.budget.demand
    and every week in 0..weeks_in_year {
      outcome.new_growth[week] == each_hectare[week] * site.paddock.area.units / 100
        and outcome.after.supply[week] == site.elsewhere[week] + outcome.new_growth[week]
    }
}

pub fn Site.sowing_year(self, forage: Forage) -> Outcome {
  claim is_replacement(result, self, forage.sowing_year())
  claim result.establishing == forage.establishing

  // She's never promised less hay in a week when the paddock is a seedbed.
  claim every week in 0..weeks_in_year {
    if forage.establishing.has(week) {
      result.new_growth[week] == 0 and result.after.hay(week) >= @budget.hay(week)
    }
  }

  @replace_sward(forage.sowing_year(), forage.establishing)
}

pub fn Site.settled_year(self, forage: Forage) -> Outcome {
  claim is_replacement(result, self, forage.settled_year())
  claim result.establishing == if forage.years == 1 { some(forage.establishing) } else { none }

  @replace_sward(forage.settled_year(), if forage.is_annual() { forage.establishing } else { none })
}

fn Site.replace_sward(self, each_hectare: Curve, establishing: Stretch?) -> Outcome {
  new_growth = @paddock.yield_at(each_hectare)
  supply = by_week(week => @elsewhere[week] + new_growth[week])
  Outcome {
    before: @budget,
    after: Budget { demand: @budget.demand, supply },
    new_growth,
    establishing,
  }
}

spec fn Outcome.gained_in(self, weeks: [Week]) -> Int {
  weeks.sum(week => max(@before.hay(week) - @after.hay(week), 0))
}

spec fn Outcome.lost_waiting_in(self, weeks: [Week]) -> Int {
  weeks.sum(week => if @establishing is some(wait) and wait.has(week) {
    max(@after.hay(week) - @before.hay(week), 0)
  } else {
    0
  })
}

pub fn Outcome.ledger(self, stretch: Stretch = whole_year) -> Ledger {
  claim result.hay_before == @before.hay_in(stretch) and result.hay_after == @after.hay_in(stretch)
  claim result.net() == result.hay_before - result.hay_after
  claim result.gained >= 0 and result.lost_establishing >= 0 and result.lost_otherwise >= 0

  // Each week gains or loses by itself, and only a loss during the wait is put down to
  // establishing. With the net above, these leave just one value for the other losses.
  claim result.gained == @gained_in(stretch.weeks())
  claim result.lost_establishing == @lost_waiting_in(stretch.weeks())

  // More grass in a week that already has enough gains nothing.
  claim result.gained <= result.hay_before

  Ledger.between(@before, @after, stretch, week => @establishing is some(wait) and wait.has(week))
}

// A trial's settled gain in an unplanned paddock is exactly what adding it takes off the plan's
// settled hay, in any weeks.
pub proof fn adding_saves_what_it_gained(
  farm: Farm,
  plan: Plan,
  at: Size,
  entry: Entry,
  added: Plan,
  stretch: Stretch,
) {
  require at < farm.paddocks.size and not plan.sowings.has(farm.paddocks[at].id)
  require every i, other in farm.paddocks { i == at or other.id != farm.paddocks[at].id }

  // This is what `Plan.add` claims to do.
  require keeps_others(added, plan, farm.paddocks[at].id)
  require added.sowings.get(farm.paddocks[at].id)?.entry == entry

  // Like the other claims, it's about calls that return.
  require sites(farm, plan: plan) returns _
  require sites(farm, plan: plan)[at].settled_year(entry.forage()) returns _
  require planned_budget(farm, plan, :settled) returns _
  require planned_budget(farm, added, :settled) returns _
  require every it in farm.paddocks {
    growth(it, plan.sowing_in(it), :settled) returns _
      and growth(it, added.sowing_in(it), :settled) returns _
  }

  spec site = sites(farm, plan: plan)[at]
  spec year = site.settled_year(entry.forage())
  spec without = planned_budget(farm, plan, :settled)
  spec with_it = planned_budget(farm, added, :settled)
  claim year.before == without and year.after == with_it
  claim if year.ledger(stretch: stretch) returns trial
      and without.hay_in(stretch) returns hay_without
      and with_it.hay_in(stretch) returns hay_with_it {
    trial.net() == hay_without - hay_with_it
  }

  prove site.paddock == farm.paddocks[at] and is_site_on(site, farm, plan)
  prove growth(site.paddock, site.planned, :settled) == site.old_sward
  prove growth(site.paddock, added.sowing_in(site.paddock), :settled) == year.new_growth
  prove every i, it in farm.paddocks {
    i == at or identical(plan.sowing_in(it), added.sowing_in(it))
  }

  prove every week in 0..weeks_in_year { year.before.supply[week] == without.supply[week] }
  prove every week in 0..weeks_in_year { year.after.supply[week] == with_it.supply[week] } by {
    sum_differs_at(
      farm.paddocks,
      at,
      it => growth_in(it, plan.sowing_in(it), :settled, week),
      it => growth_in(it, added.sowing_in(it), :settled, week),
    )
  }

  prove year.before == without and year.after == with_it
}
