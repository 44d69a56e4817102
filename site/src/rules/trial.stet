// Trying a forage in a paddock. A trial only reads the farm and the plan, and gives back nothing
// that could be saved in their place.
import ./budget { Budget }
import ./calendar { Stretch, Week, weeks_in_year, whole_year }
import ./curve { Curve, by_week, excess }
import ./farm { Farm, Paddock }
import ./forage { Forage }
import ./ledger { Ledger }
import ./outlook { grown, growth, planned_budget }
import ./plan { Plan, Sowing }

// A paddock that might be reseeded. The farm's supply is split into this paddock's old sward, which
// a reseeding destroys, and what the rest of the farm grows once its sowings have settled.
pub type Site {
  pub readonly paddock: Paddock,
  pub readonly planned: Sowing?,  // No figure here counts it.
  pub readonly budget: Budget,
  pub readonly old_sward: Curve,
  pub readonly elsewhere: Curve,
}
  claim every week in 0..weeks_in_year {
    @budget.supply[week] == @old_sward[week] + @elsewhere[week]
  }

pub fn sites(farm: Farm, plan: Plan = Plan()) -> List<Site> {
  claim result.map(site => site.paddock) == farm.paddocks
  claim every site in result { is_site_on(site, farm, plan) }

  // With no plan, a forage is tried against her farm as she entered it.
  claim if every paddock in farm.paddocks { not plan.sowings.has(paddock.id) } {
    every site in result { site.budget == Budget.of_farm(farm) }
  }

  settled = planned_budget(farm, plan, :settled)
  farm.paddocks.map(paddock => {
    (old_sward, own) = (paddock.sward(), growth(paddock, plan, :settled))
    elsewhere = by_week(week => settled.supply[week] - own[week])
    supply = by_week(week => old_sward[week] + elsewhere[week])
    budget = Budget { demand: settled.demand, supply }
    Site { paddock, planned: plan.sowing_in(paddock), budget, old_sward, elsewhere }
  })
}

spec fn is_site_on(site: Site, farm: Farm, plan: Plan) -> Bool {
  site.planned == plan.sowings.get(site.paddock.id)
    and site.old_sward == site.paddock.sward()
    and site.budget.demand == farm.flock.demand()
    and every week in 0..weeks_in_year {
      site.elsewhere[week]
        == farm.paddocks.sum(it => grown(it, plan, :settled, week))
          - grown(site.paddock, plan, :settled, week)
    }
}

// What the flock needs from this paddock, once it has eaten what the others grow.
pub fn Site.needed(self) -> Curve {
  // The small charts shade from the old sward up to this, so that has to be just her gap.
  claim every week in 0..weeks_in_year {
    max(result[week] - @old_sward[week], 0) == max(@budget.demand[week] - @budget.supply[week], 0)
  }

  excess(@budget.demand, @elsewhere)
}

// One year of a trial. Only `Site.replace_sward` makes one, so none can count the old sward too.
pub type Outcome {
  pub readonly before: Budget,
  pub readonly after: Budget,
  pub readonly new_growth: Curve,
  pub readonly establishing: Stretch?,
}

// The flock eats what it did before, and the farm grows what its other paddocks do and what the new
// sowing does. Nothing of the old sward is left.
spec fn is_replacement(outcome: Outcome, site: Site, each_hectare: Curve) -> Bool {
  outcome.before == site.budget
    and outcome.after.demand == site.budget.demand
    and every week in 0..weeks_in_year {
      outcome.new_growth[week] == each_hectare[week] * site.paddock.area.units / 100
        and outcome.after.supply[week] == site.elsewhere[week] + outcome.new_growth[week]
    }
}

pub fn Site.sowing_year(self, forage: Forage) -> Outcome {
  claim is_replacement(result, self, forage.sowing_year())
  claim result.establishing == forage.establishing

  // She's never promised less hay in a week when the paddock is a seedbed.
  claim every week in 0..weeks_in_year {
    if forage.establishing.has(week) {
      result.new_growth[week] == 0 and result.after.hay(week) >= @budget.hay(week)
    }
  }

  @replace_sward(forage.sowing_year(), forage.establishing)
}

pub fn Site.settled_year(self, forage: Forage) -> Outcome {
  claim is_replacement(result, self, forage.settled_year())
  claim result.establishing == if forage.years == 1 { some(forage.establishing) } else { none }

  @replace_sward(forage.settled_year(), if forage.is_annual() { forage.establishing } else { none })
}

fn Site.replace_sward(self, each_hectare: Curve, establishing: Stretch?) -> Outcome {
  new_growth = @paddock.yield_at(each_hectare)
  supply = by_week(week => @elsewhere[week] + new_growth[week])
  Outcome {
    before: @budget,
    after: Budget { demand: @budget.demand, supply },
    new_growth,
    establishing,
  }
}

spec fn Outcome.gained_in(self, weeks: [Week]) -> Int {
  weeks.sum(week => max(@before.hay(week) - @after.hay(week), 0))
}

spec fn Outcome.lost_waiting_in(self, weeks: [Week]) -> Int {
  weeks.sum(week => if @establishing is some(wait) and wait.has(week) {
    max(@after.hay(week) - @before.hay(week), 0)
  } else {
    0
  })
}

pub fn Outcome.ledger(self, stretch: Stretch = whole_year) -> Ledger {
  claim result.hay_before == @before.hay_in(stretch) and result.hay_after == @after.hay_in(stretch)
  claim result.net() == result.hay_before - result.hay_after
  claim result.gained >= 0 and result.lost_establishing >= 0 and result.lost_otherwise >= 0

  // Each week gains or loses by itself, and only a loss during the wait is put down to
  // establishing. With the net above, these leave just one value for the other losses.
  claim result.gained == @gained_in(stretch.weeks())
  claim result.lost_establishing == @lost_waiting_in(stretch.weeks())

  // More grass in a week that already has enough gains nothing.
  claim result.gained <= result.hay_before

  Ledger.between(@before, @after, stretch, week => @establishing is some(wait) and wait.has(week))
}
