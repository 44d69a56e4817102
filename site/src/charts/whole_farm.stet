// The scales of the charts that show the whole farm.
import ../rules/budget { Budget }
import ../rules/curve { by_week }
import ../rules/outlook { Outlook }
import ../rules/trial { Outcome }
import ./scale { Scale }

spec fn holds(scale: Scale, feed: Budget) -> Bool {
  scale.fits(feed.demand) and scale.fits(feed.supply)
}

pub fn year_scale(feed: Budget) -> Scale {
  claim holds(result, feed)

  room_for_callouts = by_week(week => feed.demand[week] * 5 / 4)
  Scale.fitting([feed.supply, room_for_callouts])
}

pub fn trial_scale(sowing: Outcome, settled: Outcome) -> Scale {
  claim holds(result, sowing.before) and holds(result, sowing.after)
  claim holds(result, settled.before) and holds(result, settled.after)

  budgets = [sowing.before, sowing.after, settled.before, settled.after]
  Scale.fitting(budgets.map(it => it.demand) + budgets.map(it => it.supply))
}

pub fn plan_scale(years: [Outlook]) -> Scale {
  claim every year in years { holds(result, year.before) and holds(result, year.after) }

  Scale.fitting(years.flat_map(it => [
    it.before.demand,
    it.before.supply,
    it.after.demand,
    it.after.supply,
  ]))
}
