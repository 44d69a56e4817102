// What the paddocks grow, set against what the flock eats. Each week stands alone, so grass that's
// spare in one week doesn't feed the next.
import ./calendar { Stretch, Week, runs, weeks_in_year }
import ./curve { Curve, Grams, by_week }
import ./farm { Farm, Paddock }

// Days of feed for the whole flock, in tenths. They're rounded once for each week, so every total
// on the page is the exact sum of its parts.
pub type DayTenths = Int

pub data Budget { demand: Curve, supply: Curve }

pub fn Budget.of_farm(farm: Farm) -> Budget {
  claim result.demand == farm.flock.demand() and result.supply == total_growth(farm.paddocks)

  Budget { demand: farm.flock.demand(), supply: total_growth(farm.paddocks) }
}

pub fn total_growth(paddocks: [Paddock]) -> Curve {
  claim every week in 0..weeks_in_year { result[week] == paddocks.sum(it => it.sward()[week]) }

  var total = by_week(_ => 0)
  for at, paddock in paddocks {
    invariant every week in 0..weeks_in_year {
      total[week] == paddocks[..at].sum(it => it.sward()[week])
    }

    sward = paddock.sward()
    total = by_week(week => total[week] + sward[week])
  }

  total
}

pub fn Budget.shortfall(self, week: Week) -> Grams { max(@demand[week] - @supply[week], 0) }

pub fn Budget.surplus(self, week: Week) -> Grams { max(@supply[week] - @demand[week], 0) }

// A week that grows half of what the flock eats needs three and a half days of hay.
pub fn Budget.hay(self, week: Week) -> DayTenths {
  claim 0 <= result <= 70
  claim if @supply[week] >= @demand[week] { result == 0 }
  claim if @supply[week] == 0 and @demand[week] > 0 { result == 70 }

  // It's the unfed share of the week to the nearest tenth of a day, and a half rounds up.
  spec unfed = @demand[week] - @supply[week]
  claim if unfed > 0 {
    (2 * result - 1) * @demand[week] <= 2 * 70 * unfed < (2 * result + 1) * @demand[week]
  }

  demand = @demand[week]
  if demand == 0 { return 0 }
  (70 * @shortfall(week) + demand / 2) / demand
}

pub fn Budget.hay_in(self, stretch: Stretch) -> DayTenths {
  stretch.weeks().sum(week => @hay(week))
}

pub fn Budget.kg_short_in(self, stretch: Stretch) -> Int {
  stretch.weeks().sum(week => @shortfall(week)) * 7 / 1000
}

pub fn Budget.kg_spare_in(self, stretch: Stretch) -> Int {
  stretch.weeks().sum(week => @surplus(week)) * 7 / 1000
}

pub fn Budget.is_hungry(self, week: Week) -> Bool { @hay(week) > 0 }

// Each unbroken run of weeks that need hay, in the order that they begin.
pub fn Budget.gaps(self) -> List<Stretch> { runs(week => @is_hungry(week)) }

pub fn Budget.gap_at(self, week: Week) -> Stretch? { @gaps().first_where(gap => gap.has(week)) }
