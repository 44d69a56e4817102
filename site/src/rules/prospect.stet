// A forage in a paddock. A result, a pin, the best bet and a row of a trial's table are each one of
// these, so they can't disagree.
import ./budget { DayTenths }
import ./calendar { Stretch, whole_year }
import ./curve { Curve }
import ./farm { Paddock }
import ./forage { Forage }
import ./trial { Outcome, Site }

// Its three figures are the net days that it would gain.
pub data Prospect {
  paddock: Paddock,
  forage: Forage,
  new_growth: Curve,      // This is for a settled year.
  in_stretch: DayTenths,  // So is this.
  sowing_year: DayTenths,
  settled_year: DayTenths,
}

spec fn hay_saved(year: Outcome, stretch: Stretch) -> Int {
  year.before.hay_in(stretch) - year.after.hay_in(stretch)
}

pub fn Prospect.new(site: Site, forage: Forage, stretch: Stretch) -> Prospect {
  claim result.paddock == site.paddock and result.forage == forage
  claim result.new_growth == site.settled_year(forage).new_growth
  claim result.in_stretch == hay_saved(site.settled_year(forage), stretch)
  claim result.sowing_year == hay_saved(site.sowing_year(forage), whole_year)
  claim result.settled_year == hay_saved(site.settled_year(forage), whole_year)

  settled = site.settled_year(forage)
  Prospect {
    paddock: site.paddock,
    forage,
    new_growth: settled.new_growth,
    in_stretch: settled.ledger(stretch: stretch).net(),
    sowing_year: site.sowing_year(forage).ledger().net(),
    settled_year: settled.ledger().net(),
  }
}

pub fn prospects_in(site: Site, forages: [Forage], stretch: Stretch) -> List<Prospect> {
  claim result.map(it => it.forage) == forages
  claim every found in result { found == Prospect(site, found.forage, stretch) }

  forages.map(forage => Prospect(site, forage, stretch))
}

// The sowing year and all the settled years that follow it, until the forage is spent.
pub fn Prospect.lifetime(self) -> DayTenths { @sowing_year + (@forage.years - 1) * @settled_year }

// Claims use this in place of `lifetime`, so that one slip can't change both.
pub spec fn whole_life(bet: Prospect) -> Int {
  bet.sowing_year + (bet.forage.years - 1) * bet.settled_year
}

// This is only for showing. Prospects are compared unrounded.
pub fn Prospect.days_a_year(self) -> DayTenths {
  // It's the nearest tenth of a day, and a half rounds up.
  claim (2 * result - 1) * @forage.years <= 2 * whole_life(self) < (2 * result + 1) * @forage.years

  (2 * @lifetime() + @forage.years).floor_div(2 * @forage.years)
}

// A key that sorts the most days in the stretch first. Ties are common, since none can save more
// than all her hay. The name comes last, so that no tie depends on the order of the results. The
// best bet goes by days a year, and uses this only if those tie.
pub fn Prospect.stretch_order(self) -> (Int, Int, Int, Int, Text) {
  (-@in_stretch, -@settled_year, -@sowing_year, -@lifetime(), @forage.name)
}
