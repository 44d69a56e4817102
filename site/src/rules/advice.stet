// Which field to reseed, and with what.
import ./budget { DayTenths }
import ./calendar { Stretch }
import ./farm { Paddock }
import ./forage { Forage }
import ./trial { Site }

// The net days that one forage would gain in one paddock.
pub data Prospect {
  paddock: Paddock,
  forage: Forage,
  in_stretch: DayTenths,  // This is for a settled year.
  sowing_year: DayTenths,
  settled_year: DayTenths,
}

pub fn prospect(site: Site, forage: Forage, stretch: Stretch) -> Prospect {
  settled = site.settled_year(forage)
  Prospect {
    paddock: site.paddock,
    forage,
    in_stretch: settled.ledger(stretch: stretch).net(),
    sowing_year: site.sowing_year(forage).ledger().net(),
    settled_year: settled.ledger().net(),
  }
}

// The sowing year and all the settled years that follow it, until the forage is spent.
pub fn Prospect.lifetime(self) -> DayTenths { @sowing_year + (@forage.years - 1) * @settled_year }

pub fn every_pairing(sites: [Site], forages: [Forage], stretch: Stretch) -> List<Prospect> {
  sites.flat_map(site => forages.map(forage => prospect(site, forage, stretch)))
}

fn Prospect.is_sound(self) -> Bool {
  @forage.suits(@paddock) and @in_stretch > 0 and @lifetime() > 0
}

// Of the sound prospects, the one that gains most in the stretch. A tie goes to the better year.
pub fn best_bet(prospects: [Prospect]) -> Prospect? {
  claim (result is none) == not prospects.any(it => it.is_sound())
  claim if result is some(best) {
    prospects.has(best)
      and every other in prospects { not other.is_sound() or other.in_stretch <= best.in_stretch }
  }

  // She's never told to sow on the wrong ground, or to fill one gap by opening a larger one.
  claim if result is some(best) {
    best.forage.soils.has(best.paddock.drainage)
      and best.sowing_year + (best.forage.years - 1) * best.settled_year > 0
  }

  prospects.filter(it => it.is_sound()).max_by(it => (it.in_stretch, it.settled_year))
}
