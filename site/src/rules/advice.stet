// Which field to reseed, and with what.
import ./budget { DayTenths }
import ./calendar { Stretch, whole_year }
import ./farm { Paddock }
import ./forage { Forage }
import ./trial { Outcome, Site }

// The net days that one forage would gain in one paddock.
pub data Prospect {
  paddock: Paddock,
  forage: Forage,
  in_stretch: DayTenths,  // This is for a settled year.
  sowing_year: DayTenths,
  settled_year: DayTenths,
}

spec fn hay_saved(year: Outcome, stretch: Stretch) -> Int {
  year.before.hay_in(stretch) - year.after.hay_in(stretch)
}

pub fn prospect(site: Site, forage: Forage, stretch: Stretch) -> Prospect {
  claim result.paddock == site.paddock and result.forage == forage
  claim result.in_stretch == hay_saved(site.settled_year(forage), stretch)
  claim result.sowing_year == hay_saved(site.sowing_year(forage), whole_year)
  claim result.settled_year == hay_saved(site.settled_year(forage), whole_year)

  settled = site.settled_year(forage)
  Prospect {
    paddock: site.paddock,
    forage,
    in_stretch: settled.ledger(stretch: stretch).net(),
    sowing_year: site.sowing_year(forage).ledger().net(),
    settled_year: settled.ledger().net(),
  }
}

// The sowing year and all the settled years that follow it, until the forage is spent.
pub fn Prospect.lifetime(self) -> DayTenths { @sowing_year + (@forage.years - 1) * @settled_year }

pub fn every_pairing(sites: [Site], forages: [Forage], stretch: Stretch) -> List<Prospect> {
  claim every site in sites {
    every forage in forages { result.has(prospect(site, forage, stretch)) }
  }

  claim every found in result {
    any site in sites {
      any forage in forages { found == prospect(site, forage, stretch) }
    }
  }

  sites.flat_map(site => forages.map(forage => prospect(site, forage, stretch)))
}

fn Prospect.is_sound(self) -> Bool {
  @forage.suits(@paddock) and @in_stretch > 0 and @lifetime() > 0
}

// What she expects of any advice: it isn't for the wrong ground, it helps in the weeks that she
// asked about, and it doesn't fill that gap by opening a larger one. This shares no helper with the
// code, so that one slip can't change both.
spec fn is_worth_sowing(bet: Prospect) -> Bool {
  bet.forage.soils.has(bet.paddock.drainage)
    and bet.in_stretch > 0
    and bet.sowing_year + (bet.forage.years - 1) * bet.settled_year > 0
}

// The better prospect has the lower rank. Ties are common, since none can save more than all her
// hay. The name comes last, so that no tie depends on the order of the results.
pub fn Prospect.rank(self) -> (Int, Int, Int, Int, Text) {
  (-@in_stretch, -@settled_year, -@sowing_year, -@lifetime(), @forage.name)
}

// Of the sound prospects, the one that gains most in the stretch. A tie goes to the better settled
// year, and then to the better sowing year.
pub fn best_bet(prospects: [Prospect]) -> Prospect? {
  claim (result is none) == every bet in prospects { not is_worth_sowing(bet) }
  claim if result is some(best) { prospects.has(best) and is_worth_sowing(best) }
  claim if result is some(best) {
    every other in prospects {
      if is_worth_sowing(other) {
        other.in_stretch < best.in_stretch
          or (other.in_stretch == best.in_stretch and other.settled_year <= best.settled_year)
      }
    }
  }

  // She's never advised to lose days while establishing that another choice would have spared her.
  claim if result is some(best) {
    every other in prospects {
      if is_worth_sowing(other)
          and other.in_stretch >= best.in_stretch
          and other.settled_year >= best.settled_year {
        other.sowing_year <= best.sowing_year
      }
    }
  }

  prospects.filter(it => it.is_sound()).min_by(it => it.rank())
}
