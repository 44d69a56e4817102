// Which field to reseed, and with what.
import ./calendar { Stretch }
import ./forage { Forage }
import ./prospect { Prospect, whole_life }
import ./trial { Site }

pub fn every_pairing(sites: [Site], forages: [Forage], stretch: Stretch) -> List<Prospect> {
  claim every site in sites {
    every forage in forages { result.has(Prospect(site, forage, stretch)) }
  }

  claim every found in result {
    any site in sites {
      any forage in forages { found == Prospect(site, forage, stretch) }
    }
  }

  sites.flat_map(site => forages.map(forage => Prospect(site, forage, stretch)))
}

// What the next sowing is chosen from.
pub fn unplanned_pairings(sites: [Site], forages: [Forage], stretch: Stretch) -> List<Prospect> {
  claim every site in sites {
    every forage in forages {
      site.planned is not none or result.has(Prospect(site, forage, stretch))
    }
  }

  claim every found in result {
    any site in sites {
      site.planned is none and any forage in forages { found == Prospect(site, forage, stretch) }
    }
  }

  every_pairing(sites.filter(it => it.planned is none), forages, stretch)
}

fn is_sound(bet: Prospect) -> Bool {
  bet.forage.suits(bet.paddock) and bet.in_stretch > 0 and bet.lifetime() > 0
}

// What she expects of any advice: it isn't for the wrong ground, it helps in the weeks that she
// asked about, and it doesn't fill that gap by opening a larger one. This shares no helper with the
// code, so that one slip can't change both.
spec fn is_worth_sowing(bet: Prospect) -> Bool {
  bet.forage.soils.has(bet.paddock.drainage) and bet.in_stretch > 0 and whole_life(bet) > 0
}

// Of the sound prospects, the one that gains most in the stretch. A tie goes to the better settled
// year, and then to the better sowing year.
pub fn best_in_stretch(prospects: [Prospect]) -> Prospect? {
  claim (result is none) == every bet in prospects { not is_worth_sowing(bet) }
  claim if result is some(best) { prospects.has(best) and is_worth_sowing(best) }
  claim if result is some(best) {
    every other in prospects {
      if is_worth_sowing(other) {
        other.in_stretch < best.in_stretch
          or (other.in_stretch == best.in_stretch and other.settled_year <= best.settled_year)
      }
    }
  }

  // She's never advised to lose days while establishing that another choice would have spared her.
  claim if result is some(best) {
    every other in prospects {
      if is_worth_sowing(other)
          and other.in_stretch >= best.in_stretch
          and other.settled_year >= best.settled_year {
        other.sowing_year <= best.sowing_year
      }
    }
  }

  prospects.filter(it => is_sound(it)).min_by(it => it.stretch_order())
}

spec fn is_contender(bet: Prospect, prospects: [Prospect]) -> Bool {
  is_worth_sowing(bet) and every other in prospects {
    if is_worth_sowing(other) { 4 * bet.in_stretch >= 3 * other.in_stretch }
  }
}

// It's above zero if `bet` saves more days a year than `other`, and zero if they save the same.
spec fn yearly_lead(bet: Prospect, other: Prospect) -> Int {
  whole_life(bet) * other.forage.years - whole_life(other) * bet.forage.years
}

spec fn tie_breaks(bet: Prospect) -> (Int, Int, Int, Int) {
  (bet.in_stretch, bet.settled_year, bet.sowing_year, whole_life(bet))
}

spec fn is_as_good(bet: Prospect, other: Prospect) -> Bool {
  yearly_lead(bet, other) > 0
    or (yearly_lead(bet, other) == 0 and tie_breaks(bet) >= tie_breaks(other))
}

proof fn leads_add_up(a: Prospect, b: Prospect, c: Prospect) {
  claim if is_as_good(a, b) and is_as_good(b, c) { is_as_good(a, c) }

  prove yearly_lead(a, c) * b.forage.years
    == yearly_lead(a, b) * c.forage.years + yearly_lead(b, c) * a.forage.years
}

// Of the sound prospects that gain at least three quarters of the most in the stretch, the one that
// saves most days a year.
pub fn best_bet(prospects: [Prospect]) -> Prospect? {
  claim (result is none) == every bet in prospects { not is_worth_sowing(bet) }
  claim if result is some(best) { prospects.has(best) and is_contender(best, prospects) }
  claim if result is some(best) {
    every other in prospects {
      if is_contender(other, prospects) { is_as_good(best, other) }
    }
  }

  // She never gives up days in her weeks without getting more days a year for them.
  claim if result is some(best) {
    every other in prospects {
      if is_worth_sowing(other) and other.in_stretch > best.in_stretch {
        yearly_lead(best, other) > 0
      }
    }
  }

  var best = try best_in_stretch(prospects)
  most = best.in_stretch
  contenders = prospects.filter(it => is_sound(it) and 4 * it.in_stretch >= 3 * most)
  for at, other in contenders {
    invariant every seen in contenders[..at] { is_as_good(best, seen) }

    if beats(other, best) {
      prove every seen in contenders[..at] { is_as_good(other, seen) } by {
        leads_add_up(other, best, seen)
      }

      best = other
    }
  }

  best
}

fn beats(bet: Prospect, other: Prospect) -> Bool {
  claim if result { is_as_good(bet, other) } else { is_as_good(other, bet) }

  (mine, theirs) = (bet.lifetime() * other.forage.years, other.lifetime() * bet.forage.years)
  if mine == theirs { bet.stretch_order() < other.stretch_order() } else { mine > theirs }
}
