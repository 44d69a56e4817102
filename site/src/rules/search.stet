// Finding the forages that grow in a stretch of weeks, and narrowing them by facets.
import ./calendar { Stretch }
import ./curve { Curve }
import ./farm { Drainage }
import ./forage { Forage, Lifespan, Rest }
import ./prospect { Prospect }

// On any farm, a forage grows in a stretch if a hectare of it averages this many kilograms a day.
pub const useful_growth = 10

// A facet that's none lets anything through.
pub data Facets { drainage: Drainage? = none, lifespan: Lifespan? = none, rest: Rest? = none }

pub type Choice = drainage(Drainage?) | lifespan(Lifespan?) | rest(Rest?)

// A choice takes the place of the last one in its own facet, and leaves the others.
pub fn Facets.choosing(self, choice: Choice) -> Facets {
  match choice {
    :drainage(drainage) => Facets { ..self, drainage }
    :lifespan(lifespan) => Facets { ..self, lifespan }
    :rest(rest) => Facets { ..self, rest }
  }
}

fn Facets.allow(self, forage: Forage) -> Bool {
  if @drainage is some(drainage) and not forage.soils.has(drainage) { return false }
  if @lifespan is some(lifespan) and forage.lifespan() != lifespan { return false }
  if @rest is some(rest) and forage.rest() != rest { return false }
  true
}

// `swards` has what a hectare of each of her paddocks grows. In winter, little reaches the useful
// growth, so it's enough to outgrow one of them.
fn grows_in(forage: Forage, stretch: Stretch, swards: [Curve]) -> Bool {
  (growth, weeks) = (forage.settled_year(), stretch.weeks())
  grown = weeks.sum(week => growth[week])
  grown >= useful_growth * 1000 * stretch.length
    or swards.any(sward => grown > weeks.sum(week => sward[week]))
}

// What each choice's label promises. This shares no helper with the code, so that a count and its
// results can't agree by being wrong together.
spec fn is_as_chosen(forage: Forage, facets: Facets) -> Bool {
  suits_ground = match facets.drainage {
    none => true
    some(drainage) => forage.soils.has(drainage)
  }

  lasts = match facets.lifespan {
    none => true
    some(:annual) => forage.years == 1
    some(:short) => 2 <= forage.years <= 4
    some(:long) => forage.years >= 5
  }

  rests = match facets.rest {
    none => true
    some(:short) => forage.rest_weeks is some(weeks) and weeks <= 3
    some(:medium) => forage.rest_weeks is some(weeks) and 4 <= weeks <= 5
    some(:long) => forage.rest_weeks is some(weeks) and weeks >= 6
    some(:grazed_once) => forage.rest_weeks is none
  }

  suits_ground and lasts and rests
}

spec fn averages_ten_kg(growth: Curve, stretch: Stretch) -> Bool {
  stretch.weeks().sum(week => growth[week]) >= 10_000 * stretch.length
}

spec fn outgrows_a_paddock(growth: Curve, stretch: Stretch, swards: [Curve]) -> Bool {
  any sward in swards {
    stretch.weeks().sum(week => growth[week]) > stretch.weeks().sum(week => sward[week])
  }
}

fn matches(forage: Forage, swards: [Curve], stretch: Stretch, facets: Facets) -> Bool {
  claim result
    == (is_as_chosen(forage, facets)
      and (averages_ten_kg(forage.settled_year(), stretch)
        or outgrows_a_paddock(forage.settled_year(), stretch, swards)))

  facets.allow(forage) and grows_in(forage, stretch, swards)
}

spec fn gains(prospect: Prospect) -> (Int, Int, Int) {
  (prospect.in_stretch, prospect.settled_year, prospect.sowing_year)
}

// Those that gain most in the stretch come first. A tie goes to the better settled year, and then
// to the better sowing year.
pub fn results(
  all: [Prospect],
  swards: [Curve],
  stretch: Stretch,
  facets: Facets,
) -> List<Prospect> {
  claim is_permutation(result, all.filter(it => matches(it.forage, swards, stretch, facets)))
  claim every i in 1..result.size { gains(result[i - 1]) >= gains(result[i]) }

  all
    .filter(it => matches(it.forage, swards, stretch, facets))
    .sorted_by(it => (-it.in_stretch, -it.settled_year, -it.sowing_year))
}

// The number that's shown beside a choice.
pub fn count_for(
  all: [Prospect],
  swards: [Curve],
  stretch: Stretch,
  facets: Facets,
  choice: Choice,
) -> Int {
  claim result == results(all, swards, stretch, facets.choosing(choice)).size

  chosen = facets.choosing(choice)
  all.count(it => matches(it.forage, swards, stretch, chosen))
}
