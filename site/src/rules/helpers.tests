// Farms and forages that are the same all year, so that their sums can be done by hand.
import ./calendar { Stretch }
import ./catalog { Entry }
import ./curve { by_week }
import ./farm { Ewes, Farm, Flock, GrowthRate, Hectares, Paddock }
import ./forage { Forage }
import ./plan { Plan, Sowing, Year }
import ./presets { example_farm }

pub fn level_paddock(name: Str, area: Hectares, growth: GrowthRate) -> Paddock {
  Paddock { id: name, name, area, drainage: :free, monthly_growth: [growth; 12] }
}

// The flock eats 140 kg a day, and the paddocks grow 40 and 60. So each week needs two days of hay,
// and every 20 kg a day is worth one day in a week.
pub fn level_farm() -> Farm {
  Farm {
    flock: Flock { ewes: 100, monthly_intake: [1.4; 12] },
    paddocks: [
      level_paddock("Bank", 2.0, 20.0),
      Paddock { ..level_paddock("Bog", 1.5, 40.0), drainage: :wet },
    ],
  }
}

// The flock eats twice what its one paddock grows, so each week needs 3.5 days of hay.
pub fn half_fed_farm() -> Farm {
  Farm {
    flock: Flock { ewes: 100, monthly_intake: [2.0; 12] },
    paddocks: [Paddock { ..level_paddock("Ley", 10.0, 10.0), drainage: :moderate }],
  }
}

pub fn stocked_with(ewes: Ewes) -> Farm {
  Farm { ..level_farm(), flock: Flock { ..level_farm().flock, ewes } }
}

// It's sown on April 9, can be grazed ten weeks later, and gives half as much in its first year.
pub fn level_forage(name: Str, kg_a_hectare: u8) -> Forage {
  Forage {
    entry: :cocksfoot,  // Any would do, since it's never pinned or planned.
    name,
    family: :grass,
    soils: [:free],
    years: 3,
    rest_weeks: 3,
    establishing: Stretch { first: 14, length: 10 },
    first_year_percent: 50,
    full_growth: by_week(_ => Int(kg_a_hectare) * 1000),
    note: "",
  }
}

pub fn plan_of(sowings: [(Text, Entry, Year)]) -> Plan {
  Plan { sowings: Map.of(sowings, ((id, entry, year)) => (id, Sowing { entry, year })) }
}

// A plan for the example farm, with a sowing or none for each of its paddocks in turn.
pub fn example_plan(sowings: [Sowing?; 6]) -> Plan {
  var plan = Plan()
  for i, paddock in example_farm().paddocks {
    if sowings[i] is some(sowing) { plan.sowings[paddock.id] = sowing }
  }

  plan
}
