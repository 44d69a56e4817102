// Illustrative figures for a farmer to start from.
import ./calendar { Month }
import ./farm { Drainage, Farm, Flock, GrowthRate, Hectares, Intake, Paddock }

pub table Sward | label: Str {
  old_pasture   | "Old pasture"
  dry_bank      | "Dry bank"
  young_ley     | "Young ley"
  wet_meadow    | "Wet meadow"
}

pub table typical_growth(sward: Sward) -> [GrowthRate; 12] {
  :old_pasture => [4, 6, 16, 36, 48, 38, 22, 16, 26, 20, 10, 5]
  :dry_bank    => [3, 5, 15, 32, 38, 24, 8, 5, 16, 16, 8, 4]
  :young_ley   => [5, 7, 20, 48, 64, 50, 28, 20, 32, 24, 12, 6]
  :wet_meadow  => [2, 3, 9, 26, 42, 42, 32, 26, 24, 15, 6, 2]
}

// It begins with the month of lambing, and falls as the lambs are sold.
const intake_from_lambing: [Intake; 12] = [
  2.8, 3.4, 3.7, 3.7, 3.6, 3.0, 2.0, 1.4, 1.2, 1.3, 1.5, 1.9,
]

pub fn typical_intake(lambing: Month) -> [Intake; 12] {
  var intake = intake_from_lambing
  for since, kg in intake_from_lambing { intake[(Int(lambing) + since) % 12] = kg }
  intake
}

expect typical_intake(:april)[2..5] == [1.9, 2.8, 3.4]

pub fn example_farm() -> Farm {
  Farm {
    flock: Flock { ewes: 220, monthly_intake: typical_intake(:april) },
    paddocks: [
      paddock("Top Bank", 4.5, :free, :dry_bank),
      paddock("Church Field", 5.5, :moderate, :old_pasture),
      paddock("Long Acre", 6.0, :moderate, :young_ley),
      paddock("Home Close", 3.0, :free, :young_ley),
      paddock("Quarry Piece", 3.5, :free, :old_pasture),
      paddock("Water Meadow", 4.5, :wet, :wet_meadow),
    ],
  }
}

fn paddock(name: Str, area: Hectares, drainage: Drainage, sward: Sward) -> Paddock {
  Paddock { id: name, name, area, drainage, monthly_growth: typical_growth(sward) }
}

pub fn is_as_it_came(candidate: Paddock) -> Bool { example_farm().paddocks.has(candidate) }

// Gives the paddocks that it removed.
pub fn remove_example_paddocks(edit farm: Farm) -> List<Paddock> {
  // Just the example's own paddocks go. She keeps her flock, and the rest stay in order.
  claim farm.flock == old farm.flock
  claim farm.paddocks == (old farm.paddocks).filter(it => not example_farm().paddocks.has(it))
  claim result == (old farm.paddocks).filter(it => example_farm().paddocks.has(it))

  removed = farm.paddocks.filter(is_as_it_came)
  farm.paddocks.retain(it => not is_as_it_came(it))
  removed
}
