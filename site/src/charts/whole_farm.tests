import ../rules/farm { Ewes }
import ../rules/helpers { level_forage, stocked_with }
import ../rules/trial { sites }

// The farm grows 100 kg a day now. Reseeded, it grows 60 and twice the forage's kilograms.
fn trial_top_kg(ewes: Ewes, kg_a_hectare: u8) -> Int {
  (bank, ley) = (sites(stocked_with(ewes))[0], level_forage("Ley", kg_a_hectare))
  trial_scale(bank.sowing_year(ley), bank.settled_year(ley)).top / 1000
}

// The highest line is the flock's needs, then the growth now, and then a settled year's.
test trial_top_kg {
  1000, 30 => 1500
  10, 1    => 150
  10, 100  => 300
}
