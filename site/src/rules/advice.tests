import ./calendar { whole_year }
import ./helpers { level_farm, level_forage }
import ./trial { sites }

fn advice_on(forages: [Forage]) -> Text? {
  best = try best_bet(every_pairing(sites(level_farm()), forages, Stretch.spanning(30, 34)))
  "{best.forage.name} in {best.paddock.name}"
}

test "a lifetime is one sowing year, and then settled ones" {
  expect prospect(sites(level_farm())[0], level_forage("Ley", 30), whole_year).lifetime()
    == -410 + 2 * 520
}

test "the poorer sward is the one to replace, if its ground suits" {
  anywhere = Forage { ..level_forage("Ley", 60), soils: [:free, :wet] }
  expect advice_on([level_forage("Thin", 30), anywhere]) == "Ley in Bank"
  expect advice_on([Forage { ..anywhere, soils: [:wet] }]) == "Ley in Bog"
}

test "nothing is advised if it never repays its sowing year" {
  expect advice_on([level_forage("Barely better", 22)]) is none
  expect advice_on([]) is none
}
