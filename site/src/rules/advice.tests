import ./calendar { whole_year }
import ./curve { by_week }
import ./forage { Years }
import ./helpers { level_farm, level_forage, plan_of }
import ./trial { sites }

const august = Stretch.spanning(30, 34)

fn advice_on(forages: [Forage]) -> Text? {
  best = try best_bet(every_pairing(sites(level_farm()), forages, august))
  "{best.forage.name} in {best.paddock.name}"
}

test "a lifetime is one sowing year, and then settled ones" {
  expect Prospect(sites(level_farm())[0], level_forage("Ley", 30), whole_year).lifetime()
    == -410 + 2 * 520
}

test "the poorer sward is the one to replace, if its ground suits" {
  anywhere = Forage { ..level_forage("Ley", 60), soils: [:free, :wet] }
  expect advice_on([level_forage("Thin", 30), anywhere]) == "Ley in Bank"
  expect advice_on([Forage { ..anywhere, soils: [:wet] }]) == "Ley in Bog"
}

test "a paddock that's planned is paired with nothing" {
  planned = sites(level_farm(), plan: plan_of([("Bank", :kale, 5)]))
  expect unplanned_pairings(planned, [level_forage("Ley", 60)], august).map(it => it.paddock.name)
    == ["Bog"]
}

test "nothing is advised if it never repays its sowing year" {
  expect advice_on([level_forage("Barely better", 22)]) is none
  expect advice_on([]) is none
}

// Bank grows 20 kg a hectare now, and 40 would fill the gap.
fn with_august(name: Str, august_kg: u8, other_kg: u8) -> Forage {
  Forage {
    ..level_forage(name, 0),
    full_growth: by_week(week => Int(if august.has(week) { august_kg } else { other_kg }) * 1000),
  }
}

test "nothing is advised if it gains nothing in her weeks, however good its year" {
  expect advice_on([with_august("Worse", 10, 60), with_august("Same", 20, 60)]) is none
  expect advice_on([with_august("Better", 21, 60)]) == "Better in Bank"
}

test "a tie in her weeks goes to the better settled year, in either order" {
  (fair, good) = (with_august("Fair", 90, 30), with_august("Good", 40, 35))
  expect advice_on([fair, good]) == "Good in Bank" and advice_on([good, fair]) == "Good in Bank"
}

// In August, 40 kg gains 10 days, 35 gains 7.5 and 34 gains 7.
test "a better year makes up for less in her weeks, down to three quarters of the most" {
  most = with_august("August", 40, 30)
  expect advice_on([with_august("Year", 35, 60), most]) == "Year in Bank"
  expect advice_on([with_august("Year", 34, 60), most]) == "August in Bank"
}

fn in_bank(
  name: Str,
  in_stretch: Int,
  sowing_year: Int,
  settled_year: Int,
  years: Years,
) -> Prospect {
  forage = Forage { ..level_forage(name, 0), years }
  Prospect {
    paddock: level_farm().paddocks[0],
    forage,
    new_growth: by_week(_ => 0),
    in_stretch,
    sowing_year,
    settled_year,
  }
}

test "a pairing that isn't worth sowing doesn't set the bar" {
  prospects = [
    in_bank("Costly", 100, -50, 10, 3), in_bank("Most", 40, 10, 10, 3),
    in_bank("Year", 30, 20, 20, 3),
  ]
  expect best_bet(prospects)?.forage.name == "Year"
  expect best_in_stretch(prospects)?.forage.name == "Most"
}

test "days a year are compared unrounded" {
  prospects = [in_bank("Most", 40, 20, 20, 12), in_bank("Year", 39, 21, 20, 3)]
  expect prospects.map(it => it.days_a_year()) == [20, 20]
  expect best_bet(prospects)?.forage.name == "Year"
}

test "a tie in days a year goes to more in her weeks" {
  prospects = [in_bank("Settled", 39, 0, 30, 3), in_bank("Weeks", 40, 20, 20, 2)]
  expect best_bet(prospects)?.forage.name == "Weeks"
}

test "of two forages whose years are alike, the one that lasts longer is advised" {
  (brief, lasting) = (level_forage("Brief", 60), Forage { ..level_forage("Lasting", 60), years: 8 })
  expect advice_on([brief, lasting]) == "Lasting in Bank"
}

// With so few values, most pairings tie on something.
type Few = Int where 1 <= it <= 2

// The results' order follows the paddock that she's looking at, and that mustn't change the advice.
test "the best bet doesn't depend on the order of the forages" (figures: List<[Few; 4]>) {
  var prospects = List<Prospect>()
  for i, [in_stretch, sowing_year, settled_year, years] in figures {
    prospects.push(in_bank("Ley {i}", in_stretch, sowing_year, settled_year, years))
  }

  expect best_bet(prospects)?.forage.name == best_bet(prospects.reversed())?.forage.name
}
