// How the page writes its figures.
import ./rules/budget { DayTenths }
import ./rules/curve { Grams }
import ./rules/farm { Hundredths }
import ./rules/forage { Forage }

// A count of tenths, with no decimal if it's whole.
pub fn figure(tenths: Int) -> Text {
  require tenths >= 0

  whole = (tenths / 10).with_commas()
  if tenths % 10 == 0 { whole } else { "{whole}.{tenths % 10}" }
}

pub fn days(tenths: DayTenths) -> Text { "{figure(tenths)} {day_noun(tenths)}" }

pub fn change(tenths: DayTenths) -> Text {
  sign = if tenths > 0 { "+" } else if tenths < 0 { "−" } else { "" }
  "{sign}{days(tenths.abs())}"
}

fn day_noun(tenths: DayTenths) -> Text {
  if tenths == 10 { "day" } else { "days" }
}

pub fn hectares(area: Hundredths) -> Text {
  "{(area.units / 100).with_commas()}{decimals(area)} ha"
}

// An area as she'd type it.
pub fn typed_area(area: Hundredths) -> Text { "{area.units / 100}{decimals(area)}" }

// What follows the whole number, with no zero at its end.
fn decimals(amount: Hundredths) -> Text {
  hundredths = amount.units % 100
  if hundredths == 0 { return "" }
  if hundredths % 10 == 0 { ".{hundredths / 10}" } else { ".{hundredths.zero_pad(2)}" }
}

pub fn kg(grams: Grams) -> Text { ((grams + 500) / 1000).with_commas() }

pub fn weight(kilograms: Int) -> Text {
  if kilograms < 2000 {
    "{kilograms.with_commas()} kg"
  } else {
    "{figure((kilograms + 50) / 100)} tonnes"
  }
}

pub fn traits(forage: Forage) -> Text {
  lifespan = if forage.is_annual() { "One season" } else { "{forage.years} years" }
  rest = if forage.rest_weeks is some(weeks) { "{weeks} weeks’ rest" } else { "Grazed once" }
  "{forage.family.label} · {lifespan} · {rest}"
}

expect [-10, 0, 4].map(change) == ["−1 day", "0 days", "+0.4 days"]

expect [0, 5, 10, 123, 12_340].map(days)
  == ["0 days", "0.5 days", "1 day", "12.3 days", "1,234 days"]

expect [1999, 2000, 14_560].map(weight) == ["1,999 kg", "2 tonnes", "14.6 tonnes"]

expect [10, 205, 220, 225, 700, 999_999].map(it => hectares(Hundredths.units(it)))
  == ["0.1 ha", "2.05 ha", "2.2 ha", "2.25 ha", "7 ha", "9,999.99 ha"]
