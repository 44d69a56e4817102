// How the page writes its figures.
import ./rules/budget { DayTenths }
import ./rules/curve { Grams }
import ./rules/farm { Tenths }
import ./rules/forage { Forage }

// A count of tenths, with no decimal if it's whole.
pub fn figure(tenths: Int) -> Text {
  require tenths >= 0

  whole = (tenths / 10).with_commas()
  if tenths % 10 == 0 { whole } else { "{whole}.{tenths % 10}" }
}

pub fn days(tenths: DayTenths) -> Text { "{figure(tenths)} {day_noun(tenths)}" }

pub fn change(tenths: DayTenths) -> Text {
  sign = if tenths > 0 { "+" } else if tenths < 0 { "−" } else { "" }
  "{sign}{days(tenths.abs())}"
}

fn day_noun(tenths: DayTenths) -> Text {
  if tenths == 10 { "day" } else { "days" }
}

pub fn hectares(area: Tenths) -> Text { "{figure(area.units)} ha" }

pub fn kg(grams: Grams) -> Text { ((grams + 500) / 1000).with_commas() }

pub fn weight(kilograms: Int) -> Text {
  if kilograms < 2000 {
    "{kilograms.with_commas()} kg"
  } else {
    "{figure((kilograms + 50) / 100)} tonnes"
  }
}

pub fn traits(forage: Forage) -> Text {
  lifespan = if forage.is_annual() { "One season" } else { "{forage.years} years" }
  rest = if forage.rest_weeks is some(weeks) { "{weeks} weeks’ rest" } else { "Grazed once" }
  "{forage.family.label} · {lifespan} · {rest}"
}

expect [-10, 0, 4].map(change) == ["−1 day", "0 days", "+0.4 days"]

expect [0, 5, 10, 123, 12_340].map(days)
  == ["0 days", "0.5 days", "1 day", "12.3 days", "1,234 days"]

expect [1999, 2000, 14_560].map(weight) == ["1,999 kg", "2 tonnes", "14.6 tonnes"]
