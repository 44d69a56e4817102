import ./helpers { level_farm, level_paddock }

const month_lengths = [31, 28, 31, 30, 31, 30, 31, 31, 30, 31, 30, 31]

// A plain model that doesn't round: the kilograms at noon on a day. January 1 is day 0.
fn model_day(months: [F64], day: Int) -> F64 {
  var at = 0, date = day
  while date >= month_lengths[at] {
    date -= month_lengths[at]
    at += 1
  }

  (before, kg, after) = (months[(at + 11) % 12], months[at], months[(at + 1) % 12])
  if not (before < kg < after or before > kg > after) { return kg }
  smaller_step = min((kg - before).abs(), (after - kg).abs())
  change = min((after - before).abs() / 2.0, 2.0 * smaller_step)
  past_middle = (F64(date) + 0.5) / F64(month_lengths[at]) - 0.5
  kg + past_middle * if after > before { change } else { -change }
}

fn model_kg(months: [F64], week: Int) -> F64 {
  List.filled_by(7, i => model_day(months, week * 7 + i)).sum() / 7.0
}

// Floats may be off by this many grams, on the largest farm.
const float_error = 0.001

test "a flock's demand is the model's, to the nearest gram" (flock: Flock) {
  months = flock.monthly_intake.map(kg => F64(kg.units) / 10.0)
  for week, grams in flock.demand() {
    rounded_off = model_kg(months, week) * 1000.0 * F64(flock.ewes) - F64(grams)
    expect rounded_off.abs() < 0.5 + float_error
  }
}

test "a sward is the model's, to the nearest gram a hectare, less at most a gram" (
  paddock: Paddock,
) {
  months = paddock.monthly_growth.map(kg => F64(kg.units) / 10.0)
  hectares = F64(paddock.area.units) / 100.0
  for week, grams in paddock.sward() {
    rounded_off = model_kg(months, week) * 1000.0 * hectares - F64(grams)
    expect -hectares / 2.0 - float_error < rounded_off < 1.0 + hectares / 2.0
  }
}

test "a paddock that's put back takes the first number that's free" {
  var farm = level_farm()
  farm.paddocks[1].name = "BANK 2"
  farm.put_back(Paddock { ..level_paddock("Bank", 1.0, 5.0), id: "removed" }, 1)
  expect farm.paddocks.map(it => it.name) == ["Bank", "Bank 3", "BANK 2"]
}

table Unseen       | text: Str {
  space            | " "
  no_break_space   | "\u{a0}"
  zero_width_space | "\u{200b}"
  soft_hyphen      | "\u{ad}"
  direction_mark   | "\u{200e}"
}

test "only what she can see makes a name different" (padding: [List<Unseen>; 3]) {
  [before, between, after] =
    padding.map(run => run.map(it => it.text).join("")) else panic("three runs")
  farm = Farm { ..level_farm(), paddocks: [level_paddock("Top Bank", 1.0, 5.0)] }
  expect farm.has_other_named("{before}Top {between}Bank{after}", "new")
  expect not farm.has_other_named("{before}Top {between}Banks{after}", "new")
}
