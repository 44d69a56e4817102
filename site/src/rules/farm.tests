import ./helpers { level_farm, level_paddock }

// The middle of each month, from last December's to next January's. January 1 is day 0.
const middles = [-16, 15, 45, 74, 105, 135, 166, 196, 227, 258, 288, 319, 349, 380]

// A plain model that doesn't round: the kilograms on a week's middle day, read off a straight line
// between two months' middles.
fn model_kg(months: [F64], week: Int) -> F64 {
  day = week * 7 + 3
  at = middles.find_last_where(middle => middle <= day) else panic("the day is too early")
  (from, to) = (months[(at + 11) % 12], months[at % 12])
  from + (to - from) * F64(day - middles[at]) / F64(middles[at + 1] - middles[at])
}

// Floats may be off by this many grams, on the largest farm.
const float_error = 0.001

test "a flock's demand is the model's, less at most a gram for each ewe" (flock: Flock) {
  months = flock.monthly_intake.map(kg => F64(kg.units) / 10.0)
  for week, grams in flock.demand() {
    rounded_off = model_kg(months, week) * 1000.0 * F64(flock.ewes) - F64(grams)
    expect -float_error < rounded_off < F64(flock.ewes)
  }
}

test "a sward is the model's, less at most a gram and one for each hectare" (paddock: Paddock) {
  months = paddock.monthly_growth.map(kg => F64(kg.units) / 10.0)
  hectares = F64(paddock.area.units) / 10.0
  for week, grams in paddock.sward() {
    rounded_off = model_kg(months, week) * 1000.0 * hectares - F64(grams)
    expect -float_error < rounded_off < 1.0 + hectares
  }
}

test "a paddock that's put back takes the first number that's free" {
  var farm = level_farm()
  farm.paddocks[1].name = "BANK 2"
  farm.put_back(Paddock { ..level_paddock("Bank", 1.0, 5.0), id: "removed" }, 1)
  expect farm.paddocks.map(it => it.name) == ["Bank", "Bank 3", "BANK 2"]
}

table Unseen       | text: Str {
  space            | " "
  no_break_space   | "\u{a0}"
  zero_width_space | "\u{200b}"
  soft_hyphen      | "\u{ad}"
  direction_mark   | "\u{200e}"
}

test "only what she can see makes a name different" (padding: [List<Unseen>; 3]) {
  [before, between, after] =
    padding.map(run => run.map(it => it.text).join("")) else panic("three runs")
  farm = Farm { ..level_farm(), paddocks: [level_paddock("Top Bank", 1.0, 5.0)] }
  expect farm.has_other_named("{before}Top {between}Bank{after}", "new")
  expect not farm.has_other_named("{before}Top {between}Banks{after}", "new")
}
