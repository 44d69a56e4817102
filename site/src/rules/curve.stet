// Amounts of feed through the year. People think in months, and the sums are done in weeks.
import ./calendar { Month, Week, weeks_in_year }

// Grams of dry matter a day. Whole grams keep every sum exact.
pub type Grams = Int where it >= 0

// An amount for each week.
pub type Curve = List<Grams> where it.size == weeks_in_year

pub fn by_week(amount: pure fn(Week) -> Grams) -> Curve {
  claim every week in 0..weeks_in_year { result[week] == amount(week) }

  List.filled_by(weeks_in_year, week => amount(week))
}

// A day's amount is counted in these parts, which any month's half days divide. So only a week is
// rounded.
const parts_in_gram = 2 * 28 * 30 * 31

// Each month's figure is its average. A week is the average of its seven days, to the nearest gram.
pub fn from_months(months: [Grams]) -> Curve {
  require months.size == 12

  days = Month.all.flat_map(month => days_of(month, months))
  divisor = 7 * parts_in_gram
  by_week(week => (days[week * 7..week * 7 + 7].sum() + divisor / 2) / divisor)
}

// The amount at each noon, in parts of a gram.
fn days_of(month: Month, months: [Grams]) -> List<Int> {
  require months.size == 12

  // The month comes to what she entered.
  claim result.size == month.days
  claim result.sum() == months[Int(month)] * parts_in_gram * month.days

  // No day is outside the range of its month's figure and its neighbors'.
  spec near = [months[(Int(month) + 11) % 12], months[Int(month)], months[(Int(month) + 1) % 12]]
  claim every day in result {
    any it in near { it * parts_in_gram <= day } and any it in near { day <= it * parts_in_gram }
  }

  at = Int(month)
  change = change_through(months[(at + 11) % 12], months[at], months[(at + 1) % 12])
  each_half_day = change * (parts_in_gram / (2 * month.days))
  List.filled_by(
    month.days,
    day => months[at] * parts_in_gram + each_half_day * (2 * day + 1 - month.days),
  )
}

// How much a month changes from its start to its end.
fn change_through(before: Grams, figure: Grams, after: Grams) -> Int {
  if not (before < figure < after or before > figure > after) { return 0 }
  limit = 2 * min((figure - before).abs(), (after - figure).abs())
  ((after - before) / 2).clamp(-limit, limit)
}

pub fn peak(curve: [Grams]) -> Grams {
  claim every amount in curve { amount <= result }

  curve.max() else 0
}

pub fn lesser(a: Curve, b: Curve) -> Curve { by_week(week => min(a[week], b[week])) }

pub fn greater(a: Curve, b: Curve) -> Curve { by_week(week => max(a[week], b[week])) }

// How far the first curve is above the second, or zero where it isn't.
pub fn excess(a: Curve, b: Curve) -> Curve { by_week(week => max(a[week] - b[week], 0)) }
