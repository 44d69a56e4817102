// Amounts of feed through the year. People think in months, and the sums are done in weeks.
import ./calendar { Month, Week, days_in_year, weeks_in_year }

// Grams of dry matter a day. Whole grams keep every sum exact.
pub type Grams = Int where it >= 0

// An amount for each week.
pub type Curve = List<Grams> where it.size == weeks_in_year

pub fn by_week(amount: pure fn(Week) -> Grams) -> Curve {
  claim every week in 0..weeks_in_year { result[week] == amount(week) }

  List.filled_by(weeks_in_year, week => amount(week))
}

// Puts each month's figure at the middle of that month, and joins them with straight lines.
pub fn from_months(months: [Grams]) -> Curve {
  require months.size == 12

  days = Month.all.flat_map(month => days_of(month, months))
  by_week(week => days[week * 7 + 3])
}

fn days_of(month: Month, months: [Grams]) -> List<Int> {
  require months.size == 12

  // The month comes to what she entered.
  claim result.size == month.days and result.sum() == months[Int(month)] * month.days

  // No day is outside the range of its month's figure and its neighbors'.
  spec near = [months[(Int(month) + 11) % 12], months[Int(month)], months[(Int(month) + 1) % 12]]
  claim every day in result { any it in near { it <= day } and any it in near { day <= it } }

  List.filled_by(month.days, day => on_day(months, month.first_day + day))
}

fn on_day(months: [Grams], day: Int) -> Grams {
  next = Month.all.count(month => middle_day(Int(month)) <= day)
  (from, to) = (middle_day(next - 1), middle_day(next))
  (earlier, later) = (months[(next + 11) % 12], months[next % 12])
  (earlier * (to - day) + later * (day - from)) / (to - from)
}

// Month -1 is last December, and month 12 is next January.
fn middle_day(index: Int) -> Int {
  month = Month.all[index.floor_mod(12)]
  index.floor_div(12) * days_in_year + month.first_day + month.days / 2
}

pub fn peak(curve: [Grams]) -> Grams {
  claim every amount in curve { amount <= result }

  curve.max() else 0
}

pub fn lesser(a: Curve, b: Curve) -> Curve { by_week(week => min(a[week], b[week])) }

pub fn greater(a: Curve, b: Curve) -> Curve { by_week(week => max(a[week], b[week])) }

// How far the first curve is above the second, or zero where it isn't.
pub fn excess(a: Curve, b: Curve) -> Curve { by_week(week => max(a[week] - b[week], 0)) }
