// The farming year: 52 weeks that go round in a circle, so that a winter is all in one piece.

pub const weeks_in_year = 52
pub const days_in_year = 365

pub type Week = Int where 0 <= it < weeks_in_year
pub type WeekCount = Int where 1 <= it <= weeks_in_year

// Days are counted from 0, which is January 1.
pub table Month | label: Str  | short: Str | first_day: Int | days: Int {
  january       | "January"   | "Jan"      | 0              | 31
  february      | "February"  | "Feb"      | 31             | 28
  march         | "March"     | "Mar"      | 59             | 31
  april         | "April"     | "Apr"      | 90             | 30
  may           | "May"       | "May"      | 120            | 31
  june          | "June"      | "Jun"      | 151            | 30
  july          | "July"      | "Jul"      | 181            | 31
  august        | "August"    | "Aug"      | 212            | 31
  september     | "September" | "Sep"      | 243            | 30
  october       | "October"   | "Oct"      | 273            | 31
  november      | "November"  | "Nov"      | 304            | 30
  december      | "December"  | "Dec"      | 334            | 31
}

// The week that the 15th falls in.
pub fn Month.middle_week(self) -> Week { (@first_day + 14) / 7 }

pub fn week_after(week: Week, count: Int) -> Week { (week + count).floor_mod(weeks_in_year) }

// How many weeks forward it is from one week to another.
pub fn weeks_between(from: Week, to: Week) -> Week {
  if from <= to { to - from } else { to - from + weeks_in_year }
}

fn date_label(day: Int) -> Text {
  month = Month.all.last_where(it => it.first_day <= day) else panic("the day is before January")
  "{month.short} {day - month.first_day + 1}"
}

pub fn start_date(week: Week) -> Text { date_label(week * 7) }

// The last week is labeled to the year's end, although the sums give it seven days like any other.
pub fn end_date(week: Week) -> Text {
  date_label(if week == weeks_in_year - 1 { days_in_year - 1 } else { week * 7 + 6 })
}

// A run of weeks, which may go on over New Year.
pub data Stretch { first: Week, length: WeekCount }

pub const whole_year = Stretch { first: 0, length: weeks_in_year }

// Goes forward from `first` to `last`, and includes both.
pub fn Stretch.spanning(first: Week, last: Week) -> Stretch {
  claim result.first == first and result.last() == last
  claim every week: Week {
    result.has(week)
      == if first <= last { first <= week <= last } else { week >= first or week <= last }
  }

  Stretch { first, length: weeks_between(first, last) + 1 }
}

pub fn Stretch.last(self) -> Week { week_after(@first, @length - 1) }

pub fn Stretch.middle(self) -> Week { week_after(@first, @length / 2) }

pub fn Stretch.has(self, week: Week) -> Bool { weeks_between(@first, week) < @length }

pub fn Stretch.is_whole_year(self) -> Bool { @length == weeks_in_year }

pub fn Stretch.weeks(self) -> List<Week> {
  // A sum over these misses none of the stretch's weeks, and counts none twice.
  claim result.size == @length
  claim every week: Week { result.has(week) == @has(week) }
  claim every i in 0..result.size { weeks_between(@first, result[i]) == i }

  List.filled_by(@length, i => week_after(@first, i))
}

pub fn Stretch.label(self) -> Text { "{start_date(@first)} to {end_date(@last())}" }

// Each unbroken run of the weeks that are in, in the order that they begin.
pub fn runs(is_in: fn(Week) -> Bool) -> List<Stretch> {
  if whole_year.weeks().all(week => is_in(week)) { return [whole_year] }

  var found = List<Stretch>()
  for first in 0..weeks_in_year {
    if not is_in(first) or is_in(week_after(first, -1)) { continue }
    var last: Week = first
    while is_in(week_after(last, 1)) { last = week_after(last, 1) }
    found.push(Stretch.spanning(first, last))
  }

  found
}
