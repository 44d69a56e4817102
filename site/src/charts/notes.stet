// Decides where the year chart's words go, so that they keep clear of each other for any farm.
import ../rules/budget { Budget }
import ../rules/calendar { Stretch, Week, weeks_between, weeks_in_year, whole_year }
import ../rules/curve { Curve, Grams }
import ./scale { Scale }

// A label is about this many weeks wide on a phone, which is where room is tightest.
const label_weeks = 12

// A note that points down at the depth of a gap, from a height that clears both lines.
pub data Callout { gap: Stretch, key week: Week, height: Grams }

// The worst gaps go first. One is left out if it would crowd another, or the lines' names.
pub fn callouts(feed: Budget) -> List<Callout> {
  var placed = List<Callout>()
  for gap in feed.gaps().sorted_by(it => -feed.hay_in(it)) {
    week = deep_week(feed, gap)
    if not is_clear_of(placed, week) { continue }
    placed.push(Callout { gap, week, height: highest_line_under(feed, week) })
    if free_weeks(placed).is_empty() { _ = placed.pop() }
  }

  placed
}

// A gap's floor is often almost level. So of the weeks within a tenth of its worst, this is the one
// nearest its middle.
fn deep_week(feed: Budget, gap: Stretch) -> Week {
  worst = curve.peak(gap.weeks().map(week => feed.shortfall(week)))
  deep = gap.weeks().filter(week => 10 * feed.shortfall(week) >= 9 * worst)
  deep.min_by(week => (weeks_between(gap.first, week) - gap.length / 2).abs())
    else panic("the worst week is among them")
}

// The lines are named where they're farthest apart.
pub fn naming_week(feed: Budget, placed: [Callout]) -> Week {
  middle_best(free_weeks(placed), week => feed.shortfall(week) + feed.surplus(week))
}

// A line's name rests on its amount, or hangs below it. On a narrow chart it's wrapped if it can
// be.
pub data NameSpot { week: Week, amount: Grams, is_below: Bool = false, can_wrap: Bool = true }

// The room that a line's name needs is set by charts.css. It reaches four weeks to each side,
// except on a narrow chart where it can't be wrapped.
const name_reach = 4
const unwrapped_name_reach = 8

pub fn name_height(scale: Scale) -> Grams { scale.top * 18 / 100 }

// The upper line's name clears both lines.
pub fn upper_name(feed: Budget, scale: Scale, week: Week) -> NameSpot {
  highest = curve.greater(feed.supply, feed.demand)
  amount = curve.peak(under_label(highest, week, name_reach))
  if amount + name_height(scale) <= scale.top { return NameSpot { week, amount } }
  NameSpot {
    week,
    amount: curve.peak(under_label(highest, week, unwrapped_name_reach)),
    can_wrap: false,
  }
}

// Nothing else is written under both lines, so the lower one's name goes there, in whichever week
// lets it hang closest. If there's no room, it rests on its line.
pub fn lower_name(line: Curve, other: Curve, scale: Scale, near: Week) -> NameSpot {
  lowest = curve.lesser(line, other)
  whole_year.weeks()
      .filter(week => anchor(week) == :middle and line[week] <= other[week])
      .map(week => {
        amount = under_label(lowest, week, name_reach).min() else panic("it has a week")
        NameSpot { week, amount, is_below: true }
      })
      .filter(it => it.amount >= name_height(scale))
      .min_by(it => (line[it.week] - it.amount, (it.week - near).abs()))
    else NameSpot { week: near, amount: curve.peak(under_label(line, near, name_reach)) }
}

fn under_label(line: Curve, week: Week, reach: Int) -> [Grams] {
  first = match anchor(week) {
    :start => week
    :middle => week - reach
    :end => week - 2 * reach
  }

  line[max(first, 0)..min(first + 2 * reach + 1, weeks_in_year)]
}

// The week and the amount are at the middle of a note that's written between two curves. One that's
// tight has room only on a wide chart.
pub data Aside { week: Week, amount: Grams, is_tight: Bool }

// The room that it needs is set by charts.css. It's at most 13% of the chart high, and reaches four
// weeks to each side. On a wide chart it can be wrapped to reach only two.
pub fn aside(lower: Curve, upper: Curve, scale: Scale, near: Week) -> Aside? {
  for (reach, is_tight) in [(4, false), (2, true)] {
    (week, floor, roof) = tallest_room(lower, upper, near, reach)
    if 100 * (roof - floor) >= 13 * scale.top {
      return Aside { week, amount: (floor + roof) / 2, is_tight }
    }
  }

  none
}

// It strays no more than three weeks, which keeps it clear of the callouts.
fn tallest_room(lower: Curve, upper: Curve, near: Week, reach: Int) -> (Week, Grams, Grams) {
  [0, -1, 1, -2, 2, -3, 3]
      .map(step => label_center(near) + step)
      .filter(week => reach <= week < weeks_in_year - reach)
      .map(week => {
        roof = upper[week - reach..=week + reach].min() else panic("it has a week")
        (Week(week), curve.peak(lower[week - reach..=week + reach]), roof)
      })
      .max_by(((_, floor, roof)) => roof - floor)
    else panic("a label's center is clear of the edges")
}

// The week with the highest score, or the middle one of several that tie.
fn middle_best(weeks: [Week], score: fn(Week) -> Int) -> Week {
  best = weeks.map(week => score(week)).max() else panic("there are no weeks to choose from")
  tied = weeks.filter(week => score(week) == best)
  tied[tied.size / 2]
}

// Which part of a label is at its week. Near an edge that's one end, so that it isn't cut off.
pub type Anchor = start | middle | end

pub fn anchor(column: Week) -> Anchor {
  if column < label_weeks / 2 { return :start }
  if column >= weeks_in_year - label_weeks / 2 { :end } else { :middle }
}

fn label_center(week: Week) -> Int {
  match anchor(week) {
    :start => week + label_weeks / 2
    :middle => week
    :end => week - label_weeks / 2
  }
}

fn free_weeks(placed: [Callout]) -> List<Week> {
  whole_year.weeks().filter(week => is_clear_of(placed, week))
}

fn is_clear_of(placed: [Callout], week: Week) -> Bool {
  placed.all(other => (label_center(other.week) - label_center(week)).abs() >= label_weeks)
}

fn highest_line_under(feed: Budget, week: Week) -> Grams {
  under = whole_year.weeks().filter(other => (other - label_center(week)).abs() <= label_weeks / 2)
  curve.peak(under.map(other => max(feed.supply[other], feed.demand[other])))
}
