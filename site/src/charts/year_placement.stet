// Decides where the year chart's words go, so that they keep clear of each other for any farm.
import ../rules/budget { Budget }
import ../rules/calendar { Stretch, Week, weeks_between, weeks_in_year, whole_year }
import ../rules/curve { Curve, Grams, by_week }
import ./anchor { anchor, label_center, label_weeks }
import ./plot { Plot }
import ./scale { Scale }

// The room that each kind of label takes follows from its rules in charts.css, under "The year
// chart's labels". A height is in percent of the chart, at the lowest that year_chart.css makes it,
// which is 14rem. A reach is in weeks, to each side of a label's middle.

// A line's name is highest when `.wraps` breaks it in two, and widest when it can't.
const line_name_height = 18
const line_name_reach = 4
const unwrapped_name_reach = 8

// `.aside` has two short lines at most. On a wide chart, `.tight` wraps it to half its width.
const aside_height = 13
const aside_reach = 4
const tight_aside_reach = 2

// `.callout` has a line for its days, and one for its dates.
const callout_height = 15

// These two heights are chosen by eye, and follow from no style. A callout is lifted off the lines,
// so that its leader shows, and the spare grass is named only if the lines are well apart.
const callout_lift = 5
const well_apart = 24.0

fn in_grams(percent: Int, scale: Scale) -> Grams { scale.top * percent / 100 }

pub data YearLabels { grass: NameSpot, flock: NameSpot, spare: Aside?, callouts: List<Callout> }

// The callouts choose first, then the lines' names, and then the note on the spare grass.
pub fn place(feed: Budget, plot: Plot) -> YearLabels {
  placed = callouts(feed, plot.scale)
  week = naming_week(feed, placed)
  upper = upper_name(feed, plot.scale, week)
  (grass, flock) = if feed.supply[week] < feed.demand[week] {
    (lower_name(feed.supply, feed.demand, plot.scale, week), upper)
  } else {
    (upper, lower_name(feed.demand, feed.supply, plot.scale, week))
  }

  YearLabels { grass, flock, spare: spare_note(feed, plot, week, flock), callouts: placed }
}

// A note that rests on its amount, above both lines, and points down at the depth of a gap.
pub data Callout { gap: Stretch, key week: Week, amount: Grams, points_to: Grams }

// The worst gaps go first. One is left out if it would crowd another, or the lines' names.
fn callouts(feed: Budget, scale: Scale) -> List<Callout> {
  var placed = List<Callout>()
  for gap in feed.gaps().sorted_by(it => -feed.hay_in(it)) {
    week = deep_week(feed, gap)
    if not is_clear_of(placed, week) { continue }
    placed.push(callout_at(feed, scale, gap, week))
    if free_weeks(placed).is_empty() { _ = placed.pop() }
  }

  placed
}

// It stays within the chart, even if it then can't clear the lines.
fn callout_at(feed: Budget, scale: Scale, gap: Stretch, week: Week) -> Callout {
  lifted = highest_line_under(feed, week) + in_grams(callout_lift, scale)
  Callout {
    gap,
    week,
    amount: min(lifted, in_grams(100 - callout_height, scale)),
    points_to: (feed.supply[week] + feed.demand[week]) / 2,
  }
}

// A gap's floor is often almost level. So of the weeks within a tenth of its worst, this is the one
// nearest its middle.
fn deep_week(feed: Budget, gap: Stretch) -> Week {
  worst = curve.peak(gap.weeks().map(week => feed.shortfall(week)))
  deep = gap.weeks().filter(week => 10 * feed.shortfall(week) >= 9 * worst)
  deep.min_by(week => (weeks_between(gap.first, week) - gap.length / 2).abs())
    else panic("the worst week is among them")
}

// The lines are named where they're farthest apart.
fn naming_week(feed: Budget, placed: [Callout]) -> Week {
  middle_best(free_weeks(placed), week => feed.shortfall(week) + feed.surplus(week))
}

// A line's name rests on its amount, or hangs below it. On a narrow chart it's wrapped if it can
// be.
pub data NameSpot { week: Week, amount: Grams, is_below: Bool = false, can_wrap: Bool = true }

// The upper line's name clears both lines.
fn upper_name(feed: Budget, scale: Scale, week: Week) -> NameSpot {
  highest = curve.greater(feed.supply, feed.demand)
  amount = curve.peak(under_label(highest, week, line_name_reach))
  if amount + in_grams(line_name_height, scale) <= scale.top { return NameSpot { week, amount } }
  NameSpot {
    week,
    amount: curve.peak(under_label(highest, week, unwrapped_name_reach)),
    can_wrap: false,
  }
}

// Nothing else is written under both lines, so the lower one's name goes there, in whichever week
// lets it hang closest. If there's no room, it rests on its line.
fn lower_name(line: Curve, other: Curve, scale: Scale, near: Week) -> NameSpot {
  lowest = curve.lesser(line, other)
  whole_year.weeks()
      .filter(week => anchor(week) == :middle and line[week] <= other[week])
      .map(week => {
        amount = under_label(lowest, week, line_name_reach).min() else panic("it has a week")
        NameSpot { week, amount, is_below: true }
      })
      .filter(it => it.amount >= in_grams(line_name_height, scale))
      .min_by(it => (line[it.week] - it.amount, (it.week - near).abs()))
    else NameSpot { week: near, amount: curve.peak(under_label(line, near, line_name_reach)) }
}

fn under_label(line: Curve, week: Week, reach: Int) -> [Grams] {
  first = match anchor(week) {
    :start => week
    :middle => week - reach
    :end => week - 2 * reach
  }

  line[max(first, 0)..min(first + 2 * reach + 1, weeks_in_year)]
}

// The week and the amount are at the middle of a note that's written between two curves. One that's
// tight has room only on a wide chart.
pub data Aside { week: Week, amount: Grams, is_tight: Bool }

// "Grass to spare" goes between the lines' names.
fn spare_note(feed: Budget, plot: Plot, week: Week, flock: NameSpot) -> Aside? {
  if plot.down(feed.demand[week]) - plot.down(feed.supply[week]) <= well_apart { return none }

  // A small flock's line is named from above, where the spare grass is.
  name_top = if flock.is_below { 0 } else { flock.amount + in_grams(line_name_height, plot.scale) }
  aside(by_week(it => max(feed.demand[it], name_top)), feed.supply, plot.scale, week)
}

fn aside(lower: Curve, upper: Curve, scale: Scale, near: Week) -> Aside? {
  for (reach, is_tight) in [(aside_reach, false), (tight_aside_reach, true)] {
    (week, floor, roof) = tallest_room(lower, upper, near, reach)
    if 100 * (roof - floor) >= aside_height * scale.top {
      return Aside { week, amount: (floor + roof) / 2, is_tight }
    }
  }

  none
}

// It strays no more than three weeks, which keeps it clear of the callouts.
fn tallest_room(lower: Curve, upper: Curve, near: Week, reach: Int) -> (Week, Grams, Grams) {
  [0, -1, 1, -2, 2, -3, 3]
      .map(step => label_center(near) + step)
      .filter(week => reach <= week < weeks_in_year - reach)
      .map(week => {
        roof = upper[week - reach..=week + reach].min() else panic("it has a week")
        (Week(week), curve.peak(lower[week - reach..=week + reach]), roof)
      })
      .max_by(((_, floor, roof)) => roof - floor)
    else panic("a label's center is clear of the edges")
}

// The week with the highest score, or the middle one of several that tie.
fn middle_best(weeks: [Week], score: fn(Week) -> Int) -> Week {
  best = weeks.map(week => score(week)).max() else panic("there are no weeks to choose from")
  tied = weeks.filter(week => score(week) == best)
  tied[tied.size / 2]
}

fn free_weeks(placed: [Callout]) -> List<Week> {
  whole_year.weeks().filter(week => is_clear_of(placed, week))
}

fn is_clear_of(placed: [Callout], week: Week) -> Bool {
  placed.all(other => (label_center(other.week) - label_center(week)).abs() >= label_weeks)
}

fn highest_line_under(feed: Budget, week: Week) -> Grams {
  under = whole_year.weeks().filter(other => (other - label_center(week)).abs() <= label_weeks / 2)
  curve.peak(under.map(other => max(feed.supply[other], feed.demand[other])))
}
