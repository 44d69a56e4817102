// Turns curves into shapes. A drawing is 52 wide, one for each week, and 100 high. The style sheet
// stretches it to any size, and its labels are placed over it in percent, so they never stretch.
import ../rules/calendar { Month, Stretch, Week, week_after, weeks_between, weeks_in_year }
import ../rules/curve { Curve, Grams }
import ./scale { Scale }

const width = F64(weeks_in_year)

pub data Plot { scale: Scale, first_week: Week = 0 }

// Part of the plot's width, in percent.
pub data Span { left: F64, width: F64 }

// The area between two curves, but only where `upper` is the higher.
pub data Band { lower: Curve, upper: Curve }

data Point { x: F64, y: F64 }

// How far the middle of a week is from the left, in percent.
pub fn Plot.across(self, week: Week) -> F64 {
  percent(weeks_between(@first_week, week)) + percent(1) / 2.0
}

// The same for the middle of a month.
pub fn Plot.across_month(self, month: Month) -> F64 {
  day = (month.first_day + month.days / 2 - @first_week * 7).floor_mod(calendar.days_in_year)
  percent(day) / 7.0
}

// How far an amount is from the top, in percent.
pub fn Plot.down(self, amount: Grams) -> F64 { 100.0 - 100.0 * F64(amount) / F64(@scale.top) }

fn percent(weeks: Int) -> F64 { 100.0 * F64(weeks) / width }

// A stretch that runs off the right edge comes back at the left, as a second span.
pub fn Plot.spans(self, stretch: Stretch) -> List<Span> {
  start = weeks_between(@first_week, stretch.first)
  overrun = max(start + stretch.length - weeks_in_year, 0)
  first = Span { left: percent(start), width: percent(stretch.length - overrun) }
  if overrun == 0 { [first] } else { [first, Span { left: 0.0, width: percent(overrun) }] }
}

pub fn Plot.line(self, curve: Curve) -> Text { path(@points(curve)) }

pub fn Plot.area(self, curve: Curve) -> Text { "{@line(curve)} 52,100 0,100Z" }

pub fn Plot.band(self, band: Band) -> Text {
  (lows, highs) = (@points(band.lower), @points(band.upper))
  var floor = List<Point>(), roof = List<Point>()
  for i, low in lows {
    if i > 0 and crossing(lows[i - 1], low, highs[i - 1], highs[i]) is some(point) {
      floor.push(point)
      roof.push(point)
    }

    floor.push(low)
    roof.push(Point { x: low.x, y: min(low.y, highs[i].y) })
  }

  "{path(roof + floor.reversed())}Z"
}

// Where the line from a0 to a1 crosses the one from b0 to b1, which has the same span.
fn crossing(a0: Point, a1: Point, b0: Point, b1: Point) -> Point? {
  (before, after) = (a0.y - b0.y, a1.y - b1.y)
  if before * after >= 0.0 { return none }
  share = before / (before - after)
  Point { x: a0.x + share * (a1.x - a0.x), y: a0.y + share * (a1.y - a0.y) }
}

// There's a point in the middle of each week, and the first and last are carried out to the edges.
fn Plot.points(self, curve: Curve) -> List<Point> {
  var points = List.filled_by(weeks_in_year, column => {
    Point { x: F64(column) + 0.5, y: @down(curve[week_after(@first_week, column)]) }
  })

  points.push(Point { x: width, y: points[weeks_in_year - 1].y })
  points.insert(0, Point { x: 0.0, y: points[0].y })
  points
}

fn path(points: [Point]) -> Text {
  "M" + points.map(point => "{point.x.to_fixed(2)},{point.y.to_fixed(2)}").join(" ")
}
