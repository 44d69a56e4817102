// Finds room for the names of the lines and shaded areas on a before-and-after chart, which is a
// result's, a pin's, a trial's or the plan's.
import ../rules/calendar { Week, week_after, weeks_in_year }
import ../rules/curve { Curve, Grams, by_week, excess, peak }
import ./plot { Band, Plot }

// Each cost is against 1 for the worst week, and 1 for being a name's height from its shape. So a
// name is better off far from the best week than with a line through it.
const cost_of_crossing = 3.0
const cost_of_pointer = 0.2
const cost_of_shading = 2.5
const cost_of_leaving_out = 30.0

pub type Tone = demand | growth | old_sward | gap | gain | loss

type Shape = line(Curve) | band(Band)

// A name wants to be by its shape, in a week where `prefers` is high. A band's is never put where
// that's too thin to see, since it would seem to name something else.
pub type Wish { text: Text, tone: Tone, shape: Shape, prefers: Curve }

pub fn Wish.for_line(text: Str, tone: Tone, line: Curve, prefers: Curve) -> Wish {
  Wish { text, tone, shape: :line(line), prefers }
}

pub fn Wish.for_band(text: Str, tone: Tone, band: Band) -> Wish {
  Wish { text, tone, shape: :band(band), prefers: excess(band.upper, band.lower) }
}

// For a band that has another painted over it, and so is only named in weeks when that isn't there.
pub fn Wish.beneath(self, cover: Band) -> Wish {
  Wish { ..self, prefers: by_week(week => if shades(cover, week) { 0 } else { @prefers[week] }) }
}

fn shades(band: Band, week: Week) -> Bool { band.upper[week] > band.lower[week] }

// It goes straight up or down, from the edge of a name to the middle of its area.
pub data Pointer { from: Grams, to: Grams }

// The week and the amount are at the middle of the name.
pub data Placed { key text: Text, tone: Tone, week: Week, amount: Grams, pointer: Pointer? }

// Part of a chart's height, in grams.
data Heights { bottom: Int, top: Int }

// The room that a name or a pointer takes, from the middle of one column to that of another.
data Room { left: Int, right: Int, heights: Heights }

// What's above and below a name.
data Neighbors {
  own: Heights,          // Its own shape, in its week.
  amounts: List<Grams>,  // Each line, in its week.
  lines: List<Heights>,  // Each line, across its middle.
  areas: List<Heights>,  // The other shaded areas, across all of it.
}

data Spot { column: Int, heights: Heights, pointer: Pointer?, cost: F64 }

// A name that has nothing to name, or no room, is left out. Every shaded area needs a wish, since
// that's how the other names know to keep off it.
pub fn place(plot: Plot, wishes: [Wish], lines: [Curve]) -> List<Placed> {
  choices = wishes.map(wish => {
    areas = wishes.filter_map(it => if it.tone != wish.tone and it.shape is :band(band) {
      some(band)
    } else {
      none
    })

    wish.spots(plot, lines, areas).sorted_by(it => it.cost)
  })

  // One name's best spot can be another's only good one, so each has a turn at choosing first.
  best = List
      .filled_by(wishes.size, first => choose_in_turn(wishes, choices, first))
      .min_by(spots => spots.sum(it => it?.cost else cost_of_leaving_out))
    else return []

  var placed = List<Placed>()
  for i, wish in wishes {
    spot = best[i] else continue
    placed.push(Placed {
      text: wish.text,
      tone: wish.tone,
      week: week_after(plot.first_week, spot.column),
      amount: spot.heights.middle(),
      pointer: spot.pointer,
    })
  }

  placed
}

// Each wish takes the first of its choices that's still free.
fn choose_in_turn(wishes: [Wish], choices: [List<Spot>], first: Size) -> List<Spot?> {
  var chosen = List<Spot?>.filled(wishes.size, none), taken = List<Room>()
  for turn in first..first + wishes.size {
    i = turn % wishes.size
    spot = choices[i].first_where(
      it => not wishes[i].rooms(it).any(room => taken.any(other => other.overlaps(room)))
    ) else continue

    taken.append(wishes[i].rooms(spot))
    chosen[i] = spot
  }

  chosen
}

// How many weeks a name reaches to each side of its middle. In charts.css, `.name` keeps a
// letter to a week and a half wide, and a thin one is half that.
fn Wish.reach(self) -> Int {
  half_letters = 2 * @text.char_count() - @text.bytes.count(it => it is 'i' | 'l' | 't' | ' ')
  (3 * half_letters).ceil_div(8)
}

// In charts.css, `.name` is one line with no padding, which is under a tenth of the lowest chart.
fn name_height(plot: Plot) -> Int { max(plot.scale.top / 10, 1) }

fn Wish.rooms(self, spot: Spot) -> List<Room> {
  (column, reach) = (spot.column, @reach())
  name = Room { left: column - reach, right: column + reach, heights: spot.heights }
  pointer = spot.pointer else return [name]
  heights = Heights { bottom: min(pointer.from, pointer.to), top: max(pointer.from, pointer.to) }
  [name, Room { left: column, right: column, heights }]
}

// Every place where the name would be read rightly. A halo keeps its ends legible, so a line only
// counts as crossing it near its middle, which is all the room that it takes on a wide chart.
fn Wish.spots(self, plot: Plot, lines: [Curve], areas: [Band]) -> List<Spot> {
  (reach, middle_reach) = (@reach(), @text.char_count() / 2)
  (height, most_preferred) = (name_height(plot), peak(@prefers))
  weeks = List.filled_by(weeks_in_year, column => week_after(plot.first_week, column))
  var spots = List<Spot>()
  for column in scale_overhang(plot) + reach..weeks_in_year - reach {
    week = weeks[column]
    if @shape is :band(_) and @prefers[week] <= plot.scale.top / 100 { continue }
    middle_weeks = weeks[column - middle_reach..=column + middle_reach]
    near = Neighbors {
      own: @shape.heights_in(week),
      lines: lines.map(line => heights_between(line, line, middle_weeks)),
      amounts: lines.map(line => line[week]),
      areas: areas.filter_map(area => shading(area, weeks[column - reach..=column + reach])),
    }

    dislike = 1.0 - F64(@prefers[week]) / F64(max(most_preferred, 1))
    for bottom in near.bottoms_to_try(height) {
      if not 0 <= bottom <= plot.scale.top - height { continue }
      name = Heights { bottom, top: bottom + height }
      spot = match @shape {
        :line(_) => by_line(column, name, near)
        :band(_) => by_area(column, name, near)
      }

      if spot is some(found) { spots.push(Spot { ..found, cost: found.cost + dislike }) }
    }
  }

  spots
}

// A scale's numbers are beside the chart, but those of over five digits reach into its columns.
fn scale_overhang(plot: Plot) -> Int { 2 * max("{plot.scale.top / 1000}".size - 5, 0) }

// A name is tried on its shape, and just above and below everything that's near.
fn Neighbors.bottoms_to_try(self, height: Int) -> List<Int> {
  var bottoms: List<Int> = [@own.middle() - height / 2]
  for edges in [@own] + @lines + @areas {
    for space in [0, height / 2] {
      bottoms.extend([edges.top + space, edges.bottom - space - height])
    }
  }

  bottoms
}

// A line's name that's written across only other lines, or beyond one, seems to be theirs.
fn by_line(column: Int, name: Heights, near: Neighbors) -> Spot? {
  gap = name.gap_to(near.own)
  if gap > name.size() { return none }
  if not name.overlaps(near.own) and near.lines.any(it => it.overlaps(name)) { return none }
  if near.amounts.any(it => name.gap_to(Heights { bottom: it, top: it }) < gap) { return none }
  on_shading = cost_of_shading * F64(near.areas.count(it => it.overlaps(name)))
  Spot { column, heights: name, pointer: none, cost: cost_of(name, near) + on_shading }
}

// An area's name is never on another color. It needs a pointer unless it's on its own area, or is
// right beside that and plainly nearer to it than to any other.
fn by_area(column: Int, name: Heights, near: Neighbors) -> Spot? {
  if near.areas.any(it => it.overlaps(name)) { return none }
  (gap, a_little, cost) = (name.gap_to(near.own), name.size() / 4, cost_of(name, near))
  is_on = near.own.bottom <= name.middle() <= near.own.top
  is_beside = gap <= a_little and near.areas.all(it => name.gap_to(it) > gap + a_little)
  if is_on or is_beside { return Spot { column, heights: name, pointer: none, cost } }

  // A shorter pointer couldn't be seen.
  if gap <= a_little { return none }
  from = if name.bottom > near.own.top { name.bottom } else { name.top }
  pointer = Pointer { from, to: near.own.middle() }
  Spot { column, heights: name, pointer, cost: cost + cost_of_pointer }
}

fn cost_of(name: Heights, near: Neighbors) -> F64 {
  outside = max(max(name.middle() - near.own.top, near.own.bottom - name.middle()), 0)
  crossings = near.lines.count(it => it.overlaps(name))
  F64(outside) / F64(name.size()) + cost_of_crossing * F64(crossings)
}

fn Shape.heights_in(self, week: Week) -> Heights {
  match self {
    :line(line) => Heights { bottom: line[week], top: line[week] }
    :band(band) => Heights { bottom: band.lower[week], top: band.upper[week] }
  }
}

// The heights that a band shades in some weeks. It tapers into the week on each side of it.
fn shading(band: Band, weeks: [Week]) -> Heights? {
  var shaded = List<Week>()
  for i, week in weeks {
    if weeks[max(i - 1, 0)..min(i + 2, weeks.size)].any(it => shades(band, it)) {
      shaded.push(week)
    }
  }

  if shaded.is_empty() { none } else { heights_between(band.lower, band.upper, shaded) }
}

fn heights_between(lower: Curve, upper: Curve, weeks: [Week]) -> Heights {
  var heights = Heights { bottom: lower[weeks[0]], top: upper[weeks[0]] }
  for week in weeks {
    heights.bottom = min(heights.bottom, lower[week])
    heights.top = max(heights.top, upper[week])
  }

  heights
}

fn Heights.size(self) -> Int { @top - @bottom }

fn Heights.middle(self) -> Int { (@bottom + @top) / 2 }

fn Heights.overlaps(self, other: Heights) -> Bool { @bottom < other.top and other.bottom < @top }

fn Heights.gap_to(self, other: Heights) -> Int {
  max(max(@bottom - other.top, other.bottom - @top), 0)
}

fn Room.overlaps(self, other: Room) -> Bool {
  @left <= other.right and other.left <= @right and @heights.overlaps(other.heights)
}
