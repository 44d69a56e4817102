// Finds room on a chart for the names of its lines and shaded areas.
import ../rules/calendar { Week, week_after, weeks_in_year }
import ../rules/curve { Curve, Grams, excess, peak }
import ./plot { Plot }

// A name is better off far from the best week than with a line through it.
const cost_of_crossing = 3.0

pub type Tone = demand | growth | old_sward | gap | gain | loss

// A name wants to be by the shape between two curves, in a week where `prefers` is high. It's never
// put where that's too small to see, since it would seem to name something else.
pub type Wish { text: Text, tone: Tone, lower: Curve, upper: Curve, prefers: Curve }

pub fn Wish.for_line(text: Str, tone: Tone, line: Curve, prefers: Curve) -> Wish {
  Wish { text, tone, lower: line, upper: line, prefers }
}

pub fn Wish.for_band(text: Str, tone: Tone, lower: Curve, upper: Curve) -> Wish {
  Wish { text, tone, lower, upper, prefers: excess(upper, lower) }
}

// The week and the amount are at the middle of the name.
pub data Placed { key text: Text, tone: Tone, week: Week, amount: Grams }

// The room that a name takes, in columns of the chart and in grams.
data Room { left: Int, right: Int, bottom: Int, top: Int }

// Earlier wishes choose first. One that has nothing to name, or no room, is left out. Names
// that are side by side have at least `spacing` weeks between them.
pub fn place(plot: Plot, wishes: [Wish], lines: [Curve], spacing: Size = 0) -> List<Placed> {
  var placed = List<Placed>(), taken = List<Room>()
  for wish in wishes {
    free = wish.rooms(plot).filter(
      room => not taken.any(other => room.overlaps(other))
        and not wish.is_misleading_in(plot, room, lines)
    )
    most_preferred = peak(wish.prefers)
    best = free.min_by(room => {
      dislike = 1.0 - F64(wish.prefers[room.week(plot)]) / F64(most_preferred)
      crossings = lines.count(line => room.is_crossed_by(plot, line))
      dislike + wish.distance_to(plot, room) + cost_of_crossing * F64(crossings)
    }) else continue

    placed.push(Placed {
      text: wish.text,
      tone: wish.tone,
      week: best.week(plot),
      amount: best.middle(),
    })

    taken.push(Room { ..best, left: best.left - spacing, right: best.right + spacing })
  }

  placed
}

// On the smallest chart, a letter is about one week wide and a tenth of the scale high.
fn Wish.rooms(self, plot: Plot) -> List<Room> {
  (reach, height) = (@text.char_count() / 2, max(plot.scale.top / 10, 1))
  var rooms = List<Room>()
  for column in reach..weeks_in_year - reach {
    week = week_after(plot.first_week, column)
    if @prefers[week] <= plot.scale.top / 100 { continue }
    (above, below) = (@upper[week], @lower[week] - height)
    for bottom in [(above + below) / 2, above, below, above + height / 2, below - height / 2] {
      if 0 <= bottom <= plot.scale.top - height {
        rooms.push(Room {
          left: column - reach,
          right: column + reach,
          bottom,
          top: bottom + height,
        })
      }
    }
  }

  rooms
}

// A line's name that's written across only other lines seems to be theirs.
fn Wish.is_misleading_in(self, plot: Plot, room: Room, lines: [Curve]) -> Bool {
  is_line = @lower == @upper
  is_line
    and not room.is_crossed_by(plot, @upper)
    and lines.any(line => room.is_crossed_by(plot, line))
}

// How far the middle of a room is outside the shape, in heights of that room.
fn Wish.distance_to(self, plot: Plot, room: Room) -> F64 {
  week = room.week(plot)
  outside = max(room.middle() - @upper[week], @lower[week] - room.middle())
  F64(max(outside, 0)) / F64(room.top - room.bottom)
}

fn Room.week(self, plot: Plot) -> Week { week_after(plot.first_week, (@left + @right) / 2) }

fn Room.middle(self) -> Int { (@bottom + @top) / 2 }

fn Room.overlaps(self, other: Room) -> Bool {
  @left <= other.right and other.left <= @right and @bottom < other.top and other.bottom < @top
}

fn Room.is_crossed_by(self, plot: Plot, line: Curve) -> Bool {
  amounts = List.filled_by(@right - @left + 1, i => line[week_after(plot.first_week, @left + i)])
  amounts.any(it => it > @bottom) and amounts.any(it => it < @top)
}
