// Finds room on a chart for the names of its lines and shaded areas.
import ../rules/calendar { Week, weeks_between, whole_year }
import ../rules/curve { Curve, Grams }
import ./notes { anchor }
import ./plot { Plot }

// The share of a chart's height, in percent, that a label needs.
pub const label_height = 12.0

pub type Tone = demand | growth | old_sward | gap | gain | loss

// A name sits on one curve, at the week where another is highest. It's never put where that's zero.
pub data Wish { text: Text, tone: Tone, sits_on: Curve, prefers: Curve }

pub data Placed { key text: Text, tone: Tone, week: Week, amount: Grams }

// Earlier wishes choose first. One that has nothing to name, or no room, is left out.
pub fn place(plot: Plot, wishes: [Wish]) -> List<Placed> {
  var placed = List<Placed>()
  for wish in wishes {
    weeks = whole_year.weeks().filter(week => wish.prefers[week] > 0)
    for week in weeks.sorted_by(it => -wish.prefers[it]) {
      spot = Placed { text: wish.text, tone: wish.tone, week, amount: wish.sits_on[week] }
      if not placed.any(other => overlap(plot, spot, other)) {
        placed.push(spot)
        break
      }
    }
  }

  placed
}

fn overlap(plot: Plot, a: Placed, b: Placed) -> Bool {
  ((a_left, a_right), (b_left, b_right)) = (a.columns(plot), b.columns(plot))
  is_level = (plot.down(a.amount) - plot.down(b.amount)).abs() < label_height
  is_level and a_left < b_right and b_left < a_right
}

// On the narrowest chart, a letter is about one week wide.
fn Placed.columns(self, plot: Plot) -> (Int, Int) {
  column = weeks_between(plot.first_week, @week)
  width = @text.char_count() + 2
  left: Int = match anchor(column) {
    :start => column
    :middle => column - width / 2
    :end => column - width
  }

  (left, left + width)
}
