// Which part of a label is at its week, on any chart. Near an edge that's one end, so that it isn't
// cut off. In charts.css these are `.from-start` and `.from-end`.
import ../rules/calendar { Week, weeks_in_year }

// A label is about this many weeks wide on a phone, which is where room is tightest. The widest is
// a callout, which its `max-width` keeps to this.
pub const label_weeks = 12

pub type Anchor = start | middle | end

pub fn anchor(column: Week) -> Anchor {
  if column < label_weeks / 2 { return :start }
  if column >= weeks_in_year - label_weeks / 2 { :end } else { :middle }
}

pub fn label_center(column: Week) -> Int {
  match anchor(column) {
    :start => column + label_weeks / 2
    :middle => column
    :end => column - label_weeks / 2
  }
}
