import ../rules/budget { DayTenths }
import ../words

// Days gained or lost, in the color that the charts use for them.
pub view Change(days: DayTenths) {
  <span class.gain={days > 0} class.loss={days < 0}>{words.change(days)}</span>
}
