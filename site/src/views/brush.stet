// A clear sheet over the year chart, for choosing weeks with a mouse or a finger.
import ../rules/calendar { Stretch, Week, weeks_in_year }
import ../state/browsing
import ../state/my_farm
import ./double_click

// A press that strays by fewer pixels than this is still a click.
const click_slack = 5.0

data Press { pointer: Int, x: F64, week: Week, is_drag: Bool = false }

var held: Press? = none

pub view Brush() {
  <div
    class="brush"
    on.pointerdown={begin(event)}
    on.pointermove={follow(event)}
    on.pointerup={finish(event)}
    on.pointercancel={cancel()}
  ></div>
}

fn begin(event: PointerEvent) {
  is_second_finger = event.touch and @held is not none
  if event.button != 0 or is_second_finger { return }
  @held = Press { pointer: event.id, x: event.x, week: week_under(event) }
}

fn follow(event: PointerEvent) {
  press = press_of(event) else return
  if double_click.is_stray { return cancel() }
  if press.is_drag or (event.x - press.x).abs() >= click_slack {
    @held = Press { ..press, is_drag: true }
    browsing.preview_weeks(press.swept_to(event))
  }
}

// A click in a gap chooses all of that gap.
fn finish(event: PointerEvent) {
  press = press_of(event) else return
  if double_click.is_stray { return cancel() }
  clicked_gap = if press.is_drag { none } else { my_farm.feed.gap_at(press.week) }
  browsing.choose_weeks(clicked_gap else press.swept_to(event))
  @held = none
}

pub fn cancel() {
  @held = none
  browsing.preview_weeks(none)
}

fn press_of(event: PointerEvent) -> Press? {
  if @held?.pointer == event.id { @held } else { none }
}

fn Press.swept_to(self, event: PointerEvent) -> Stretch {
  week = week_under(event)
  Stretch.spanning(min(@week, week), max(@week, week))
}

fn week_under(event: PointerEvent) -> Week {
  (event.x / event.width * F64(weeks_in_year)).floor().to_int_clamped(0, weeks_in_year - 1)
}
