// Twelve figures for a form, each with a slider to sketch it by and a field to type it in.
import ../rules/calendar { Month }
import ../rules/farm { Tenths }
import ./double_click

// The height of a slider's thumb, as in the style sheet.
const thumb_pixels = 6.0

// A figure is none while its field is blank or can't be read.
pub type MonthsDraft = List<Tenths?>

pub fn draft_of(months: [Tenths]) -> MonthsDraft { months.map(kg => some(kg)) }

// It's none if any month is missing, or if `accept` refuses it.
pub fn read_back<T: Copy>(draft: MonthsDraft, accept: fn(Tenths) -> T?) -> [T; 12]? {
  var months = [try accept(try draft[0]); 12]
  for i, figure in draft { months[i] = try accept(try figure) }
  months
}

// The sliders cover the usual range, and the fields go on to `limit`. Its children are the buttons
// that fill in all twelve.
pub view MonthlyFigures(
  legend: Str,
  edit figures: MonthsDraft,
  usual_most: Tenths,
  slider_step: Tenths,
  limit: Tenths,
  children: view(),
) {
  <fieldset>
    <legend>{legend}</legend>
    <div class="row presets">children()</div>
    <div class="monthly">
      for i, month in Month.all key i {
        <div>
          <Bar month={month} figure={edit @figures[i]} most={usual_most} step={slider_step}/>
          <input
            type="number"
            aria-label={month.label}
            required
            min="0"
            max="{limit}"
            step="0.1"
            value={edit @figures[i]}
          />
          <small aria-hidden="true">{month.short}</small>
        </div>
      }
    </div>
  </fieldset>
}

// A slider would take a finger's swipe, so the label round it takes every pointer in its place. A
// mouse drags the bar. A finger or a pen may be about to scroll, so only its tap counts.
view Bar(month: Month, edit figure: Tenths?, most: Tenths, step: Tenths) {
  var is_dragging = false

  fn follow(event: PointerEvent) {
    if @is_dragging and not double_click.is_stray { @figure = figure_under(event, most, step) }
  }

  <label
    class="bar"
    role="presentation"
    on.pointerdown={@is_dragging = event.button == 0 and not event.touch and not event.pen}
    on.mousedown={follow(event)}
    on.pointermove={follow(event)}
    on.pointerup={@is_dragging = false}
    on.pointercancel={@is_dragging = false}
    on.click={if event.target_is_self { @figure = figure_under(event, most, step) }}
  >
    <input
      type="range"
      aria-label="{month.label} slider"
      tabindex="-1"
      style.--level="{100.0 * F64(@figure?.units else 0) / F64(most.units)}%"
      min="0"
      max={most.units}
      step={step.units}
      value={@figure?.units else 0}
      on.input={@figure = Tenths.units(value)}
    />
  </label>
}

fn figure_under(event: PointerEvent, most: Tenths, step: Tenths) -> Tenths {
  steps = most.units / step.units
  level = 1.0 - (event.y - thumb_pixels / 2.0) / (event.height - thumb_pixels)
  step * (level * F64(steps)).round().to_int_clamped(0, steps)
}
