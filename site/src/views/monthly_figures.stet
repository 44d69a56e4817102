// Twelve figures for a form, each with a slider to sketch it by and a field to type it in.
import ../rules/calendar { Month }
import ../rules/farm { Tenths }

// The height of a slider's thumb, as in the style sheet.
const thumb_pixels = 6.0

// A figure is none while its field is blank or can't be read. The sliders cover the usual range,
// and the fields go on to `limit`.
pub view MonthlyFigures(
  edit figures: List<Tenths?>,
  usual_most: Tenths,
  slider_step: Tenths,
  limit: Tenths,
) {
  <div class="monthly">
    for i, month in Month.all key i {
      <div>
        <div
          class="bar"
          on.click={
            if event.target_is_self { @figures[i] = tapped(event, usual_most, slider_step) }
          }
        >
          <input
            type="range"
            aria-label="{month.label} slider"
            tabindex="-1"
            style.--level="{100.0 * F64(@figures[i]?.units else 0) / F64(usual_most.units)}%"
            min="0"
            max={usual_most.units}
            step={slider_step.units}
            value={@figures[i]?.units else 0}
            on.input={@figures[i] = Tenths.units(value)}
          />
        </div>
        <input
          type="number"
          aria-label={month.label}
          required
          min="0"
          max="{limit}"
          step="0.1"
          value={edit @figures[i]}
        />
        <small aria-hidden="true">{month.short}</small>
      </div>
    }
  </div>
}

// On a touch screen the bar takes taps in place of its slider, which would take swipes too.
fn tapped(event: PointerEvent, most: Tenths, step: Tenths) -> Tenths {
  steps = most.units / step.units
  level = 1.0 - (event.y - thumb_pixels / 2.0) / (event.height - thumb_pixels)
  step * (level * F64(steps)).round().to_int_clamped(0, steps)
}
