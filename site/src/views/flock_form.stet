// The form works on a draft, so the farm doesn't change until it's saved.
import ../rules/calendar { Month }
import ../rules/farm { Ewes, Flock, Intake, max_intake }
import ../rules/presets { typical_intake }
import ../state/my_farm
import ./editor { Editor }
import ./monthly_figures { MonthlyFigures, draft_of, read_back }

const lambing_months: List<Month> = [:january, :february, :march, :april, :may]

pub view FlockForm(flock: Flock, on.close) {
  var ewes: Ewes? = flock.ewes
  var figures = draft_of(flock.monthly_intake)

  live is_changed = @ewes != flock.ewes or @figures != draft_of(flock.monthly_intake)

  fn save() {
    monthly_intake = read_back(@figures, kg => Intake.of(kg)) else return
    my_farm.save_flock(flock, Flock { ewes: @ewes else return, monthly_intake })
    on.close()
  }

  <Editor title="Your flock" is_changed={@is_changed} on.save={save()} on.close={on.close()}>
    <div class="fields">
      <label>"Ewes" <input inputmode="numeric" required value={edit @ewes}/></label>
    </div>
    <MonthlyFigures
      legend="What a ewe and her lambs eat, in kg of dry matter a day"
      figures={edit @figures}
      usual_most={5.0}
      slider_step={0.1}
      limit={max_intake}
    >
      "Fill in for lambing in"
      for month in lambing_months {
        <button
          type="button"
          class="small"
          aria-label="Lambing in {month.label}"
          on.click={@figures = draft_of(typical_intake(month))}
        >
          {month.short}
        </button>
      }
    </MonthlyFigures>
  </Editor>
}
