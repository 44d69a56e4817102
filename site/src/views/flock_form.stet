// The form works on a draft, so the farm doesn't change until it's saved.
import ../rules/calendar { Month }
import ../rules/farm { Ewes, Flock, Intake, Tenths, max_intake }
import ../rules/presets { typical_intake }
import ../state/my_farm
import ./editor { Editor }
import ./monthly_figures { MonthlyFigures }

const lambing_months: List<Month> = [:january, :february, :march, :april, :may]

pub view FlockForm(flock: Flock, on.close) {
  var ewes: Ewes? = flock.ewes
  var figures = draft_of(flock.monthly_intake)

  live is_changed = @ewes != flock.ewes or @figures != draft_of(flock.monthly_intake)

  fn save() {
    var entered = Flock { ..flock, ewes: @ewes else return }
    for i, figure in @figures {
      entered.monthly_intake[i] = Intake.of(figure else return) else return
    }

    my_farm.save_flock(flock, entered)
    on.close()
  }

  <Editor title="Your flock" is_changed={@is_changed} on.close={on.close()}>
    <form on.submit={save()}>
      <h2>"Your flock"</h2>
      <div class="fields">
        <label>"Ewes" <input inputmode="numeric" required value={edit @ewes}/></label>
      </div>
      <fieldset>
        <legend>"What a ewe and her lambs eat, in kg of dry matter a day"</legend>
        <div class="row presets">
          "Fill in for lambing in"
          for month in lambing_months {
            <button
              type="button"
              class="small"
              aria-label="Lambing in {month.label}"
              on.click={@figures = draft_of(typical_intake(month))}
            >
              {month.short}
            </button>
          }
        </div>
        <MonthlyFigures
          figures={edit @figures}
          usual_most={5.0}
          slider_step={0.1}
          limit={max_intake}
        />
      </fieldset>
      <footer>
        <button type="button" on.click={on.close()}>"Cancel"</button>
        <button class="primary">"Save"</button>
      </footer>
    </form>
  </Editor>
}

fn draft_of(intake: [Intake]) -> List<Tenths?> { intake.map(kg => some(Tenths.units(kg.units))) }
