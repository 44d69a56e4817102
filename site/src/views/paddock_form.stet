// The form works on a draft, so the farm doesn't change until it's saved.
import browser
import page
import unicode
import ../rules/farm { Drainage, GrowthRate, Hectares, Paddock, max_growth, name_key }
import ../rules/presets { Sward, typical_growth }
import ../state/my_farm
import ../words
import ./editor { Editor }
import ./monthly_figures { MonthlyFigures, draft_of, read_back }

// With no paddock, it adds a new one.
pub view PaddockForm(paddock: Paddock?, on.close) {
  var id: Text = paddock?.id else page.uuid()
  var name: Text = paddock?.name else ""
  var area: Hectares? = paddock?.area
  var drainage = paddock?.drainage else Drainage.moderate
  var figures = draft_of(paddock?.monthly_growth else typical_growth(:old_pasture))
  var as_opened = (@name, @area, @drainage, @figures)
  var name_problem: Text? = none
  var is_area_refused = false

  live title = if paddock is none { "Add a paddock" } else { "Edit a paddock" }
  live is_changed = (@name, @area, @drainage, @figures) != @as_opened

  fn save() {
    @name_problem = problem_with(@name, @id)
    if @name_problem is not none { return Window.focus("paddock-name") }
    monthly_growth = read_back(@figures, kg => GrowthRate.of(kg)) else return
    my_farm.save_paddock(paddock, Paddock {
      id: @id,
      name: unicode.trim(@name),
      area: @area else return,
      drainage: @drainage,
      monthly_growth,
    })

    on.close()
  }

  // The field's own message for a third decimal doesn't say what's wrong.
  fn refuse_area() {
    @is_area_refused = true
    Window.focus("paddock-area")
  }

  fn remove() {
    my_farm.remove_paddock(@id)
    on.close()
  }

  <Editor
    title={@title}
    is_changed={@is_changed}
    can_remove={paddock is not none}
    on.save={save()}
    on.remove={remove()}
    on.close={on.close()}
  >
    <div class="fields">
      <label>
        "Name"
        <input
          id="paddock-name"
          maxlength="40"
          autocomplete="off"
          value={edit @name}
          on.input={@name_problem = none}
        />
      </label>
      <label>
        "Hectares"
        // Left to itself, the field would open with 2.20 for her 2.2.
        <input
          id="paddock-area"
          inputmode="decimal"
          required
          value={edit @area}
          on.mount={if @area is some(area) { element.value = words.typed_area(area) }}
          on.input={@is_area_refused = false}
          on.invalid={
            event.prevent_default()
            refuse_area()
          }
        />
      </label>
      <label>
        "Ground"
        <select value={edit @drainage}>
          for choice in Drainage.all { <option value={choice.name}>{choice.label}</option> }
        </select>
      </label>
    </div>
    if @name_problem is some(problem) { <p class="danger" role="alert">{problem}</p> }
    if @is_area_refused {
      <p class="danger" role="alert">
        "Enter from 0.1 to 10,000 hectares, with no more than two decimals."
      </p>
    }
    <MonthlyFigures
      legend="Roughly what a hectare grows, in kg of dry matter a day"
      figures={edit @figures}
      usual_most={90.0}
      slider_step={1.0}
      limit={max_growth}
    >
      "Fill in for"
      for sward in Sward.all {
        <button type="button" class="small" on.click={@figures = draft_of(typical_growth(sward))}>
          {sward.label}
        </button>
      }
    </MonthlyFigures>
  </Editor>
}

fn problem_with(name: Str, id: Str) -> Text? {
  if name_key(name).is_empty() { return "Give the paddock a name." }
  if my_farm.figures.has_other_named(name, id) { "Another paddock has that name." } else { none }
}
