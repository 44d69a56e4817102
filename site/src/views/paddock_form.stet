// The form works on a draft, so the farm doesn't change until it's saved.
import browser
import page
import ../rules/farm { Drainage, Hectares, Paddock, max_growth }
import ../rules/presets { Sward, typical_growth }
import ../state/my_farm
import ../words
import ./editor { Editor }
import ./monthly_figures { MonthlyFigures, draft_of }
import ./paddock_draft { Draft, Field, Problem }

// With no paddock, it adds a new one.
pub view PaddockForm(paddock: Paddock?, on.close) {
  var draft = Draft(paddock?.id else page.uuid(), paddock)

  // Each is shown from when she presses Save until she changes its field.
  var problems = Set<Problem>()

  fn forget(field: Field) { @problems.retain(it => it.field != field) }

  fn refuse(problem: Problem) {
    @problems.add(problem)
    Window.focus(problem.field.id)
  }

  fn save() {
    forget(:paddock_name)
    if @draft.name_problem(my_farm.figures) is some(problem) { return refuse(problem) }
    my_farm.save_paddock(paddock, @draft.paddock() else return)
    on.close()
  }

  fn remove() {
    my_farm.remove_paddock(@draft.id)
    on.close()
  }

  <Editor
    title={if paddock is none { "Add a paddock" } else { "Edit a paddock" }}
    is_changed={@draft != Draft(@draft.id, paddock)}
    can_remove={paddock is not none}
    on.save={save()}
    on.remove={remove()}
    on.close={on.close()}
  >
    <div class="fields">
      <NameField name={edit @draft.name} on.edited={forget(:paddock_name)}/>
      <AreaField
        area={edit @draft.area}
        on.edited={forget(:hectares)}
        on.refused={refuse(:bad_area)}
      />
      <label>
        "Ground"
        <select value={edit @draft.drainage}>
          for choice in Drainage.all { <option value={choice.name}>{choice.label}</option> }
        </select>
      </label>
    </div>
    for problem in Problem.all {
      if @problems.has(problem) { <p class="danger" role="alert">{problem.message}</p> }
    }
    <MonthlyFigures
      legend="Roughly what a hectare grows, in kg of dry matter a day"
      figures={edit @draft.figures}
      usual_most={90.0}
      slider_step={1.0}
      limit={max_growth}
    >
      "Fill in for"
      for sward in Sward.all {
        <button
          type="button"
          class="small"
          on.click={@draft.figures = draft_of(typical_growth(sward))}
        >
          {sward.label}
        </button>
      }
    </MonthlyFigures>
  </Editor>
}

view NameField(edit name: Text, on.edited) {
  <label>
    "Name"
    <input
      id={Field.paddock_name.id}
      maxlength="40"
      autocomplete="off"
      value={edit @name}
      on.input={on.edited()}
    />
  </label>
}

// Left to itself, the field would open with 2.20 for her 2.2, and its message for a third decimal
// wouldn't say what's wrong.
view AreaField(edit area: Hectares?, on.edited, on.refused) {
  <label>
    "Hectares"
    <input
      id={Field.hectares.id}
      inputmode="decimal"
      required
      value={edit @area}
      on.mount={if @area is some(area) { element.value = words.typed_area(area) }}
      on.input={on.edited()}
      on.invalid={
        event.prevent_default()
        on.refused()
      }
    />
  </label>
}
