// The ways to choose weeks without a pointer. Unlike a drag, these can cross New Year.
import ../rules/calendar { Stretch, Week, end_date, start_date, whole_year }
import ../state/browsing
import ../state/my_farm

pub view WeekPicker() {
  live first = browsing.stretch.first
  live last = browsing.stretch.last()

  <div class="week-picker">
    <div class="row" role="group" aria-label="Your gaps">
      for gap in my_farm.gaps key gap.first {
        if not gap.is_whole_year() { <Shortcut weeks={gap} label={gap.label()}/> }
      }
      <Shortcut weeks={whole_year} label="All year"/>
    </div>
    <div class="row">
      "From"
      <select
        aria-label="First week"
        value={@first}
        on.change={browsing.choose_weeks(Stretch.spanning(value, @last))}
      >
        for week in whole_year.weeks() { <option value="{week}">{start_date(week)}</option> }
      </select>
      "to"
      <select
        aria-label="Last week"
        value={@last}
        on.change={browsing.choose_weeks(Stretch.spanning(@first, value))}
      >
        for week in whole_year.weeks() { <option value="{week}">{end_date(week)}</option> }
      </select>
    </div>
  </div>
}

view Shortcut(weeks: Stretch, label: Str) {
  <button
    class="small"
    aria-pressed={browsing.stretch == weeks}
    on.click={browsing.choose_weeks(weeks)}
  >
    {label}
  </button>
}
