// The parts that every chart is made of. They go one over another in an element of class "plot".
import ../rules/calendar { Month, Stretch, Week }
import ../rules/curve { Grams }
import ../words
import ./plot { Plot }

pub view Drawing(description: Str, children: view()) {
  <svg viewBox="0 0 52 100" preserveAspectRatio="none" role="img" aria-label={description}>
    children()
  </svg>
}

// The top line carries the unit, so the axis needs no title.
pub view Gridlines(plot: Plot) {
  for tick in plot.scale.ticks() {
    <div class="gridline" style.top="{plot.down(tick)}%" aria-hidden="true">
      <span>
        {words.kg(tick)} if tick == plot.scale.top { " kg a day" }
      </span>
    </div>
  }
}

// The style sheet picks the initial or the short name, by how much room there is.
pub view Months(plot: Plot) {
  <div class="months" aria-hidden="true">
    for month in Month.all {
      <span style.left="{plot.across(month.middle_week())}%">
        {month.short.first_bytes(1)}<span class="month-ending">{month.short[1..]}</span>
      </span>
    }
  </div>
}

// Words that sit at a point on the chart. Near an edge they slide inward, so they're never cut off.
pub view Label(plot: Plot, week: Week, amount: Grams, children: view(), ...span) {
  live across = plot.across(week)

  <span
    class="chart-label"
    class.at-left={@across < 15.0}
    class.at-right={@across > 85.0}
    style.left="{@across}%"
    style.top="{plot.down(amount)}%"
    ...
  >
    children()
  </span>
}
