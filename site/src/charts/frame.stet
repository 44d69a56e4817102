// The parts that every chart is made of. They go one over another in an element of class "plot".
import ../rules/calendar { Month, Stretch, Week }
import ../rules/curve { Curve, Grams }
import ../words
import ./anchor { anchor }
import ./plot { Plot }
import ./reseeding_placement { Tone, Wish, place }

pub view Drawing(description: Str, children: view()) {
  <svg viewBox="0 0 52 100" preserveAspectRatio="none" role="img" aria-label={description}>
    children()
  </svg>
}

// The top line carries the unit, so the axis needs no title.
pub view Gridlines(plot: Plot) {
  for tick in plot.scale.ticks() {
    <div class="gridline" style.top="{plot.down(tick)}%" aria-hidden="true">
      <span>
        {words.kg(tick)} if tick == plot.scale.top { " kg a day" }
      </span>
    </div>
  }
}

// The style sheet picks the initial or the short name, by how much room there is.
pub view Months(plot: Plot) {
  <div class="months" aria-hidden="true">
    for month in Month.all {
      <span style.left="{plot.across_month(month)}%">
        {month.short.first_bytes(1)}<span class="month-ending">{month.short[1..]}</span>
      </span>
    }
  </div>
}

// A strip from the top of the chart to the bottom, over some of its weeks.
pub view Weeks(plot: Plot, stretch: Stretch, kind: Literal) {
  for i, span in plot.spans(stretch) key i {
    <div class="weeks {kind}" style.left="{span.left}%" style.width="{span.width}%"></div>
  }
}

// Words that sit just above a point on the chart, or under it if they have the class "below".
pub view Label(plot: Plot, week: Week, amount: Grams, children: view(), ...span) {
  live part = anchor(calendar.weeks_between(plot.first_week, week))

  <span
    class="chart-label from-{@part.name}"
    style.--across="{plot.across(week)}%"
    style.top="{plot.down(amount)}%"
    ...
  >
    children()
  </span>
}

// A thin line from a label, which ends in a dot on what the label names.
pub view Leader(plot: Plot, week: Week, from: Grams, to: Grams, tone: Tone) {
  <div
    class="leader {tone.name}"
    class.upward={to > from}
    style.left="{plot.across(week)}%"
    style.top="{plot.down(max(from, to))}%"
    style.bottom="{100.0 - plot.down(min(from, to))}%"
  ></div>
}

// Names that find their own places, clear of each other and of the lines if they can.
pub view Names(plot: Plot, wishes: [Wish], lines: [Curve]) {
  for name in place(plot, wishes, lines) {
    if name.pointer is some(pointer) {
      <Leader plot={plot} week={name.week} from={pointer.from} to={pointer.to} tone={name.tone}/>
    }
    <Label plot={plot} week={name.week} amount={name.amount} class="name centered {name.tone.name}">
      {name.text}
    </Label>
  }
}
