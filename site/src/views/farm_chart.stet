// The whole farm's growth before and after reseeding, with the days gained and lost shaded.
import ../charts/frame { Drawing, Gridlines, Months, Names, Weeks }
import ../charts/plot { Plot }
import ../charts/reseeding { Reseeding }
import ../charts/reseeding_placement { Wish }
import ../rules/calendar { Stretch }
import ../rules/curve { Curve, excess, greater, lesser }

// What a chart is of, and so what its lines of growth are called. A trial that counts other
// paddocks' sowings doesn't start from the farm that she has now.
pub table Subject  | before_name: Str | after_name: Str {
  trial            | "Now"            | "Reseeded"
  trial_under_plan | "Before"         | "Reseeded"
  plan             | "Now"            | "Planned"
}

// `waits` are the weeks when a sowing is establishing. Its children mark any other weeks.
pub view FarmChart(
  title: Str,
  subject: Subject,
  growth: Reseeding,
  waits: [Stretch],
  plot: Plot,
  children: view(),
  ...div,
) {
  <div class="plot" ...>
    <Drawing description="{title}: the farm’s growth before and after reseeding">
      <path class="gap" d={plot.band(growth.gap())}/>
      <path class="gain" d={plot.band(growth.gain())}/>
      <path class="loss" d={plot.band(growth.loss())}/>
      <path class="line demand" d={plot.line(growth.needed)}/>
      <path class="line old" d={plot.line(growth.before)}/>
      <path class="line growth" d={plot.line(growth.after)}/>
    </Drawing>
    <Gridlines plot={plot}/>
    <Months plot={plot}/>
    <Waits waits={waits} plot={plot}/>
    children()
    <Names plot={plot} wishes={part_names(growth, subject)} lines={lines_of(growth)}/>
  </div>
}

// Each wait is hatched, and the widest strip is named.
view Waits(waits: [Stretch], plot: Plot) {
  for wait in waits key wait.first { <Weeks plot={plot} stretch={wait} kind="establishing"/> }
  if waits.flat_map(it => plot.spans(it)).max_by(it => it.width) is some(widest) {
    <span class="wait-label" style.left="{widest.left}%">"Establishing"</span>
  }
}

pub fn part_names(growth: Reseeding, subject: Subject) -> List<Wish> {
  [
    Wish.for_band("Gained", :gain, growth.gain()),
    Wish.for_band("Lost", :loss, growth.loss()),
    Wish.for_band("Still hay", :gap, growth.gap()),
    Wish.for_line(subject.before_name, :old_sward, growth.before, growth.before),
    Wish.for_line(subject.after_name, :growth, growth.after, growth.after),
    Wish.for_line("Needs", :demand, growth.needed, apart(growth.needed, growth.after)),
  ]
}

pub fn lines_of(growth: Reseeding) -> List<Curve> { [growth.needed, growth.before, growth.after] }

fn apart(a: Curve, b: Curve) -> Curve { excess(greater(a, b), lesser(a, b)) }
