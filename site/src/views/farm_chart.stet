// The whole farm's growth before and after reseeding, with the days gained and lost shaded.
import ../charts/frame { Drawing, Gridlines, Months, Names }
import ../charts/reseeding_placement { Wish }
import ../charts/plot { Plot }
import ../rules/curve { Curve, excess, greater, lesser }

pub data Lines { demand: Curve, before: Curve, after: Curve, before_name: Text, after_name: Text }

// Its children are the strips that mark some of its weeks.
pub view FarmChart(title: Str, lines: Lines, plot: Plot, children: view(), ...div) {
  (demand, before, after) = (lines.demand, lines.before, lines.after)

  <div class="plot" ...>
    <Drawing description="{title}: the farm’s growth before and after reseeding">
      <path class="gap" d={plot.band(greater(before, after), demand)}/>
      <path class="gain" d={plot.band(before, lesser(after, demand))}/>
      <path class="loss" d={plot.band(after, lesser(before, demand))}/>
      <path class="line demand" d={plot.line(demand)}/>
      <path class="line old" d={plot.line(before)}/>
      <path class="line growth" d={plot.line(after)}/>
    </Drawing>
    <Gridlines plot={plot}/>
    <Months plot={plot}/>
    children()
    <Names plot={plot} wishes={part_names(lines)} lines={[demand, before, after]}/>
  </div>
}

pub fn part_names(lines: Lines) -> List<Wish> {
  (demand, before, after) = (lines.demand, lines.before, lines.after)
  [
    Wish.for_band("Gained", :gain, before, lesser(after, demand)),
    Wish.for_band("Lost", :loss, after, lesser(before, demand)),
    Wish.for_band("Still hay", :gap, greater(before, after), demand),
    Wish.for_line(lines.before_name, :old_sward, before, before),
    Wish.for_line(lines.after_name, :growth, after, after),
    Wish.for_line("Needs", :demand, demand, apart(demand, after)),
  ]
}

fn apart(a: Curve, b: Curve) -> Curve { excess(greater(a, b), lesser(a, b)) }
