// One year of a trial: the whole farm's chart, and a caption of the days gained and lost.
import ../charts/frame { Drawing, Gridlines, Months, Names, Weeks }
import ../charts/placement { Wish }
import ../charts/plot { Plot }
import ../rules/calendar { whole_year }
import ../rules/curve { Curve, excess, greater, lesser }
import ../rules/ledger { Ledger }
import ../rules/trial { Outcome }
import ../words
import ./change { Change }

pub view TrialYear(title: Str, outcome: Outcome, plot: Plot, children: view(), ...figure) {
  live ledger = outcome.ledger()

  <figure ...>
    <h3>{title} " " <Change days={@ledger.net()}/></h3>
    <p class="setting">children()</p>
    <FarmChart title={title} outcome={outcome} plot={plot}/>
    <figcaption>
      <p class="caption"><Caption ledger={@ledger} has_wait={outcome.establishing is not none}/></p>
      <p class="spare">{spare_sentence(outcome)}</p>
    </figcaption>
  </figure>
}

view FarmChart(title: Str, outcome: Outcome, plot: Plot) {
  (demand, before, after) = (outcome.before.demand, outcome.before.supply, outcome.after.supply)

  <div class="plot">
    <Drawing description="{title}: the farm’s growth before and after reseeding">
      <path class="gap" d={plot.band(greater(before, after), demand)}/>
      <path class="gain" d={plot.band(before, lesser(after, demand))}/>
      <path class="loss" d={plot.band(after, lesser(before, demand))}/>
      <path class="line demand" d={plot.line(demand)}/>
      <path class="line old" d={plot.line(before)}/>
      <path class="line growth" d={plot.line(after)}/>
    </Drawing>
    <Gridlines plot={plot}/>
    <Months plot={plot}/>
    if outcome.establishing is some(wait) {
      <Weeks plot={plot} stretch={wait} kind="establishing"/>
      <span class="wait-label">"Establishing"</span>
    }
    <Names plot={plot} wishes={part_names(outcome)} lines={[demand, before, after]}/>
  </div>
}

fn part_names(outcome: Outcome) -> List<Wish> {
  (demand, before, after) = (outcome.before.demand, outcome.before.supply, outcome.after.supply)
  [
    Wish.for_band("Gained", :gain, before, lesser(after, demand)),
    Wish.for_band("Lost", :loss, after, lesser(before, demand)),
    Wish.for_band("Still hay", :gap, greater(before, after), demand),
    Wish.for_line("Now", :old_sward, before, before),
    Wish.for_line("Reseeded", :growth, after, after),
    Wish.for_line("Needs", :demand, demand, apart(demand, after)),
  ]
}

fn apart(a: Curve, b: Curve) -> Curve { excess(greater(a, b), lesser(a, b)) }

view Caption(ledger: Ledger, has_wait: Bool) {
  "It gains " <span class="gain">"{words.days(ledger.gained)} of grazing"</span>
  if has_wait {
    ", and loses "
    if ledger.lost_establishing == 0 {
      <span>"none while it establishes"</span>
    } else {
      <span class="loss">"{words.days(ledger.lost_establishing)} while it establishes"</span>
    }
  }
  ". "
  if ledger.lost_otherwise > 0 {
    "It loses " <span class="loss">{words.days(ledger.lost_otherwise)}</span>
    " in other weeks, when the old sward would have grown more. "
  }
  {hay_sentence(ledger)}
}

fn hay_sentence(ledger: Ledger) -> Text {
  after = words.days(ledger.hay_after)
  if ledger.net() == 0 { return "Hay stays at {after}." }
  moves = if ledger.net() > 0 { "falls" } else { "rises" }
  "Hay {moves} from {words.figure(ledger.hay_before)} to {after}."
}

// A spring sowing can cost few grazing days, and still take much of the hay crop.
fn spare_sentence(outcome: Outcome) -> Text {
  before = words.weight(outcome.before.kg_spare_in(whole_year))
  after = words.weight(outcome.after.kg_spare_in(whole_year))
  "That leaves {after} to spare in the good weeks, against {before} now."
}
