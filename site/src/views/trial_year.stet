// One year of a trial: the whole farm's chart, and a caption of the days gained and lost.
import ../charts/plot { Plot }
import ../charts/reseeding { Reseeding }
import ../rules/calendar { whole_year }
import ../rules/ledger { Ledger }
import ../rules/trial { Outcome }
import ../words
import ./change { Change }
import ./farm_chart { FarmChart }

// If it counts other paddocks' sowings, the farm that it starts from isn't the one that she has
// now.
pub view TrialYear(
  title: Str,
  outcome: Outcome,
  plot: Plot,
  counts_plan: Bool,
  children: view(),
  ...figure,
) {
  live ledger = outcome.ledger()

  <figure ...>
    <h3>{title} " " <Change days={@ledger.net()}/></h3>
    <p class="setting">children()</p>
    <FarmChart
      class="trial-chart"
      title={title}
      subject={if counts_plan { :trial_under_plan } else { :trial }}
      growth={Reseeding.of_farm(outcome.before, outcome.after)}
      waits={if outcome.establishing is some(wait) { [wait] } else { [] }}
      plot={plot}
    />
    <figcaption>
      <p class="caption"><Caption ledger={@ledger} has_wait={outcome.establishing is not none}/></p>
      <p class="spare">{spare_sentence(outcome, counts_plan)}</p>
    </figcaption>
  </figure>
}

view Caption(ledger: Ledger, has_wait: Bool) {
  "It gains " <span class="gain">"{words.days(ledger.gained)} of grazing"</span>
  if has_wait {
    ", and loses "
    if ledger.lost_establishing == 0 {
      <span>"none while it establishes"</span>
    } else {
      <span class="loss">"{words.days(ledger.lost_establishing)} while it establishes"</span>
    }
  }
  ". "
  if ledger.lost_otherwise > 0 {
    "It loses " <span class="loss">{words.days(ledger.lost_otherwise)}</span>
    " in other weeks, when the old sward would have grown more. "
  }
  {hay_sentence(ledger)}
}

fn hay_sentence(ledger: Ledger) -> Text {
  after = words.days(ledger.hay_after)
  if ledger.net() == 0 { return "Hay stays at {after}." }
  moves = if ledger.net() > 0 { "falls" } else { "rises" }
  "Hay {moves} from {words.figure(ledger.hay_before)} to {after}."
}

// A spring sowing can cost few grazing days, and still take much of the hay crop.
fn spare_sentence(outcome: Outcome, counts_plan: Bool) -> Text {
  before = words.weight(outcome.before.kg_spare_in(whole_year))
  after = words.weight(outcome.after.kg_spare_in(whole_year))
  when = if counts_plan { "before" } else { "now" }
  "That leaves {after} to spare in the good weeks, against {before} {when}."
}
