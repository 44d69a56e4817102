// The words on the year chart, which take the place of a legend.
import ../charts/frame { Label, Leader, LineName, label_height, name_spot }
import ../charts/notes { Aside, Callout }
import ../charts/plot { Plot }
import ../rules/budget { Budget }
import ../rules/calendar { Week }
import ../rules/curve { by_week }
import ../words

pub view YearNotes(plot: Plot, feed: Budget) {
  live callouts = notes.callouts(feed)

  <LineNames plot={plot} feed={feed} week={notes.naming_week(feed, @callouts)}/>
  for callout in @callouts { <GapNote plot={plot} feed={feed} callout={callout}/> }
}

view LineNames(plot: Plot, feed: Budget, week: Week) {
  (grown, eaten) = (feed.supply[week], feed.demand[week])

  <LineName plot={plot} line={feed.supply} week={week} is_lower={grown < eaten} class="growth">
    "Grass grown"
  </LineName>
  <LineName plot={plot} line={feed.demand} week={week} is_lower={grown >= eaten}>
    "Flock’s needs"
  </LineName>
  if spare_note(plot, feed, week) is some(note) {
    <Label
      plot={plot}
      week={note.week}
      amount={note.amount}
      class="growth aside centered"
      class.tight={note.is_tight}
    >
      <span>"Grass to"</span> " spare"
    </Label>
  }
}

// It goes between the lines' names, if they're well apart.
fn spare_note(plot: Plot, feed: Budget, week: Week) -> Aside? {
  if plot.down(feed.demand[week]) - plot.down(feed.supply[week]) <= 2.0 * label_height {
    return none
  }

  // A small flock's line is named from above, where the spare grass is.
  (amount, is_below) = name_spot(plot, feed.demand, week, true)
  name_top = if is_below { 0 } else { amount + plot.scale.top / 10 }
  notes.aside(by_week(it => max(feed.demand[it], name_top)), feed.supply, plot.scale, week)
}

view GapNote(plot: Plot, feed: Budget, callout: Callout) {
  week = callout.week
  height = min(callout.height + plot.scale.top / 20, plot.scale.top * 17 / 20)
  mid_gap = (feed.supply[week] + feed.demand[week]) / 2

  <Leader plot={plot} week={week} from={height} to={mid_gap} tone={:gap}/>
  <Label plot={plot} week={week} amount={height} class="gap callout">
    "{words.days(feed.hay_in(callout.gap))} of hay" <small>{callout.gap.label()}</small>
  </Label>
}
