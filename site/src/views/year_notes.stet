// The words on the year chart, which take the place of a legend.
import ../charts/frame { Label, Leader }
import ../charts/notes { Aside, Callout, NameSpot }
import ../charts/plot { Plot }
import ../rules/budget { Budget }
import ../rules/calendar { Week }
import ../rules/curve { by_week }
import ../words

// The share of a chart's height, in percent, that a label needs.
const label_height = 12.0

pub view YearNotes(plot: Plot, feed: Budget) {
  live callouts = notes.callouts(feed)

  <LineNames plot={plot} feed={feed} week={notes.naming_week(feed, @callouts)}/>
  for callout in @callouts { <GapNote plot={plot} feed={feed} callout={callout}/> }
}

view LineNames(plot: Plot, feed: Budget, week: Week) {
  upper = notes.upper_name(feed, plot.scale, week)
  (grass, flock) = if feed.supply[week] < feed.demand[week] {
    (notes.lower_name(feed.supply, feed.demand, plot.scale, week), upper)
  } else {
    (upper, notes.lower_name(feed.demand, feed.supply, plot.scale, week))
  }

  <LineName plot={plot} spot={grass} class="growth">"Grass grown"</LineName>
  <LineName plot={plot} spot={flock}>"Flock’s needs"</LineName>
  if spare_note(plot, feed, week, flock) is some(note) {
    <Label
      plot={plot}
      week={note.week}
      amount={note.amount}
      class="growth aside centered"
      class.tight={note.is_tight}
    >
      <span>"Grass to"</span> " spare"
    </Label>
  }
}

view LineName(plot: Plot, spot: NameSpot, children: view(), ...Label) {
  <Label
    plot={plot}
    week={spot.week}
    amount={spot.amount}
    class.below={spot.is_below}
    class.wraps={spot.can_wrap}
    ...
  >
    children()
  </Label>
}

// It goes between the lines' names, if they're well apart.
fn spare_note(plot: Plot, feed: Budget, week: Week, flock: NameSpot) -> Aside? {
  if plot.down(feed.demand[week]) - plot.down(feed.supply[week]) <= 2.0 * label_height {
    return none
  }

  // A small flock's line is named from above, where the spare grass is.
  name_top = if flock.is_below { 0 } else { flock.amount + notes.name_height(plot.scale) }
  notes.aside(by_week(it => max(feed.demand[it], name_top)), feed.supply, plot.scale, week)
}

view GapNote(plot: Plot, feed: Budget, callout: Callout) {
  week = callout.week
  height = min(callout.height + plot.scale.top / 20, plot.scale.top * 17 / 20)
  mid_gap = (feed.supply[week] + feed.demand[week]) / 2

  <Leader plot={plot} week={week} from={height} to={mid_gap} tone={:gap}/>
  <Label plot={plot} week={week} amount={height} class="gap callout">
    "{words.days(feed.hay_in(callout.gap))} of hay" <small>{callout.gap.label()}</small>
  </Label>
}
