// The words on the year chart, which take the place of a legend.
import ../charts/frame { Label, Leader }
import ../charts/plot { Plot }
import ../charts/year_placement { Callout, NameSpot, place }
import ../rules/budget { Budget }
import ../words

pub view YearNotes(plot: Plot, feed: Budget) {
  live labels = place(feed, plot)

  <LineName plot={plot} spot={@labels.grass} class="growth">"Grass grown"</LineName>
  <LineName plot={plot} spot={@labels.flock}>"Flock’s needs"</LineName>
  if @labels.spare is some(note) {
    <Label
      plot={plot}
      week={note.week}
      amount={note.amount}
      class="growth aside centered"
      class.tight={note.is_tight}
    >
      <span>"Grass to"</span> " spare"
    </Label>
  }
  for callout in @labels.callouts { <GapNote plot={plot} feed={feed} callout={callout}/> }
}

view LineName(plot: Plot, spot: NameSpot, children: view(), ...Label) {
  <Label
    plot={plot}
    week={spot.week}
    amount={spot.amount}
    class.below={spot.is_below}
    class.wraps={spot.can_wrap}
    ...
  >
    children()
  </Label>
}

view GapNote(plot: Plot, feed: Budget, callout: Callout) {
  <Leader plot={plot} week={callout.week} from={callout.amount} to={callout.points_to} tone={:gap}/>
  <Label plot={plot} week={callout.week} amount={callout.amount} class="gap callout">
    "{words.days(feed.hay_in(callout.gap))} of hay" <small>{callout.gap.label()}</small>
  </Label>
}
