// The story of the farm's year, in a headline and a sentence or two.
import ../rules/calendar { Stretch, whole_year }
import ../state/my_farm
import ../words

pub view Headline() {
  live farm = my_farm.figures
  live hay = my_farm.feed.hay_in(whole_year)

  <hgroup class="headline">
    <h2>{title(my_farm.gaps)}</h2>
    <p>
      "A flock of {@farm.flock.ewes.with_noun("ewe", "ewes")} on {words.hectares(@farm.area())} needs "
      if @hay == 0 { "no hay." } else { <mark>"{words.days(@hay)} of hay"</mark> " a year." }
    </p>
  </hgroup>
}

fn title(gaps: [Stretch]) -> Text {
  match gaps {
    [] => "The grass lasts all year"
    [gap] if gap.is_whole_year() => "The grass runs short all year"
    [_] => "The grass runs short once a year"
    [_, _] => "The grass runs short twice a year"
    else => "The grass runs short {gaps.size} times a year"
  }
}
