// What she's looking for. None of it is saved, and none of it can change her farm.
import ../rules/calendar { Month, Stretch, whole_year }
import ./my_farm

var chosen_weeks: Stretch? = none

// The weeks under a drag that isn't over. They're kept apart, so that giving it up loses nothing.
var brushing: Stretch? = none

// Until she chooses, the page asks about August, or else about her worst gap.
live suggested_weeks = my_farm.feed.gap_at(Month.august.middle_week())
  else my_farm.gaps.max_by(gap => my_farm.feed.hay_in(gap))
  else whole_year

pub live stretch = @brushing else @chosen_weeks else @suggested_weeks

pub fn choose_weeks(weeks: Stretch) { (@chosen_weeks, @brushing) = (weeks, none) }

pub fn preview_weeks(weeks: Stretch?) { @brushing = weeks }
