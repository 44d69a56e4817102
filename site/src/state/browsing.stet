// What she's looking for. None of it is saved, and none of it can change her farm.
import ../rules/calendar { Month, Stretch, whole_year }
import ../rules/catalog
import ../rules/forage { Forage }
import ../rules/prospect { Prospect, prospects_in }
import ../rules/search { Choice, Facets }
import ../rules/trial
import ./my_farm
import ./my_plan

pub var on_trial: Forage? = none
pub var facets = Facets {}
var chosen_paddock: Text? = none
var chosen_weeks: Stretch? = none

// The weeks under a drag that isn't over. They're kept apart, so that giving it up loses nothing.
var brushing: Stretch? = none

// Until she chooses, the page asks about August, or else about her worst gap.
live suggested_weeks = my_farm.feed.gap_at(Month.august.middle_week())
  else my_farm.gaps.max_by(gap => my_farm.feed.hay_in(gap))
  else whole_year

pub live stretch = @brushing else @chosen_weeks else @suggested_weeks

pub live sites = trial.sites(my_farm.figures, plan: my_plan.current)

// It's the first paddock until she picks one, or if hers is removed.
pub live site = @sites.first_where(it => it.paddock.id == @chosen_paddock) else @sites.first()

// A trial is either on the screen or over, so none is waiting to spring open.
tested claim @on_trial is none or @site is not none

task end_stranded_trial {
  run while @site is none

  close_trial()
}

// The whole catalog, in that paddock.
pub live prospects: List<Prospect> =
  @site.map(it => prospects_in(it, catalog.forages, @stretch)) else []

// These are of all her paddocks, so what's listed doesn't depend on the one that she has picked.
pub live swards = my_farm.figures.paddocks.map(it => it.each_hectare())

pub live is_narrowed = @facets != Facets {}
pub live results = search.results(@prospects, @swards, @stretch, @facets)

pub fn choose(choice: Choice) { @facets = @facets.choosing(choice) }

pub fn clear_facets() { @facets = Facets {} }

pub fn choose_paddock(id: Str) { @chosen_paddock = id }

pub fn choose_weeks(weeks: Stretch) { (@chosen_weeks, @brushing) = (weeks, none) }

pub fn preview_weeks(weeks: Stretch?) { @brushing = weeks }

pub fn open_trial(forage: Forage) { @on_trial = forage }

// A pin or the best bet has its own paddock, which becomes the chosen one.
pub fn open_in_its_paddock(prospect: Prospect) {
  choose_paddock(prospect.paddock.id)
  open_trial(prospect.forage)
}

pub fn close_trial() { @on_trial = none }
