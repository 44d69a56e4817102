// One result, or a pin. Her gap is stacked on the old sward, so a curve has to clear that before it
// fills any.
import icons { Icon }
import ../charts/frame { Drawing, Gridlines, Months, Names, Weeks }
import ../charts/plot { Band, Plot }
import ../charts/reseeding { Reseeding }
import ../charts/reseeding_placement { Wish }
import ../rules/curve { Curve, by_week }
import ../rules/pins { Pin }
import ../rules/prospect { Prospect }
import ../rules/trial { Site }
import ../state/browsing
import ../words
import ./change { Change }
import ./pin_button { PinButton }

// As in a newspaper, only the first small chart of a list names its parts.
pub view ForageCard(
  title: Str,
  prospect: Prospect,
  site: Site,
  plot: Plot,
  is_first: Bool,
  on.open,
  on.unpin,
  ...li,
) {
  live forage = prospect.forage
  live pin = Pin { paddock_id: site.paddock.id, entry: @forage.entry }

  <li class="forage-card" ...>
    <h3>
      <button class="plain" aria-label="Try {title}" on.click={on.open()}>
        {title} <Icon name={icons.arrow_up_right}/>
      </button>
    </h3>
    <p class="traits">{words.traits(@forage)}</p>
    <SmallChart
      name={@forage.name}
      new_growth={prospect.new_growth}
      site={site}
      plot={plot}
      has_names={is_first}
    />
    <dl>
      <div class="main">
        <dt>"These weeks"</dt>
        <dd><Change days={prospect.in_stretch}/></dd>
      </div>
      <div><dt>"Sowing year"</dt> <dd><Change days={prospect.sowing_year}/></dd></div>
      <div><dt>"Settled year"</dt> <dd><Change days={prospect.settled_year}/></dd></div>
    </dl>
    if not @forage.suits(site.paddock) {
      <p class="unsuited">"Not for {site.paddock.drainage.ground} ground"</p>
    }
    <PinButton pin={@pin} name={title} on.unpin={on.unpin()}/>
  </li>
}

view SmallChart(name: Str, new_growth: Curve, site: Site, plot: Plot, has_names: Bool) {
  live growth = Reseeding { needed: site.needed(), before: site.old_sward, after: new_growth }

  <div class="plot small-chart">
    <Drawing description="{name}’s growth in {site.paddock.name}, over your gap">
      <path class="eaten" d={plot.area(site.old_sward)}/>
      <path class="gap" d={plot.band(@growth.gap_under_gain())}/>
      <path class="gain" d={plot.band(@growth.gain())}/>
      <path class="loss" d={plot.band(@growth.loss())}/>
      <path class="line old" d={plot.line(site.old_sward)}/>
      <path class="line growth" d={plot.line(new_growth)}/>
    </Drawing>
    <Gridlines plot={plot}/>
    <Months plot={plot}/>
    <Weeks plot={plot} stretch={browsing.stretch} kind="chosen"/>
    if has_names {
      <Names plot={plot} wishes={part_names(@growth)} lines={[new_growth, site.old_sward]}/>
    }
  </div>
}

fn part_names(growth: Reseeding) -> List<Wish> {
  (sward, loss) = (Band { lower: by_week(_ => 0), upper: growth.before }, growth.loss())
  [
    Wish.for_band("Filled", :gain, growth.gain()),
    Wish.for_band("Your gap", :gap, growth.gap()),
    Wish.for_line("New growth", :growth, growth.after, growth.after),
    Wish.for_band("Old sward", :old_sward, sward).beneath(loss),
    Wish.for_band("Lost", :loss, loss),
  ]
}
