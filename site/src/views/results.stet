// The forages that grow in the chosen weeks.
import ../charts/multiples { shared_scale }
import ../charts/plot { Plot }
import ../rules/budget { DayTenths }
import ../rules/calendar { Stretch }
import ../rules/trial { Site }
import ../state/browsing
import ../state/my_farm
import ../state/pinning
import ../state/planning
import ../words
import ./best_bet { Advice }
import ./facet_list { FacetList }
import ./forage_card { ForageCard }
import ./paddock_picker { PaddockPicker }
import ./pin_list { PinList }
import ./plan_note { PlanNote }
import ./your_plan { go_to_plan }

pub view Results(site: Site) {
  live plot = Plot { scale: shared_scale(site, browsing.prospects, pinning.pinned) }
  live hay_left = planning.settled.after.hay_in(browsing.stretch)

  <section class="catalog" aria-labelledby="results-title">
    <header>
      <h2 id="results-title" tabindex="-1" aria-live="polite">
        {title(browsing.results.size, browsing.stretch)}
      </h2>
      <p class="shortfall">{shortfall(browsing.stretch, @hay_left)}</p>
      if planning.has_plan {
        <button class="link" on.click={go_to_plan()}>"Go to your plan"</button>
      }
    </header>
    <div class="narrowing">
      <PaddockPicker label="Sown in" chosen={site.paddock}/>
      <FacetList/>
    </div>
    <div>
      <Advice hay_left={@hay_left}/>
      <PinList plot={@plot}/>
      <PlanNote site={site}/>
      <p class="guide">
        "Open one to try it. Figures are grazing days gained or lost, after taking away the old sward. The charts and “these weeks” are for a settled year, and the charts share one scale. "
        <em>"All forage numbers are illustrative."</em>
      </p>
      if browsing.results.is_empty() {
        <div class="empty">
          <p>"Nothing that grows in these weeks fits all of your choices."</p>
          <button on.click={browsing.clear_facets()}>"Clear the filters"</button>
        </div>
      }
      <ul class="cards">
        for i, prospect in browsing.results key prospect.forage.name {
          <ForageCard
            class="result"
            title={prospect.forage.name}
            prospect={prospect}
            site={site}
            plot={@plot}
            is_first={i == 0}
            on.open={browsing.open_trial(prospect.forage)}
          />
        }
      </ul>
    </div>
  </section>
}

fn title(count: Int, stretch: Stretch) -> Text {
  noun = if browsing.is_narrowed { "matching forage" } else { "forage" }
  forages = count.with_noun("{noun} grows", "{noun}s grow")
  if stretch.is_whole_year() {
    "{forages} at some time of year"
  } else {
    "{forages} from {stretch.label()}"
  }
}

fn shortfall(stretch: Stretch, hay_left: DayTenths) -> Text {
  hay = my_farm.feed.hay_in(stretch)
  short = "You’re {words.weight(my_farm.feed.kg_short_in(stretch))} short then, which is {words.days(hay)} of hay."
  if not planning.has_plan {
    return if hay == 0 { "You need no hay then, so there are no days to gain." } else { short }
  }

  // A plan can leave hay in weeks that need none now.
  left = if hay_left == 0 { "none" } else { words.days(hay_left) }
  "{if hay == 0 { "Without your plan, you need no hay then." } else { short }} Your settled plan leaves {left}."
}
