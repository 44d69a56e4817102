// The forages that grow in the chosen weeks.
import ../charts/multiples { shared_scale }
import ../charts/plot { Plot }
import ../rules/calendar { Stretch }
import ../rules/trial { Site }
import ../state/browsing
import ../state/my_farm
import ../words
import ./best_bet { BestBet }
import ./facet_list { FacetList }
import ./forage_card { ForageCard }
import ./paddock_picker { PaddockPicker }

pub view Results(site: Site) {
  live plot = Plot { scale: shared_scale(site, browsing.candidates) }

  <section class="catalog" aria-labelledby="results-title">
    <header>
      <h2 id="results-title" aria-live="polite">
        {title(browsing.results.size, browsing.stretch)}
      </h2>
      <p class="shortfall">{shortfall(browsing.stretch)}</p>
    </header>
    <div class="narrowing">
      <PaddockPicker label="Sown in" chosen={site.paddock}/>
      <FacetList/>
    </div>
    <div>
      if my_farm.feed.hay_in(browsing.stretch) > 0 and not browsing.results.is_empty() {
        <BestBet/>
      }
      <p class="guide">
        "Open one to try it. Figures are grazing days gained or lost, after taking away the old sward. The charts and “these weeks” are for a settled year, and the charts share one scale. "
        <em>"All forage numbers are illustrative."</em>
      </p>
      if browsing.results.is_empty() {
        <div class="empty">
          <p>"Nothing that grows in these weeks fits all of your choices."</p>
          <button on.click={browsing.clear_facets()}>"Clear the filters"</button>
        </div>
      }
      <ul>
        for i, candidate in browsing.results key candidate.forage.name {
          <ForageCard candidate={candidate} site={site} plot={@plot} is_first={i == 0}/>
        }
      </ul>
    </div>
  </section>
}

fn title(count: Int, stretch: Stretch) -> Text {
  noun = if browsing.is_narrowed { "matching forage" } else { "forage" }
  forages = count.with_noun("{noun} grows", "{noun}s grow")
  if stretch.is_whole_year() {
    "{forages} at some time of year"
  } else {
    "{forages} from {stretch.label()}"
  }
}

fn shortfall(stretch: Stretch) -> Text {
  hay = my_farm.feed.hay_in(stretch)
  if hay == 0 { return "You need no hay then, so there are no days to gain." }
  "You’re {words.weight(my_farm.feed.kg_short_in(stretch))} short then, which is {words.days(hay)} of hay."
}
