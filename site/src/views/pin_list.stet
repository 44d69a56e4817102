// The pinned results, side by side, each in its own paddock.
import browser
import ../charts/plot { Plot }
import ../state/browsing
import ../state/pinning
import ../state/planning
import ./forage_card { ForageCard }

pub view PinList(plot: Plot) {
  if not pinning.pinned.is_empty() {
    <section class="pins" aria-labelledby="pins-title">
      <header>
        <h3 id="pins-title" tabindex="-1">"Pinned"</h3>
        <p>
          "Each is in its own paddock, against that paddock’s old sward."
          if planning.has_plan { " Each counts your plan for the other paddocks." }
        </p>
      </header>
      <ul class="cards">
        for i, pinned in pinning.pinned {
          <ForageCard
            class="pin"
            title="{pinned.prospect.forage.name} in {pinned.site.paddock.name}"
            prospect={pinned.prospect}
            site={pinned.site}
            plot={plot}
            is_first={i == 0}
            on.open={browsing.open_in_its_paddock(pinned.prospect)}
            on.unpin={keep_focus()}
          />
        }
      </ul>
    </section>
  }
}

// The button that she pressed has gone with its pin.
fn keep_focus() {
  Window.focus(if pinning.pinned.is_empty() { "results-title" } else { "pins-title" })
}
