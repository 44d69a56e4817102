// A forage tried in one paddock, with its sowing year beside a settled one.
import icons { Icon }
import widgets/dialog
import ../charts/plot { Plot }
import ../charts/whole_farm { trial_scale }
import ../rules/calendar { start_date }
import ../rules/forage { Forage }
import ../rules/trial { Site }
import ../state/browsing
import ../state/planning
import ../words
import ./add_to_plan { AddToPlan }
import ./paddock_picker { PaddockPicker }
import ./paddock_table { PaddockTable }
import ./plan_note { PlanNote }
import ./trial_year { TrialYear }

pub view TrialDialog(forage: Forage, site: Site) {
  <dialog.Dialog class="trial" aria-labelledby="trial-title" on.close={browsing.close_trial()}>
    <div class="heading">
      <div>
        <h2 id="trial-title">"{forage.name} in {site.paddock.name}"</h2>
        <p class="traits">"{words.traits(forage)} · Illustrative numbers"</p>
        <p class="note">{forage.note}</p>
      </div>
      <PaddockPicker label="Try it in" chosen={site.paddock}/>
      <button class="ghost icon" aria-label="Close" autofocus on.click={browsing.close_trial()}>
        <Icon name={icons.x}/>
      </button>
    </div>
    if not forage.suits(site.paddock) {
      <p class="unsuited" role="alert">
        "{site.paddock.name} is {site.paddock.drainage.ground} ground, which doesn’t suit this forage. Expect less than these figures show."
      </p>
    }
    <AddToPlan forage={forage} paddock={site.paddock}/>
    <PlanNote site={site}/>
    <BothYears forage={forage} site={site}/>
    <h3>"Which field is best for it?"</h3>
    if planning.has_plan {
      <p class="rows-note">
        "Each row counts your plan for the other paddocks, and is against its own old sward."
      </p>
    }
    <PaddockTable forage={forage} chosen={site.paddock}/>
    <p class="promise">"This is only a trial. Your farm’s figures stay as you entered them."</p>
  </dialog.Dialog>
}

// Both charts run from the day of sowing, on one scale, so they read as one year after another.
view BothYears(forage: Forage, site: Site) {
  live sowing = site.sowing_year(forage)
  live settled = site.settled_year(forage)
  live plot = Plot { scale: trial_scale(@sowing, @settled), first_week: forage.establishing.first }
  live counts_plan = planning.schedule.any(it => it.paddock.id != site.paddock.id)

  <div class="years">
    <TrialYear
      class="sowing"
      title="The sowing year"
      outcome={@sowing}
      plot={@plot}
      counts_plan={@counts_plan}
    >
      {sowing_dates(forage)}
    </TrialYear>
    <TrialYear
      class="settled"
      title="A settled year"
      outcome={@settled}
      plot={@plot}
      counts_plan={@counts_plan}
    >
      if forage.is_annual() {
        "It has to be sown again, so every year has the same wait."
      } else {
        "It’s at full yield from year 2, and is spent after year {forage.years}."
      }
    </TrialYear>
  </div>
}

fn sowing_dates(forage: Forage) -> Text {
  (sown, grazed) = (forage.establishing.first, forage.first_grazing())
  dates = "Sown {start_date(sown)} and first grazed {start_date(grazed)}"
  if forage.first_year_percent == 100 {
    "{dates}."
  } else {
    "{dates}, at {forage.first_year_percent}% of its full yield."
  }
}
