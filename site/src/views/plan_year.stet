// One year of the plan: the whole farm's chart, its hay, and the days gained and lost.
import ../charts/frame { Label, Weeks }
import ../charts/plot { Plot }
import ../charts/reseeding { Reseeding }
import ../rules/budget { DayTenths }
import ../rules/calendar { runs }
import ../rules/outlook { Outlook }
import ../state/browsing
import ../words
import ./change { Change }
import ./farm_chart { FarmChart }

pub view PlanYear(outlook: Outlook, plot: Plot, ...figure) {
  live ledger = outlook.ledger()
  live title = if outlook.period is :year(year) { "Year {year}" } else { "A settled year" }

  <figure class="plan-year" ...>
    <h3>{@title} " " <Change days={@ledger.net()}/></h3>
    <FarmChart
      class="plan-chart"
      title={@title}
      subject={:plan}
      growth={Reseeding.of_farm(outlook.before, outlook.after)}
      waits={runs(week => outlook.is_establishing(week))}
      plot={plot}
    >
      <Weeks plot={plot} stretch={browsing.stretch} kind="chosen"/>
      <Label
        plot={plot}
        week={browsing.stretch.middle()}
        amount={plot.scale.top}
        class="your-weeks"
      >
        "Your weeks"
      </Label>
    </FarmChart>
    <figcaption>
      <p class="hay">
        <strong>"{words.days(@ledger.hay_after)} of hay"</strong>
        ", with {words.figure(outlook.after.hay_in(browsing.stretch))} in your weeks."
      </p>
      <dl>
        <Days label="Gained" days={@ledger.gained} tone="gain"/>
        <Days label="Lost establishing" days={@ledger.lost_establishing} tone="loss"/>
        <Days label="Lost in other weeks" days={@ledger.lost_otherwise} tone="loss"/>
      </dl>
      if outlook.period is :settled {
        <p class="setting">"Every sowing is settled here. It isn’t one of the five years."</p>
      }
    </figcaption>
  </figure>
}

view Days(label: Str, days: DayTenths, tone: Literal) {
  <div>
    <dt>{label}</dt>
    <dd>
      <span class={if days > 0 { tone } else { "" }}>
        {words.days(days)}
      </span>
    </dd>
  </div>
}
