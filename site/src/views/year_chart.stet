// The main chart: a year of grass against a year of appetite.
import ../charts/frame { Drawing, Gridlines, Label, Months, Weeks }
import ../charts/plot { Band, Plot }
import ../charts/whole_farm { year_scale }
import ../state/browsing
import ../state/my_farm
import ./brush { Brush }
import ./year_notes { YearNotes }

pub view YearChart() {
  live feed = my_farm.feed
  live plot = Plot { scale: year_scale(@feed) }

  <figure class="year-chart">
    <div class="plot">
      <Drawing description="The grass grown and the feed needed in each week of the year">
        <path class="eaten" d={@plot.area(@feed.supply)}/>
        <path class="spare" d={@plot.band(Band { lower: @feed.demand, upper: @feed.supply })}/>
        <path class="gap" d={@plot.band(Band { lower: @feed.supply, upper: @feed.demand })}/>
        <path class="line demand" d={@plot.line(@feed.demand)}/>
        <path class="line growth" d={@plot.line(@feed.supply)}/>
      </Drawing>
      <Gridlines plot={@plot}/>
      <Months plot={@plot}/>
      <Weeks plot={@plot} stretch={browsing.stretch} kind="chosen"/>
      <Label
        plot={@plot}
        week={browsing.stretch.middle()}
        amount={@plot.scale.top}
        class="chosen-dates"
      >
        {browsing.stretch.label()}
      </Label>
      <YearNotes plot={@plot} feed={@feed}/>
      <Brush/>
    </div>
    <figcaption>
      <strong>"Drag across the chart"</strong> ", or pick a shaded gap, to find what grows then."
    </figcaption>
  </figure>
}
