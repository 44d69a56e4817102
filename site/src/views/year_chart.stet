// The main chart: a year of grass against a year of appetite.
import ../charts/frame { Drawing, Gridlines, Months }
import ../charts/plot { Plot }
import ../charts/scale { Scale }
import ../state/my_farm

pub view YearChart() {
  live feed = my_farm.feed
  live plot = Plot { scale: Scale.fitting([@feed.supply, @feed.demand]) }

  <figure class="year-chart">
    <div class="plot">
      <Drawing description="The grass grown and the feed needed in each week of the year">
        <path class="eaten" d={@plot.area(@feed.supply)}/>
        <path class="spare" d={@plot.band(@feed.demand, @feed.supply)}/>
        <path class="gap" d={@plot.band(@feed.supply, @feed.demand)}/>
        <path class="line demand" d={@plot.line(@feed.demand)}/>
        <path class="line growth" d={@plot.line(@feed.supply)}/>
      </Drawing>
      <Gridlines plot={@plot}/>
      <Months plot={@plot}/>
    </div>
  </figure>
}
