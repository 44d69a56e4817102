import ./views/headline { Headline }
import ./views/year_chart { YearChart }

view Page() {
  <div class="page">
    <header class="masthead">
      <h1>"Forage for the Hungry Weeks"</h1>
      <p>"Which field to reseed, and with what, to feed less hay"</p>
    </header>
    <main>
      <div class="lead">
        <section aria-label="Your year">
          <Headline/>
          <YearChart/>
        </section>
      </div>
    </main>
  </div>
}
