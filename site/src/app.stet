import widgets/dialog
import widgets/toasts
import ./state/browsing
import ./state/my_plan
import ./views/add_to_plan { AddToPlan }
import ./views/brush
import ./views/double_click { DoubleClickGuard }
import ./views/farm_panel { FarmPanel }
import ./views/headline { Headline }
import ./views/method { Method }
import ./views/results { Results }
import ./views/sowing_table { SowingTable }
import ./views/trial_dialog { TrialDialog }
import ./views/week_picker { WeekPicker }
import ./views/year_chart { YearChart }
import ./views/your_plan { UnreadablePlan, YourPlan }

// Outside the "Your farm" panel and its forms, nothing can be saved but these three changes to the
// plan, and only its own controls can make those. The limits in package.stet say which part of the
// page may make each change.
claim never uses Storage.set except [FarmPanel, my_plan.add, my_plan.move, my_plan.remove]
claim never uses Storage.set except [FarmPanel, AddToPlan, SowingTable]

view Page() {
  <div class="page" on.keydown.escape={brush.cancel()}>
    <header class="masthead">
      <h1>"Forage for the Hungry Weeks"</h1>
      <p>"Which field to reseed, and with what, to feed less hay"</p>
    </header>
    <main>
      <UnreadablePlan/>
      <div class="lead">
        <section aria-label="Your year">
          <Headline/>
          <YearChart/>
          <WeekPicker/>
        </section>
        <FarmPanel/>
      </div>
      if browsing.site is some(site) {
        <Results site={site}/>
        if browsing.on_trial is some(forage) { <TrialDialog forage={forage} site={site}/> }
      } else {
        <p class="empty">
          "Add a paddock, and the forages that you could sow in it will appear here."
        </p>
      }
      <YourPlan/>
    </main>
    <Method/>
  </div>
  <DoubleClickGuard/>
  <dialog.ConfirmDialog/>
  <toasts.ToastList/>
}
