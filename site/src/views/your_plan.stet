// Her sowings, and what they'd come to.
import ../state/my_plan
import ../state/planning
import ./sowing_table { SowingTable }

pub view YourPlan() {
  <section class="plan" aria-labelledby="plan-title">
    <header><h2 id="plan-title" tabindex="-1">"Your plan"</h2></header>
    if planning.has_plan {
      <SowingTable schedule={planning.schedule}/>
    } else {
      <p class="start">"To start one, open a forage and press “Add to plan”."</p>
    }
  </section>
}

// The plan is far down the page, so this is drawn at the top.
pub view UnreadablePlan() {
  if my_plan.is_unreadable {
    <p class="alert danger" role="alert">
      "Your saved plan couldn’t be read, so your farm is shown without it."
    </p>
  }
}
