// Her sowings, and what they'd come to.
import browser
import ../charts/plot { Plot }
import ../charts/whole_farm { plan_scale }
import ../rules/budget { DayTenths }
import ../rules/outlook { days_saved }
import ../state/browsing
import ../state/my_plan
import ../state/planning
import ../words
import ./plan_year { PlanYear }
import ./sowing_table { SowingTable }

pub view YourPlan() {
  <section class="plan" aria-labelledby="plan-title">
    <header>
      <h2 id="plan-title" tabindex="-1">"Your plan"</h2>
      if planning.has_plan {
        <p class="total" role="status">{total(days_saved(planning.years))}</p>
      }
    </header>
    if planning.has_plan {
      <SowingTable schedule={planning.schedule}/>
      <Years/>
    } else {
      <p class="start">"To start one, open a forage and press “Add to plan”."</p>
    }
  </section>
}

// A toast can offer this while she has another trial open.
pub fn go_to_plan() {
  browsing.close_trial()
  Window.focus("plan-title")
  Window.scroll_to("plan-title")
}

view Years() {
  live plot = Plot { scale: plan_scale(planning.years + [planning.settled]) }

  <p class="guide">
    "Days gained and lost are against your farm as you entered it, which is the dashed line. "
    "A forage is sown again when its years are up. The charts share one scale."
  </p>
  <div class="plan-years">
    for i, year in planning.years key i { <PlanYear outlook={year} plot={@plot}/> }
    <PlanYear class="apart" outlook={planning.settled} plot={@plot}/>
  </div>
}

fn total(saved: DayTenths) -> Text {
  if saved == 0 { return "The five years save no hay in all, and cost none." }
  "The five years {if saved > 0 { "save" } else { "cost" }} {words.days(saved.abs())} of hay in all."
}

// The plan is far down the page, so this is drawn at the top.
pub view UnreadablePlan() {
  if my_plan.is_unreadable {
    <p class="alert danger" role="alert">
      "Your saved plan couldn’t be read, so your farm is shown without it."
    </p>
  }
}
