// The one control in a trial that saves anything.
import widgets/toasts
import ../rules/farm { Paddock }
import ../rules/forage { Forage }
import ../state/browsing
import ../state/my_plan
import ./your_plan { go_to_plan }

pub view AddToPlan(forage: Forage, paddock: Paddock) {
  live planned = my_plan.current.sowing_in(paddock)

  <div class="add-to-plan row">
    match @planned {
      none => {
        <button class="primary" on.click={add(forage, paddock)}>"Add to plan"</button>
        <p>"It goes in for year 1, and you can move it."</p>
      }
      some(sowing) if sowing.entry == forage.entry => {
        <button disabled>"In your plan"</button>
        <p>"It’s planned for year {sowing.year}."</p>
      }
      some(sowing) => {
        <button class="primary" on.click={add(forage, paddock)}>
          "Add to plan, replacing {sowing.entry.forage().name}"
        </button>
        <p>"The sowing stays in year {sowing.year}."</p>
      }
    }
  </div>
}

action add(forage: Forage, paddock: Paddock) {
  overlap if running

  my_plan.add(paddock.id, forage.entry)
  browsing.close_trial()
  if await toasts.show_with_button("Planned {forage.name} in {paddock.name}.", "See the plan") {
    go_to_plan()
  }
}
