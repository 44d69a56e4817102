// The farmer's own figures, which are saved in her browser. Only the functions here can change
// them. A paddock that goes takes its sowing out of the plan.
import storage
import widgets/dialog
import widgets/toasts
import ../rules/budget { Budget }
import ../rules/edits { edited_flock, edited_paddock }
import ../rules/farm { Farm, Flock, Paddock }
import ../rules/presets { example_farm, is_as_it_came, remove_example_paddocks }
import ./leaving
import ./my_plan

live saved = storage.slot("farm", example_farm())

pub live figures = @saved.value
pub live is_example = @figures == example_farm()
pub live has_example_paddocks = @figures.paddocks.any(is_as_it_came)
pub live is_unreadable = @saved.is_unreadable
pub live feed = Budget.of_farm(@figures)
pub live gaps = @feed.gaps()

// If the browser has refused a save, her figures are only in this tab.
live guard = leaving.guard_unsaved(@saved.has_failed)

pub fn save_flock(opened: Flock, entered: Flock) {
  @saved.change(it => it.flock = edited_flock(it.flock, opened, entered))
}

// One that's new, or that another tab has removed, goes in just as she entered it.
pub fn save_paddock(opened: Paddock?, entered: Paddock) {
  @saved.change(it => {
    var paddock = entered
    if opened is some(before)
        and it.paddocks.first_where(other => other.id == entered.id) is some(stored) {
      paddock = edited_paddock(stored, before, entered)
    }

    it.put(paddock)
  })
}

pub action remove_paddock(id: Text) {
  overlap if running

  (paddock, position) = @saved.change(it => it.remove(id)) else return
  sowing = my_plan.remove(id)
  if await toasts.show_with_button("Removed {paddock.name}.", "Undo") {
    @saved.change(it => it.put_back(paddock, position))
    if sowing is some(removed) { my_plan.put_back(id, removed) }
  }
}

// None of her own figures are lost, so this doesn't ask first.
pub fn clear_example() {
  removed = @saved.change(it => remove_example_paddocks(edit it))
  for paddock in removed { _ = my_plan.remove(paddock.id) }
}

pub action restore_example() {
  skip if running

  if await dialog.confirm(
    "Go back to the example farm?",
    detail: "Your flock and paddocks will be erased, and your plan will be emptied.",
    accept: "Erase my figures",
    is_destructive: true,
  ) {
    @saved.set(example_farm())
    my_plan.clear()
  }
}
