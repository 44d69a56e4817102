// Her plan, which is saved in her browser apart from her farm. Only the functions here can change
// it, and they can't change anything else.
import router
import storage
import ../rules/catalog { Entry }
import ../rules/plan { Plan, Sowing, Year }

live saved = storage.slot("plan", Plan())

pub live current = @saved.value
pub live is_unreadable = @saved.is_unreadable

// If the browser has refused a save, her plan is only in this tab.
task guard_unsaved {
  run while @saved.has_failed

  await router.ask_before_leaving("Leave without saving?")
}

pub fn add(id: Str, entry: Entry) { @saved.change(it => it.add(id, entry)) }

pub fn move(id: Str, year: Year) { @saved.change(it => it.move(id, year)) }

// Gives what `put_back` needs to undo it.
pub fn remove(id: Str) -> Sowing? { @saved.change(it => it.remove(id)) }

pub fn put_back(id: Str, sowing: Sowing) { @saved.change(it => it.put_back(id, sowing)) }

pub fn clear() { @saved.set(Plan()) }
