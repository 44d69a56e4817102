// Her plan, which is saved in her browser apart from her farm. Only the functions here can change
// it, and they can't change anything else.
import storage
import ../rules/catalog { Entry }
import ../rules/plan { Plan, Sowing, Year }
import ./leaving

live saved = storage.slot("plan", Plan())

pub live current = @saved.value
pub live is_unreadable = @saved.is_unreadable

// If the browser has refused a save, her plan is only in this tab.
live guard = leaving.guard_unsaved(@saved.has_failed)

pub fn add(id: Str, entry: Entry) { @saved.change(it => it.add(id, entry)) }

pub fn move(id: Str, year: Year) { @saved.change(it => it.move(id, year)) }

// Gives what `put_back` needs to undo it.
pub fn remove(id: Str) -> Sowing? { @saved.change(it => it.remove(id)) }

pub fn put_back(id: Str, sowing: Sowing) { @saved.change(it => it.put_back(id, sowing)) }

pub fn clear() { @saved.set(Plan()) }
