// The farmer's own figures, which are saved in her browser. Only the functions here can change
// them.
import storage
import ../rules/budget { Budget }
import ../rules/farm { Flock }
import ../rules/presets { example_farm }

live saved = storage.slot("farm", example_farm())

pub live figures = @saved.value
pub live is_example = @figures == example_farm()
pub live is_unreadable = @saved.is_unreadable
pub live feed = Budget.of_farm(@figures)
pub live gaps = @feed.gaps()

pub fn save_flock(flock: Flock) { @saved.change(it => it.flock = flock) }
