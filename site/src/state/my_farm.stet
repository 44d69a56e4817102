// The farmer's own figures.
import ../rules/budget { Budget }
import ../rules/presets

pub live farm = presets.example_farm()
pub live feed = Budget.of_farm(@farm)
pub live gaps = @feed.gaps()
