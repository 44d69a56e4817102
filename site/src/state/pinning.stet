// The results that she has pinned. None of it is saved, and none of it can change her farm or plan.
import ../rules/pins { Pin, Pins }
import ./browsing
import ./my_farm

pub var current = Pins()

pub live pinned = @current.as_results(browsing.sites, browsing.stretch)

// No pin is out of sight, taking up one of her three or waiting for an Undo.
tested claim @pinned.size == @current.oldest_first.size

// This watches the farm, and not its buttons, since another tab can remove a paddock too.
task drop_stranded_pins {
  restart on my_farm.figures.paddocks

  @current.keep_in(my_farm.figures.paddocks)
}

pub fn pin(chosen: Pin) { @current.add(chosen) }

pub fn unpin(chosen: Pin) { @current.remove(chosen) }
