// The results that she has pinned. None of it is saved, and none of it can change her farm or plan.
import ../rules/pins { Pin, Pins }
import ./browsing

pub var current = Pins()

pub live pinned = @current.as_results(browsing.sites)

pub fn pin(chosen: Pin) { @current.add(chosen) }

pub fn unpin(chosen: Pin) { @current.remove(chosen) }
