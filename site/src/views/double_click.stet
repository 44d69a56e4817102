// Keeps the second click of a double click from whatever the first one opened or uncovered. Stet
// drops some of those by itself, but not a slow one, and not the press that comes before a click.
import browser

// A browser counts a mouse's clicks by her own settings. It doesn't count taps until they're over,
// so a second tap is one that comes this soon and this near.
const double_tap_ms = 500.0
const double_tap_pixels = 24.0

// A button that has been renamed, as "Pin" is to "Unpin", counts as another thing.
data Thing { element: Element, name: Text? }

data Tap { x: F64, y: F64, time_stamp: F64, thing: Thing? }

var last_clicked: Thing? = none
var last_tap: Tap? = none

// Whether the latest press is such a second one. Its mousedown and its click reach nothing, and nor
// does a finger's pointerdown. A mouse's pointerdown comes before it's counted, so a handler must
// change nothing then, and must ask this when the pointer moves or comes up.
pub var is_stray = false

// It draws nothing, and covers the whole page.
pub view DoubleClickGuard() {
  task listen {
    window.on_pointerdown(event => hear_pointer_down(event), capture: true)
    window.on_pointerup(event => hear_pointer_up(event), capture: true)
    window.on_mousedown(event => hear_mouse_down(event), capture: true)
    window.on_click(event => hear_click(event), capture: true)
  }
}

fn hear_pointer_down(event: browser.PointerEvent) {
  @is_stray = event.pointer_type != "mouse" and is_stray_tap(event)
  drop_if_stray(event)
}

fn hear_pointer_up(event: browser.PointerEvent) {
  if event.pointer_type == "mouse" or @is_stray { return }
  (x, y) = (event.client_x, event.client_y)
  @last_tap = Tap { x, y, time_stamp: event.time_stamp, thing: thing_at(x, y) }
}

fn hear_mouse_down(event: MouseEvent) {
  pressed = event.target_element.map(thing_of)
  if event.detail <= 1 {
    @last_clicked = pressed
  } else if pressed != @last_clicked {
    @is_stray = true
  }

  drop_if_stray(event)
}

// A key's click has no count.
fn hear_click(event: MouseEvent) {
  if event.detail > 0 { drop_if_stray(event) }
}

fn drop_if_stray(event: MouseEvent) {
  if @is_stray {
    event.prevent_default()
    event.stop_propagation()
  }
}

// Quick taps on two things that are side by side both count.
fn is_stray_tap(event: MouseEvent) -> Bool {
  last = @last_tap else return false
  event.time_stamp - last.time_stamp < double_tap_ms
    and max((event.client_x - last.x).abs(), (event.client_y - last.y).abs()) < double_tap_pixels
    and thing_at(last.x, last.y) != last.thing
}

fn thing_at(x: F64, y: F64) -> Thing? { document.element_from_point(x, y).map(thing_of) }

fn thing_of(part: Element) -> Thing {
  element = part.closest("button") else part
  Thing { element, name: element.get_attribute("aria-label") }
}
