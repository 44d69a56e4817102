import icons { Icon }
import ../rules/pins { Pin }
import ../state/pinning

// It's one button for both jobs, so that it keeps the focus when she presses it.
pub view PinButton(pin: Pin, name: Str, on.unpin) {
  live is_pinned = pinning.current.has(pin)
  live is_refused = not @is_pinned and pinning.current.is_full()
  live verb = if @is_pinned { "Unpin" } else { "Pin" }

  fn toggle() {
    if @is_pinned {
      pinning.unpin(pin)
      on.unpin()
    } else {
      pinning.pin(pin)
    }
  }

  <div class="pin-button">
    <button
      class="small"
      class.primary={@is_pinned}
      aria-label="{@verb} {name}"
      disabled={@is_refused}
      on.click={toggle()}
    >
      <Icon name={if @is_pinned { icons.pin_off } else { icons.pin }}/> {@verb}
    </button>
    if @is_refused { <small>"Three pins at most. Unpin one first."</small> }
  </div>
}
