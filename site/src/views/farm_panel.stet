// The farm's figures in brief, each of which opens its form.
import icons { Icon }
import ../rules/curve
import ../state/my_farm
import ../words
import ./flock_form { FlockForm }

pub view FarmPanel() {
  var is_editing_flock = false

  live flock = my_farm.figures.flock

  <aside aria-labelledby="farm-title">
    <h2 id="farm-title">"Your farm"</h2>
    if my_farm.is_unreadable {
      <p class="danger" role="alert">
        "Your saved figures couldn’t be read, so this is the example farm."
      </p>
    } else if my_farm.is_example {
      <p class="muted">"This one is an example. Open any line to put in your own figures."</p>
    }
    <ul>
      <Entry
        title={@flock.ewes.with_noun("ewe", "ewes")}
        aria-label="Edit the flock"
        on.click={@is_editing_flock = true}
      >
        "Eating up to {words.kg(curve.peak(my_farm.feed.demand))} kg a day"
      </Entry>
    </ul>
  </aside>
  if @is_editing_flock {
    <FlockForm flock={@flock} on.close={@is_editing_flock = false}/>
  }
}

view Entry(title: Str, children: view(), ...button) {
  <li>
    <button class="plain entry" ...>
      <span><strong>{title}</strong> <small>children()</small></span>
      <Icon name={icons.pencil}/>
    </button>
  </li>
}
