// The farm's figures in brief, each of which opens its form.
import icons { Icon }
import ../rules/curve
import ../rules/farm { Flock, Paddock }
import ../state/my_farm
import ../words
import ./flock_form { FlockForm }
import ./paddock_form { PaddockForm }

// An open form holds the figures as they were when she opened it.
type Form = closed | flock(Flock) | paddock(Paddock?)

pub view FarmPanel() {
  var form = Form.closed

  live flock = my_farm.figures.flock

  <aside aria-labelledby="farm-title">
    <h2 id="farm-title">"Your farm"</h2>
    if my_farm.is_unreadable {
      <p class="danger" role="alert">
        "Your saved figures couldn’t be read, so this is the example farm."
      </p>
    } else if my_farm.is_example {
      <p class="muted">"This one is an example. Open any line to put in your own figures."</p>
    }
    <ul>
      <EditButton
        title={@flock.ewes.with_noun("ewe", "ewes")}
        aria-label="Edit the flock"
        on.click={@form = :flock(@flock)}
      >
        "Eating up to {words.kg(curve.peak(my_farm.feed.demand))} kg a day"
      </EditButton>
      for paddock in my_farm.figures.paddocks {
        <EditButton
          title={paddock.name}
          aria-label="Edit {paddock.name}"
          on.click={@form = :paddock(paddock)}
        >
          "{words.hectares(paddock.area)} · {paddock.drainage.label}"
        </EditButton>
      }
    </ul>
    <div class="row">
      <button class="small" on.click={@form = :paddock(none)}>"Add a paddock"</button>
      if my_farm.has_example_paddocks {
        <button class="link" on.click={my_farm.clear_example()}>"Clear the example"</button>
      }
      if not my_farm.is_example {
        <button class="link" on.click={my_farm.restore_example()}>"Back to the example"</button>
      }
    </div>
  </aside>
  match @form {
    :closed => {}
    :flock(opened) => <FlockForm flock={opened} on.close={@form = :closed}/>
    :paddock(paddock) => <PaddockForm
      key={paddock?.id else ""}
      paddock={paddock}
      on.close={@form = :closed}
    />
  }
}

view EditButton(title: Str, children: view(), ...button) {
  <li>
    <button class="plain entry" ...>
      <span><strong>{title}</strong> <small>children()</small></span>
      <Icon name={icons.pencil}/>
    </button>
  </li>
}
