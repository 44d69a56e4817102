// The facets. Each choice shows how many results it would leave.
import ../rules/farm { Drainage }
import ../rules/forage { Lifespan, Rest }
import ../rules/search { Choice, count_for }
import ../state/browsing

pub view FacetList() {
  <fieldset>
    <legend>"Drainage"</legend>
    <Option group="drainage" label="Any ground" choice={:drainage(none)}/>
    for drainage in Drainage.all {
      <Option group="drainage" label={drainage.label} choice={:drainage(drainage)}/>
    }
  </fieldset>
  <fieldset>
    <legend>"Lifespan"</legend>
    <Option group="lifespan" label="Any lifespan" choice={:lifespan(none)}/>
    for lifespan in Lifespan.all {
      <Option group="lifespan" label={lifespan.label} choice={:lifespan(lifespan)}/>
    }
  </fieldset>
  <fieldset>
    <legend>"Rest between grazings"</legend>
    <Option group="rest" label="Any rest" choice={:rest(none)}/>
    for rest in Rest.all {
      <Option group="rest" label={rest.label} choice={:rest(rest)}/>
    }
  </fieldset>
}

view Option(group: Literal, label: Str, choice: Choice) {
  live count =
    count_for(browsing.prospects, browsing.swards, browsing.stretch, browsing.facets, choice)
  live is_chosen = browsing.facets.choosing(choice) == browsing.facets

  <label class="option" class.leaves-nothing={@count == 0}>
    <input type="radio" name={group} checked={@is_chosen} on.change={browsing.choose(choice)}/>
    <span class="option-name">{label}</span>
    " "
    <span class="count">"{@count}"</span>
  </label>
}
