import ../rules/farm { Paddock }
import ../state/browsing
import ../state/my_farm
import ../words

pub view PaddockPicker(label: Str, chosen: Paddock) {
  <label>
    <strong>{label}</strong>
    <select
      aria-label={label}
      style.width="100%"
      value={chosen.id}
      on.change={browsing.choose_paddock(value)}
    >
      for paddock in my_farm.figures.paddocks { <option value={paddock.id}>{paddock.name}</option> }
    </select>
    <small>"{words.hectares(chosen.area)} of {chosen.drainage.ground} ground"</small>
  </label>
}
