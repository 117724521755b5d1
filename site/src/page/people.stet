// Each person has a color, which their face, their threads and their share all use.
import avatar
import ../rules/charges { Person }

// Neighbors in this list are far apart on the color wheel.
const hues = [255, 150, 330, 70, 200, 295, 120, 40, 230, 175, 355, 95]

pub fn hue_of(person: Str, people: [Person]) -> Int {
  hues[(people.find_where(name => name == person) else 0) % hues.size]
}

// Someone may leave after they were chosen. The choice then counts as blank, unless they come back.
pub fn choice_among(people: [Person], chosen: Str) -> Text {
  if people.has(chosen) { chosen } else { "" }
}

pub view PersonSelect(label: Str, people: [Person], edit chosen: Text) {
  <label>
    {label}
    <select value={choice_among(people, @chosen)} on.change={@chosen = value}>
      <option value="">"Choose…"</option>
      for person in people { <option value={person}>{person}</option> }
    </select>
  </label>
}

pub view Face(person: Str, people: [Person]) {
  <avatar.Avatar
    class="face tinted"
    name={person}
    data-tip={person}
    style.--hue={hue_of(person, people)}
  />
}
