// The line under the cards that counts the people who have left, and opens to bring them back.
import ./letter { Items }
import ./people { Face }
import ./tab_state

pub view Leavers() {
  if not tab_state.leavers.is_empty() {
    <details class="leavers">
      <summary>"{tab_state.leavers.size.with_noun("person has", "people have")} left"</summary>
      <Items>
        for name in tab_state.leavers {
          <li>
            <Face person={name} people={tab_state.people}/>
            <span class="words">{name}</span>
            <button
              class="small"
              aria-label="Bring back: {name}"
              on.click={tab_state.bring_back(name)}
            >
              "Bring back"
            </button>
          </li>
        }
      </Items>
    </details>
  }
}
