// Shows how a deal's saving is spread, and lets the payer say what formed it.
import widgets/combobox { Option }
import widgets/dialog
import ../lunch/keys { Key }
import ../lunch/lunch { Entry, Lunch }
import ../rules/charges { Portion }
import ./fields { Picker }
import ./opened
import ./state
import ./till_roll { deal_status }

pub view DealDialog(lunch: Lunch, position: Size) {
  require position < lunch.deals.size

  live free = lunch.entries.filter(entry => entry.item.deal is none or entry.item.deal == position)

  fn close_up(key: Key) {
    opened.close()
    state.decide(:remove_parts(key))
  }

  fn make_one_dish(key: Key) {
    opened.close()
    state.decide(:call_one_dish(key, true))
  }

  deal = lunch.deals[position]
  lists_parts =
    lunch.entries.any(entry => lunch.bundle_of(entry)?.key == deal.key and lunch.lists_parts(entry))

  <dialog.Dialog class="editor" aria-labelledby="editor-title" on.close={opened.close()}>
    <h2 id="editor-title">{deal.name}</h2>
    <p>
      "{deal_status(lunch, position)}. A saving is spread in proportion to the separate prices, and any excess is claimed back."
    </p>
    <ul class="list">
      for at, portion in lunch.ledger.charges[position].portions() key at {
        <Saving lunch={lunch} portion={portion}/>
      }
    </ul>
    if deal.terms is :offer(_) {
      <Picker
        label="The items that formed it"
        hint="With none, the saving comes off the whole order."
        all={options(@free)}
        chosen={options(lunch.parts_of(position))}
        on.change={state.decide(:form_offer(deal.key, value))}
      />
    }
    if lists_parts {
      <p class="muted">"If it's really one dish, the lines under it are its options."</p>
    }
    <footer>
      if lists_parts {
        <button type="button" on.click={make_one_dish(deal.key)}>"It's one dish"</button>
      }
      // Closing it up would drop its parts' marks, so those have to be taken off first.
      if state.answered.parts.has(deal.key)
          and lunch.parts_of(position).all(it => it.mark is none) {
        <button type="button" on.click={close_up(deal.key)}>"Make it one line again"</button>
      }
      <button type="button" class="primary" autofocus on.click={opened.close()}>"Done"</button>
    </footer>
  </dialog.Dialog>
}

view Saving(lunch: Lunch, portion: Portion) {
  require portion.dish.item < lunch.entries.size

  <li>
    <div>
      {portion.eater else "Refund"} <small>{lunch.entries[portion.dish.item].item.name}</small>
    </div>
    <span class="number">
      "{lunch.show(portion.separate)} → " <b>{lunch.show(portion.paid)}</b>
    </span>
  </li>
}

fn options(entries: [Entry]) -> List<Option> {
  entries.map(entry => {
    whose = if entry.eaters.is_empty() { "" } else { " ({entry.eaters.join(", ")})" }
    Option { value: entry.item.key, label: entry.item.name + whose }
  })
}
