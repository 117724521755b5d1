// Everything that the payer can say about one item.
import unicode
import widgets/combobox { Option }
import widgets/dialog
import ../lunch/answers { Mark }
import ../lunch/keys { Key }
import ../lunch/lunch { Entry, Lunch }
import ../rules/charges { Person }
import ./fields { AmountField, Picker }
import ./opened
import ./state

table Arrival | label: Str          | mark: Mark? {
  as_ordered  | "It arrived"        | none
  substitute  | "A substitute came" | Mark.substitute(none)
  missing     | "It never arrived"  | Mark.missing
  unordered   | "Nobody ordered it" | Mark.unordered
}

table arrival_of(mark: Mark?) -> Arrival {
  none                 => :as_ordered
  some(:substitute(_)) => :substitute
  some(:missing)       => :missing
  some(:unordered)     => :unordered
}

pub view ItemDialog(lunch: Lunch, entry: Entry) {
  require lunch.entries.has(entry)

  fn make_deal(line: Key) {
    opened.close()
    state.decide(:call_one_dish(line, false))
  }

  <dialog.Dialog class="editor" aria-labelledby="editor-title" on.close={opened.close()}>
    <h2 id="editor-title">{entry.item.name}</h2>
    <Arrivals lunch={lunch} entry={entry}/>
    if entry.mark is some(:substitute(limit)) {
      <AmountField
        label="Price of what was asked for"
        hint="Anything over this is claimed back. Use 0 to claim it all."
        amount={limit}
        fallback={entry.item.price}
        on.change={state.decide(:mark(lunch.target(entry), :substitute(value)))}
      />
    }
    if entry.mark != :unordered {
      <RequestChoice lunch={lunch} entry={entry} paired={lunch.request_key(entry)}/>
      <Picker
        label="Who it's for"
        hint="They split it evenly. You can type a name that isn't in the chat."
        all={options(lunch.people)}
        chosen={options(entry.eaters)}
        allows_custom={true}
        on.change={state.decide(:share(lunch.target(entry), as_known(value, lunch.people)))}
      />
    }
    if lunch.bundle_of(entry) is not none { <SeparatePrice entry={entry}/> }
    <footer>
      if entry.item.dish_line is some(line) {
        <button type="button" on.click={make_deal(line)}>"Make it a deal again"</button>
      }
      <button type="button" class="primary" on.click={opened.close()}>"Done"</button>
    </footer>
  </dialog.Dialog>
}

view Arrivals(lunch: Lunch, entry: Entry) {
  require lunch.entries.has(entry)

  <fieldset class="arrivals">
    <legend>"What came?"</legend>
    for arrival in Arrival.all {
      <label>
        <input
          type="radio"
          name="arrival"
          checked={arrival_of(entry.mark) == arrival}
          on.change={state.decide(:mark(lunch.target(entry), arrival.mark))}
        />
        {arrival.label}
      </label>
    }
  </fieldset>
}

view RequestChoice(lunch: Lunch, entry: Entry, paired: Key?) {
  fn choose(request: Str) {
    if not request.is_empty() {
      state.decide(:confirm(request, entry.item.key))
    } else if paired is some(key) {
      state.decide(:unpair(key))
    }
  }

  <label>
    "Asked for as"
    <select value={paired else ""} on.change={choose(value)}>
      <option value="">
        if entry.pair?.basis == :with_deal { "Part of a whole deal" } else { "Nothing in the chat" }
      </option>
      for at, key in lunch.request_keys key key {
        request = lunch.chat.requests[at]
        <option value={key}>"{request.speaker}: {request.dish}"</option>
      }
    </select>
  </label>
}

view SeparatePrice(entry: Entry) {
  item = entry.item
  hint = match item.source {
    :printed => "The receipt gives this price."
    :elsewhere => "This price is from another line of the receipt."
    :typed(_, _) => "Clear this to go back to what the receipt suggests."
    :guessed => "The receipt doesn't say, so this is an estimate until you fill it in."
  }

  <AmountField
    label="Price on its own"
    hint={hint}
    amount={item.source.typed_cents()}
    fallback={item.price}
    on.change={state.decide(:price(item.to_price(), value))}
  />
}

fn options(people: [Person]) -> List<Option> {
  people.map(name => Option { value: name, label: name })
}

// Typing "mei" picks Mei, and doesn't add a second person.
fn as_known(names: [Text], people: [Person]) -> List<Person> {
  known = names.map(
    name => people.first_where(it => unicode.name_key(it) == unicode.name_key(name)) else name
  )
  Set.of(known).keys()
}
