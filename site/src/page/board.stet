// The picture of the pairs: the chat, the receipt, and the threads between them.
import ../lunch/diagram { Diagram, Thread }
import ../lunch/lunch { Lunch }
import ./opened
import ./people { Face, hue_of }
import ./till_roll { TillRoll }

pub view Board(lunch: Lunch) {
  layout = diagram.lay_out(lunch)

  <div class="board">
    <section class="said" aria-labelledby="said-title">
      <h2 id="said-title">"Asked for"</h2>
      <Requests lunch={lunch} shown={layout.requests}/>
    </section>
    <svg
      class="threads"
      aria-hidden="true"
      viewBox="0 0 100 {layout.height() * 10}"
      preserveAspectRatio="none"
      style.--rows={layout.height()}
    >
      for thread in layout.threads { <Strand lunch={lunch} thread={thread}/> }
    </svg>
    <TillRoll lunch={lunch} rows={layout.rows}/>
  </div>
}

view Requests(lunch: Lunch, shown: [Size]) {
  require shown.all(at => at < lunch.chat.requests.size)

  if shown.is_empty() { <p class="muted">"No orders were found in the chat."</p> }
  <ul>
    for row, at in shown key lunch.request_keys[at] {
      speaker = lunch.chat.requests[at].speaker
      is_first = row == 0 or lunch.chat.requests[shown[row - 1]].speaker != speaker
      <li class="request tinted" style.--hue={hue_of(speaker, lunch.people)}>
        <span class="speaker">
          if is_first {
            <Face person={speaker} people={lunch.people}/><b>{speaker}</b>
          }
        </span>
        <Bubble lunch={lunch} position={at}/>
      </li>
    }
  </ul>
}

view Bubble(lunch: Lunch, position: Size) {
  require position < lunch.chat.requests.size

  request = lunch.chat.requests[position]
  item = lunch.entries
    .find_where(it => it.pair?.request == position)
    .map(at => lunch.entries[at].item.key)

  <span
    class="bubble"
    class.loose={item is none}
    class.lit={item is not none and opened.lit == item}
    on.pointerenter={opened.light(item)}
    on.pointerleave={opened.light(none)}
  >
    <span class="dish">{request.dish}</span>
    if item is none {
      <small>"not on the receipt"</small>
    } else if not request.notes.is_empty() {
      <small>{request.notes.join(", ")}</small>
    }
  </span>
}

// A row is 10 units high, and the gap between the two sides is 100 wide.
view Strand(lunch: Lunch, thread: Thread) {
  require thread.entry < lunch.entries.size and thread.request < lunch.chat.requests.size

  entry = lunch.entries[thread.entry]
  (from, to) = (thread.from_row * 10 + 5, thread.to_row * 10 + 5)

  <path
    class="thread tinted"
    class.unsure={entry.pair?.basis == :guess}
    class.lit={opened.lit == entry.item.key}
    class.cut={entry.is_claimed_back()}
    style.--hue={hue_of(lunch.chat.requests[thread.request].speaker, lunch.people)}
    d="M0 {from} C55 {from} 45 {to} 100 {to}"
  />
}
