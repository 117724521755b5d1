// The receipt as the page understands it, with who had each line and what it came to.
import icons { Icon }
import ../lunch/decisions { Target }
import ../lunch/diagram { ReceiptRow, is_row_of }
import ../lunch/lunch { Entry, Lunch }
import ../rules/money { as_sum, plain }
import ./opened
import ./people { Face }
import ./state

// More faces than this would crowd a line.
const most_faces = 3

pub view TillRoll(lunch: Lunch, rows: [ReceiptRow]) {
  require rows.all(row => is_row_of(lunch, row))

  <section class="paper" aria-labelledby="shop">
    <header>
      <h2 id="shop">{lunch.receipt.shop else "Receipt"}</h2>
      if lunch.receipt.reference is some(reference) { <small>"Order {reference}"</small> }
    </header>
    <ul>
      for row in rows key row_key(lunch, row) {
        match row {
          :entry(at) => <ItemLine lunch={lunch} position={at}/>
          :deal(at) => <DealLine lunch={lunch} position={at}/>
        }
      }
    </ul>
    <Footing lunch={lunch}/>
  </section>
}

fn row_key(lunch: Lunch, row: ReceiptRow) -> Text {
  require is_row_of(lunch, row)

  match row {
    :entry(at) => "item {lunch.entries[at].item.key}"
    :deal(at) => "deal {lunch.deals[at].key}"
  }
}

view ItemLine(lunch: Lunch, position: Size) {
  require position < lunch.entries.size

  entry = lunch.entries[position]
  paid = lunch.ledger.paid_for(position)

  <li
    class="line"
    class.part={lunch.bundle_of(entry) is not none}
    class.claimed={entry.is_claimed_back()}
    class.lit={opened.lit == entry.item.key}
    on.pointerenter={opened.light(entry.item.key)}
    on.pointerleave={opened.light(none)}
  >
    <button
      class="plain opener"
      aria-label="{title_of(entry)}, {lunch.show(paid)}"
      on.click={opened.open(:item(entry.item.key))}
    >
      <span class="what">
        <span class="name">{entry.item.name}</span>
        <small class="state" class.asking={entry.is_leftover() or entry.pair?.basis == :guess}>
          {status_of(lunch, entry)}
        </small>
      </span>
      <span class="faces" aria-hidden="true">
        for person in entry.eaters.first_items(most_faces) {
          <Face person={person} people={lunch.people}/>
        }
        if entry.eaters.size > most_faces { <small>"+{entry.eaters.size - most_faces}"</small> }
      </span>
      <span class="price">
        <span class="paid">
          "{if entry.item.source == :guessed { "≈" } else { "" }}{plain(paid)}"
        </span>
        if paid < entry.item.price { <s>{plain(entry.item.price)}</s> }
      </span>
    </button>
    <MissingToggle entry={entry} target={lunch.target(entry)}/>
  </li>
}

view MissingToggle(entry: Entry, target: Target) {
  live is_missing = entry.mark == :missing

  <button
    class="ghost icon small toggle"
    aria-label="Never arrived: {title_of(entry)}"
    data-tip="Never arrived"
    aria-pressed={@is_missing}
    on.click={state.decide(:mark(target, if @is_missing { none } else { :missing }))}
  >
    <Icon name={icons.package_x}/>
  </button>
}

fn title_of(entry: Entry) -> Text {
  if entry.eaters.is_empty() {
    entry.item.name
  } else {
    "{entry.item.name} for {entry.eaters.join(", ")}"
  }
}

fn status_of(lunch: Lunch, entry: Entry) -> Text {
  proved require lunch.entries.has(entry)

  who = entry.eaters.join(", ")
  remark = match entry.mark {
    some(:unordered) => return "Nobody ordered it"
    some(:missing) => "never arrived"
    some(:substitute(_)) => "substitute"
    none if entry.is_leftover() => return "Whose is it?"
    none if entry.pair?.basis == :guess => "a guess"
    none if entry.item.deal is some(deal) and lunch.bundle_of(entry) is none =>
      lunch.deals[deal].name
    none => (entry.item.notes + entry.item.markdowns).join(", ")
  }

  [who, remark].filter(part => not part.is_empty()).join(" · ")
}

view DealLine(lunch: Lunch, position: Size) {
  require position < lunch.deals.size

  (deal, charge) = (lunch.deals[position], lunch.ledger.charges[position])

  <li class="line deal">
    <button
      class="plain opener"
      aria-label="{deal.name}: {deal_status(lunch, position)}"
      on.click={opened.open(:deal(deal.key))}
    >
      <span class="what">
        <span class="name">{deal.name}</span>
        <small class="state" class.over={charge.overcharge() > 0}>
          {deal_status(lunch, position)}
        </small>
      </span>
      <span class="price">
        match deal.terms {
          :bundle(amount) => <span class="paid">{plain(amount)}</span>
          :offer(offer) => <span class="paid">"−{plain(offer.saving)}"</span>
        }
      </span>
    </button>
  </li>
}

pub fn deal_status(lunch: Lunch, position: Size) -> Text {
  require position < lunch.deals.size

  (charge, parts) = (lunch.ledger.charges[position], lunch.parts_of(position))
  if parts.is_empty() { return "Comes off the whole order" }
  if lunch.has_estimates(position) { return "Some separate prices are estimates" }
  if charge.overcharge() > 0 {
    return "{lunch.show(charge.overcharge())} dearer than its parts"
  }

  "Saves {lunch.show(charge.saving())} over {parts.size.with_noun("item", "items")}"
}

view Footing(lunch: Lunch) {
  receipt = lunch.receipt

  <dl>
    for at, adjustment in receipt.adjustments key at {
      <div>
        <dt>
          {adjustment.name} if adjustment.kind == :included_tax { " (in the prices)" }
        </dt>
        <dd>
          if adjustment.kind == :discount { "−" } {plain(adjustment.amount)}
        </dd>
      </div>
    }
    if receipt.gap() != 0 {
      <div class="asking">
        <dt>"Unexplained"</dt>
        <dd>
          if receipt.gap() < 0 { "−" } {plain(as_sum(receipt.gap().abs()))}
        </dd>
      </div>
    }
    <div class="total"><dt>"TOTAL"</dt><dd>{lunch.show(receipt.total())}</dd></div>
  </dl>
}
