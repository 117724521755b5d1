// Spells out a share line by line, and writes the two messages that the payer sends.
import ../rules/charges { Portion }
import ../rules/settle { Share, total_cost }
import ./cards { Dues, dues_of }
import ./lunch { Lunch, is_about, stand_in }

pub data Line { label: Text, detail: Text = "", amount: Int }

// Food is shown at its separate price, with what the deals saved on a line of its own.
pub fn lines_of(lunch: Lunch, share: Share) -> List<Line> {
  proved require is_about(lunch, share)
  claim result.sum(line => line.amount) == total_cost(share)

  var lines = List<Line>()
  for at, portion in share.portions {
    invariant lines.sum(line => line.amount) == share.portions[..at].sum(it => Int(it.separate))

    label = copy lunch.entries[portion.dish.item].item.name
    lines.push(Line { label, detail: detail_of(lunch, portion), amount: portion.separate })
  }

  paid = share.food() - share.overcharge
  add(edit lines, "Meal deal saving", paid - share.separate_price())
  add(edit lines, "Meal deal priced above its parts", share.overcharge)
  add(edit lines, "Discount", -share.discount)
  add(edit lines, "Tax", share.tax)
  on_food = lunch.receipt.adjustments.filter(it => it.is_on_food).map(it => it.name)
  add(edit lines, "Service charge", share.service, detail: on_food.join(", "))
  add(edit lines, "Fees and tip", share.fees)
  add(edit lines, "Charged beyond the receipt's lines", share.excess)
  lines
}

fn add(edit lines: List<Line>, label: Str, amount: Int, detail: Str = "") {
  if amount != 0 { lines.push(Line { label, detail, amount }) }
}

fn detail_of(lunch: Lunch, portion: Portion) -> Text {
  require portion.dish.item < lunch.entries.size

  entry = lunch.entries[portion.dish.item]
  if portion.eater is none {
    is_estimate = entry.item.deal is some(deal) and lunch.has_estimates(deal)
    return reason_for_claim(lunch, portion)
      + if is_estimate { "; this figure is an estimate" } else { "" }
  }

  var details = copy entry.item.notes
  if entry.is_leftover() { details.push("unclaimed") }
  if entry.eaters.size > 1 { details.push("split {entry.eaters.size} ways") }
  if entry.mark is some(:substitute(_)) { details.push("substitute") }
  if entry.item.source == :guessed { details.push("estimated") }
  details.join(", ")
}

fn reason_for_claim(lunch: Lunch, portion: Portion) -> Text {
  require portion.dish.item < lunch.entries.size

  match portion.dish.fate {
    :missing => "never arrived"
    :unordered => "not ordered"
    :eaten(_, limit) => {
      entry = lunch.entries[portion.dish.item]
      wanted = if lunch.request_for(entry) is some(request) {
        request.dish
      } else {
        "what we ordered"
      }

      extra = if limit == 0 { "" } else { ", extra cost only" }
      "sent instead of {wanted}{extra}"
    }
  }
}

// What someone asked for and isn't paying for, such as "WONTON SP never arrived".
pub fn not_charged(lunch: Lunch, person: Str) -> List<Text> {
  missing = lunch.entries.filter(entry => entry.mark == :missing and entry.eaters.has(person))
  var notes = missing.map(entry => "{entry.item.name} never arrived")
  for at, request in lunch.chat.requests {
    if request.speaker == person and not request.is_optional and not lunch.is_paired(at) {
      notes.push("{request.dish} isn't on the receipt")
    }
  }

  notes
}

// It's none if there's nothing to claim. It names no coworker but the payer.
pub fn refund_request(lunch: Lunch) -> Text? {
  spec claimed = lunch.ledger.refund().total()
  claim (result is none) == (claimed == 0)
  claim if result is some(text) { text.contains("refund {lunch.show(claimed)} to") }

  refund = lunch.ledger.refund()
  if refund.total() == 0 { return none }

  greeting = if lunch.receipt.shop is some(shop) { "Hello {shop}," } else { "Hello," }
  order = if lunch.receipt.reference is some(number) { "order {number}" } else { "our order" }
  sign_off = if lunch.payer == stand_in { "Thank you." } else { "Thank you,\n{lunch.payer}" }
  claims = lines_of(lunch, refund).map(line => {
    "- {line.label}{if line.detail.is_empty() { "" } else { " ({line.detail})" }}: {lunch.show(line.amount)}"
  })

  """
    {greeting}

    We paid {lunch.show(lunch.ledger.total)} for {order}, and some of it wasn't right:

    {claims.join("\n")}

    Could you please refund {lunch.show(refund.total())} to the original payment method?

    {sign_off}
    """
}

pub fn group_message(lunch: Lunch) -> Text {
  spec dues = dues_of(lunch)
  claim every debt in dues.debts {
    result.contains("\n{debt.person}: {lunch.show(debt.amount)}")
  }

  claim result.contains("My own share is {lunch.show(dues.own)}.")
  claim dues.refund <= 0 or result.contains("the other {lunch.show(dues.refund)} from")

  Dues { debts, own, refund } = dues_of(lunch)
  place = if lunch.receipt.shop is some(shop) { " from {shop}" } else { "" }
  var text = "Lunch{place} came to {lunch.show(lunch.ledger.total)}. Here's what you each owe me:\n"
  for at, debt in debts {
    invariant every done in debts[..at] {
      text.contains("\n{done.person}: {lunch.show(done.amount)}")
    }

    text.add("\n{debt.person}: {lunch.show(debt.amount)}")
  }

  text.add("\n\nMy own share is {lunch.show(own)}.")
  if refund > 0 {
    text.add(" I'm claiming the other {lunch.show(refund)} from the restaurant.")
  }

  text
}
