// Keeps what never arrived marked, when a deal's parts become one dish or the other way round.
import ./decisions { Decision, Target }
import ./keys { Key }
import ./lunch { Entry, Lunch }

// The decisions by which each serving of the line that had a mark `before` is marked whole `after`.
// A mark that finds no serving is left, so that the payer is asked about it.
pub fn move_marks(line: Key, before: Lunch, after: Lunch) -> List<Decision> {
  var moves = List<Decision>()
  var unmarked = servings_of(after, line).filter(serving => not serving.is_empty())
  for serving in servings_of(before, line) {
    marked = serving.filter(entry => entry.mark == :missing)
    if marked.is_empty() or unmarked.is_empty() { continue }
    for entry in marked {
      moves.push(:mark(Target { item: entry.item.key, pin: none }, none))
    }

    same = unmarked.remove(unmarked.find_where(it => share_a_request(it, serving)) else 0)
    for entry in after.entries {
      if same.has(entry) { moves.push(:mark(after.target(entry), :missing)) }
    }
  }

  moves
}

fn share_a_request(serving: [Entry], others: [Entry]) -> Bool {
  serving.any(
    entry => entry.pair is some(pair) and others.any(it => it.pair?.request == pair.request)
  )
}

// A line's entries, dealt out among as many servings as it was sold in. Parts that don't go round
// evenly go by their order.
fn servings_of(lunch: Lunch, line: Key) -> List<List<Entry>> {
  entries =
    lunch.entries.filter(it => it.item.dish_line == line or lunch.bundle_of(it)?.key == line)
  quantity = lunch.receipt.purchases[(entries.first() else return []).item.purchase].quantity
  List.filled_by(quantity, serving => entries.filter(entry => {
    alike = entries.filter(it => it.item.name == entry.item.name)
    among = if alike.size % quantity == 0 { alike } else { entries }
    among.find(entry) is some(rank) and rank * quantity / among.size == serving
  }))
}
