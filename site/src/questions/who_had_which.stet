// Asks who had which of a dish's lines, when their prices differ or there are too few of them.
import ../lunch/decisions { Decision }
import ../lunch/helpings { party_of }
import ../lunch/lunch { Entry, Lunch }
import ../reading/words { mentions_deal }
import ./question { Question, choice }

// What the receipt calls an entry, and what it costs there. For someone who asked for a whole deal,
// that's the deal's line.
data Line { entry: Size, name: Text, price: Size, label: Text, details: List<Text> }

fn line_of(lunch: Lunch, position: Size) -> Line {
  require position < lunch.entries.size
  claim result.entry == position

  entry = lunch.entries[position]
  item = entry.item
  if lunch.request_for(entry) is some(request)
      and mentions_deal(request.dish)
      and item.deal is some(deal)
      and lunch.deals[deal].quantity == 1
      and lunch.deals[deal].price_of_one() is some(price) {
    details = lunch.parts_of(deal).flat_map(part => [part.item.name] + part.item.notes)
    return Line {
      entry: position,
      name: lunch.deals[deal].name,
      price,
      label: lunch.show(price),
      details,
    }
  }

  label = "{if item.source == :guessed { "≈" } else { "" }}{lunch.show(item.price)}"
  var details = item.notes + item.markdowns
  if entry.mark == :missing { details.push("never arrived") }
  Line { entry: position, name: item.name, price: item.price, label, details }
}

// LG COKE is asked about with COKE, as one of that dish's lines.
fn Line.filed_under(self, dish: Str) -> Line {
  if @name == dish { self } else { Line { ..self, name: dish, details: [@name] + @details } }
}

fn Line.described(self) -> Text {
  if @details.is_empty() { @label } else { "{@label} ({@details.join(", ")})" }
}

// Each dish has one question at a time, since an answer may settle its other lines too.
pub fn about_helpings(lunch: Lunch) -> List<Question> {
  all = List.filled_by(lunch.entries.size, at => line_of(lunch, at))
  var lines = List<Line>()
  for at, entry in lunch.entries {
    if not entry.is_toss_up() { continue }
    rivals = (entry.pair else continue).toss_up.map(rival => all[rival].name[..])
    plainest = rivals.min_by(name => (name.size, name)) else all[at].name
    lines.push(all[at].filed_under(plainest))
  }

  lines.sort_by(line => line.price)
  groups = lines.group_by(line => line.name)
  prove every line in lines { line.entry < lunch.entries.size }
  prove every _, alike in groups {
    every line in alike { lines.has(line) }
  }

  var asked = List<Question>()
  for _, alike in groups {
    if about_dearest(lunch, alike) is some(question) { asked.push(question) }
  }

  asked
}

fn about_dearest(lunch: Lunch, lines: [Line]) -> Question? {
  proved require every line in lines { line.entry < lunch.entries.size }

  dearest = try lines.last()
  entry = lunch.entries[dearest.entry]
  pair = try entry.pair

  // Someone who has the line already keeps it by the request that it has.
  var requests = Map<Text, Size>()
  for request in pair.contenders + pair.toss_up.filter_map(at => lunch.entries[at].pair?.request) {
    invariant every _, chosen in requests { chosen < lunch.request_keys.size }

    party = party_of(lunch.chat.requests[request])
    if request == pair.request or not requests.has(party) { requests[party] = request }
  }

  var offered = requests.map((party, request) => Offered {
    party,
    decision: :confirm(lunch.request_keys[request], entry.item.key),
  })

  if not pair.contenders.is_empty() { offered.sort_by(it => it.party[..]) }
  if pair.toss_up.is_empty() { return about_shortage(entry, dearest, offered) }
  prices = Set.of(lines.map(line => line.described())).keys().join(" or ")
  Question {
    id: "helping/{entry.item.key}",
    topic: :helping,
    text: "The chat doesn't say who had which {dearest.name}: {prices}. Who had the one at {dearest.described()}?",
    choices: offered.map(it => choice("{it.party} had the {dearest.label} one", it.decision)),
    item: entry.item.key,
  }
}

// Someone whose line it may be, and the decision that says so.
data Offered { party: Text, decision: Decision }

fn about_shortage(entry: Entry, line: Line, offered: [Offered]) -> Question {
  (who, had) = if entry.mark == :missing { ("Whose was", "was due") } else { ("Who had", "had") }
  Question {
    id: "shortage/{entry.item.key}",
    topic: :shortage,
    text: "{who} {line.name} at {line.described()}? The receipt has too few for everyone who asked.",
    choices: offered.map(it => choice("{it.party} {had} {line.name}", it.decision)),
    item: entry.item.key,
  }
}
