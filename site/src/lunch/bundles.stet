// Works out which parts a line of deals holds, and how many of each.
import ../reading/chat { Request }
import ../reading/likeness
import ../reading/receipt { Part, Purchase }
import ../reading/vocabulary
import ../reading/words
import ../rules/money { add_up }
import ./units { Unit }

// A line of deals, and how many of each of its parts they hold between them.
pub data Bundle { purchase: Purchase, counts: List<Size> } where counts.size == purchase.parts.size

pub fn as_listed(printed: Purchase, requests: [Request]) -> Bundle {
  (deals, named) = (printed.quantity, dish_named_by(printed, requests))
  parts = main_dish(printed, named) + printed.parts
  mains = List.filled_by(parts.size, at => Size(at)).filter(at => is_dish(parts[at], named))
  unlisted_mains = deals - add_up(mains, at => parts[at].quantity)
  is_for_each = lists_one_deal(printed, parts, named)
  counts: List<Size> = List.filled_by(parts.size, at => {
    listed = parts[at].quantity

    // Each deal has the dish that it's named for, however few of those are listed.
    if mains.has(at) and unlisted_mains >= 0 {
      return if mains.first() == at { listed + unlisted_mains } else { listed }
    }

    if is_for_each { deals } else { listed }
  })

  Bundle { purchase: Purchase { ..copy printed, parts }, counts }
}

// A till may list all that a line's deals hold, or just what one of them does. It's taken to list
// one deal's if it has too few single `parts` to give each deal two. So it is if the deals are
// `named` for a dish, and the rows under them have no counts and don't divide evenly.
fn lists_one_deal(printed: Purchase, parts: [Part], named: Text?) -> Bool {
  deals = printed.quantity
  if parts.size < 2 * deals and parts.all(part => part.quantity == 1) { return true }
  named is not none and parts.all(part => not part.is_counted) and printed.parts.size % deals != 0
}

// The chat tells the dish in "BIG MAC MEAL" apart from a name such as "SAIGON LUNCH DEAL".
fn dish_named_by(deal: Purchase, requests: [Request]) -> Text? {
  name = without_deal_words(deal.name)
  is_wanted = requests.any(it => likeness.compare(without_deal_words(it.dish), name).is_close)
  if is_wanted { name } else { none }
}

fn is_dish(part: Part, dish: Text?) -> Bool {
  dish is some(name) and likeness.compare(name, part.name).is_close
}

// "BIG MAC MEAL" lists its fries and its drink, but only its own name says that there's a burger.
fn main_dish(deal: Purchase, named: Text?) -> List<Part> {
  name = named else return []
  if deal.parts.any(part => is_dish(part, named)) { return [] }
  [Part { name, indent: deal.parts.first()?.indent else 0 }]
}

pub fn without_deal_words(name: Str) -> Text {
  deal_words = vocabulary.deal_words + vocabulary.deal_trimmings
  name.words()
    .list()
    .filter(word => not words.has_any(words.words_of(word), deal_words))
    .map(word => Text(word))
    .join(" ")
}

// A deal that the receipt shows as one line, with the dishes that the payer says were in it.
// Only the first of them may be its main dish, so that a later one never replaces a marked part.
pub fn opened_up(unit: Unit, dishes: [Text], requests: [Request]) -> Bundle {
  (name, named) = (unit.purchase.name, dishes.map(dish => Part { name: dish }))
  bundle = Purchase { name, quantity: 1, amount: unit.price, parts: named.first_items(1) }
  var main = main_dish(bundle, dish_named_by(bundle, requests))
  if main.is_empty() and requests.any(it => likeness.compare(it.dish, name).is_close) {
    main = [Part { name: "Rest of {name}" }]
  }

  var parts = main + named
  if edit parts.first() is some(first) { first.options = unit.options.all }
  Bundle { counts: parts.map(_ => 1), purchase: Purchase { ..bundle, parts } }
}
