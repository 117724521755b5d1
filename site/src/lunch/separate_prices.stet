// Finds what a deal's parts cost on their own, from the receipt and from what the payer has typed.
import ../reading/options { Term, terms_in }
import ../reading/receipt { Option, Part, Purchase }
import ../reading/words
import ../rules/money { Cents, add_up, as_sum }
import ./answers { Answers, PartToPrice }
import ./keys { Key }
import ./typed_prices

// Where a separate price came from. `elsewhere` is another line of the same receipt. What's `typed`
// is the part's price before its options.
pub type PriceSource = printed | elsewhere | typed(cents: Cents, over_printed: Bool) | guessed

pub fn PriceSource.typed_cents(self) -> Cents? {
  if self is :typed(cents, _) { cents } else { none }
}

pub fn part_to_price(key: Key, name: Str, options: [Text], source: PriceSource) -> PartToPrice {
  has_printed_price = source is :printed | :typed(_, true)
  PartToPrice { key, name, options: options.sorted(), has_printed_price }
}

pub type PriceList { known: List<Known>, answers: read Answers, purchases: [Purchase] }

// A price that the receipt gives for a dish, with the options that it may cover.
data Known { dish: Text, covers: List<Term>, price: Size }

pub fn PriceList.new(purchases: [Purchase], answers: Answers) -> PriceList {
  PriceList { known: known_prices(purchases), answers, purchases }
}

pub fn PriceList.typed_for(self, part: PartToPrice) -> Cents? {
  typed_prices.find(@answers, part, @purchases)
}

// What the receipt says that one of a deal's parts costs on its own.
pub fn PriceList.of(self, part: Part, purchase: Purchase) -> (Size, PriceSource) {
  if purchase.listed_price(part) is some(price) { return (price, :printed) }

  // A large tea's price isn't a plain one's. Among lines that are as alike, the lowest counts, so
  // that the deal makes the part no dearer than any of them.
  (dish, has) = (price_key(part.name), unpriced_terms(part.options))
  alike = @known.filter(it => it.dish == dish and it.covers.all(term => has.has(term)))
  nearest = alike.min_by(it => (-it.covers.size, it.price)) else return (0, :guessed)
  (nearest.price, :elsewhere)
}

fn known_prices(purchases: [Purchase]) -> List<Known> {
  var known = List<Known>()
  for purchase in purchases {
    for part in purchase.parts {
      price = purchase.listed_price(part) else continue
      known.push(Known { dish: price_key(part.name), covers: unpriced_terms(part.options), price })
    }

    plain = purchase.amount + purchase.taken_off - add_up(purchase.options, option => option.cost)
    price = plain / purchase.quantity
    if purchase.parts.is_empty() and price > 0 {
      covers = unpriced_terms(purchase.options)
      known.push(Known { dish: price_key(purchase.name), covers, price: as_sum(price) })
    }
  }

  known
}

// The options whose cost, if they have one, is hidden in their dish's price.
fn unpriced_terms(printed: [Option]) -> List<Term> {
  terms = printed.filter(option => option.cost == 0).flat_map(option => terms_in(option.name))
  terms.filter(term => term.degree is :usual | :extra)
}

fn price_key(name: Str) -> Text { words.words_of(name).sorted().join(" ") }
