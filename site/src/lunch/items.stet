// Turns a receipt into single items, each with its separate price and the deal that it's in.
import ../reading/chat { Request }
import ../reading/likeness
import ../reading/options { Term }
import ../reading/receipt { Offer, Option, Part, Purchase, Receipt }
import ../reading/rows { Quantity }
import ../reading/vocabulary
import ../reading/words
import ../rules/money
import ../rules/spread { even_parts, spread }
import ./answers { Answers, Key, KeyMaker }
import ./extras { Extras, hand_out }

// Where a separate price came from. `elsewhere` is another line of the same receipt.
pub type PriceSource = printed | elsewhere | typed | guessed

// `purchase` is a position in the receipt's purchases, and `deal` is one in the deals. `notes`
// has the options that are printed under the item. `menu_price` is its `price` without any odd cent
// or estimate, neither of which makes it a dearer helping.
pub data Item {
  key: Key,
  name: Text,
  notes: List<Text>,
  markdowns: List<Text> = [],
  price: Size,
  menu_price: Size,
  source: PriceSource = :printed,
  purchase: Size,
  deal: Size? = none,
}

// A bundle has one price for all of its parts. An offer takes a saving off items at full price.
pub type Terms = bundle(amount: Size) | offer(Offer)
pub data Deal { key: Key, name: Text, terms: Terms, quantity: Quantity = 1 }

pub data Basket { items: List<Item> = [], deals: List<Deal> = [] }

pub fn Deal.price_of_one(self) -> Size? {
  if @terms is :bundle(amount) { amount / @quantity } else { none }
}

// A meal deal is usually a main, a side and a drink.
const usual_deal_size = 3

// The options that were asked for on each item or deal.
pub type Wishes = Map<Key, List<Term>>

pub fn itemize(
  receipt: Receipt,
  requests: [Request],
  answers: Answers,
  wishes: Wishes = Map(),
) -> Basket {
  var basket = Basket {}, keys = KeyMaker()
  prices = PriceList { known: known_prices(receipt), typed: answers.prices }
  for at, purchase in receipt.purchases {
    if not purchase.parts.is_empty() {
      parts = main_dish(purchase, requests) + purchase.parts
      bundle = Purchase { ..copy purchase, parts }
      basket.add_bundle(keys.next(purchase.name), bundle, at, prices, wishes)
      continue
    }

    item_keys = List.filled_by(purchase.quantity, _ => keys.next(purchase.name))
    extras = hand_out(purchase.options, item_keys.map(key => wishes.get(key) else []))

    // A markdown comes off the extras only once the rest of the line is free.
    for_extras = min(purchase.amount, extras.sum(it => Int(it.cost())))
    surcharges = spread(for_extras, extras.map(it => it.cost()))
    shared = purchase.amount - for_extras
    for index, base in even_parts(shared, purchase.quantity) {
      (key, price) = (item_keys[index], base + surcharges[index])
      if answers.parts.get(key) is some(dishes) {
        bundle = opened_up(purchase.name, price, extras[index], dishes, requests)
        basket.add_bundle(key, bundle, at, prices, wishes)
      } else {
        basket.items.push(Item {
          key,
          name: purchase.name,
          notes: extras[index].names(),
          markdowns: copy purchase.markdowns,
          price,
          menu_price: shared / purchase.quantity + extras[index].menu_cost,
          purchase: at,
        })
      }
    }
  }

  for offer in receipt.offers { basket.add_offer(keys.next(offer.name), offer, answers) }
  basket
}

// "BIG MAC MEAL" lists its fries and its drink, but only its own name says that there's a burger.
// The chat tells that apart from a name such as "SAIGON LUNCH DEAL".
fn main_dish(purchase: Purchase, requests: [Request]) -> List<Part> {
  name = without_deal_words(purchase.name)
  is_listed = purchase.parts.any(part => likeness.compare(name, part.name).is_close)
  is_wanted = requests.any(it => likeness.compare(without_deal_words(it.dish), name).is_close)
  if is_wanted and not is_listed { [Part { name }] } else { [] }
}

pub fn without_deal_words(name: Str) -> Text {
  deal_words = vocabulary.deal_words + vocabulary.deal_trimmings
  name.words()
    .list()
    .filter(word => not words.has_any(words.words_of(word), deal_words))
    .map(word => Text(word))
    .join(" ")
}

// A deal that the receipt shows as one line, with the dishes that the payer says were in it.
fn opened_up(
  name: Str,
  amount: Size,
  extras: Extras,
  dishes: [Text],
  requests: [Request],
) -> Purchase {
  bundle = Purchase { name, quantity: 1, amount, parts: dishes.map(dish => Part { name: dish }) }
  var main = main_dish(bundle, requests)
  if main.is_empty() and requests.any(it => likeness.compare(it.dish, name).is_close) {
    main = [Part { name: "Rest of {name}" }]
  }

  var parts = main + bundle.parts
  if edit parts.first() is some(first) { first.options = extras.options }
  Purchase { ..bundle, parts }
}

fn Basket.add_bundle(
  edit self,
  key: Key,
  purchase: Purchase,
  position: Size,
  prices: PriceList,
  wishes: Wishes,
) {
  var keys = KeyMaker(), items = List<Item>()

  // Two deals may list their parts once between them, or once each.
  is_listed_once =
    purchase.parts.all(part => part.quantity == 1) and purchase.parts.size < 2 * purchase.quantity
  for at, part in purchase.parts {
    // An option that's printed straight under the deal is taken to be about its main dish.
    above: [Option] = if at == 0 { purchase.options[..] } else { [] }
    (price, source) = prices.of(part, purchase)
    count = if is_listed_once { purchase.quantity } else { part.quantity }
    item_keys = List.filled_by(count, _ => "{key}/{keys.next(part.name)}")
    extras = hand_out(above + part.options, item_keys.map(it => wishes.get(it) else []))

    // One that's on all of the deals is part of their price, and not of a dish's.
    on_dish = above.filter(it => it.reach(purchase.quantity) < purchase.quantity) + part.options
    shared = on_dish.filter(it => it.reach(count) == count).sum(it => Int(it.cost))
    for index, base in even_parts(shared, count) {
      items.push(Item {
        key: item_keys[index],
        name: part.name,
        notes: extras[index].names(),
        price: price + base + extras[index].cost(),
        menu_price: price + shared / count + extras[index].menu_cost,
        source,
        purchase: position,
        deal: @deals.size,
      })
    }
  }

  amount = purchase.charged()
  guess_prices(edit items, amount)
  @items.append(items)
  @deals.push(Deal {
    key,
    name: purchase.name,
    terms: :bundle(amount),
    quantity: purchase.quantity,
  })
}

// Until the payer says otherwise, the parts with no price split what the others leave of the
// deal's.
fn guess_prices(edit items: List<Item>, amount: Size) {
  left = max(0, amount - items.sum(item => Int(item.price)))
  var guesses = even_parts(left, items.count(item => item.source == :guessed))
  for edit item in items {
    if item.source == :guessed { item.price += guesses.pop() else 0 }
  }
}

fn Basket.add_offer(edit self, key: Key, offer: Offer, answers: Answers) {
  members = answers.members.get(key) else @likely_members(offer)
  deal = @deals.size
  for edit item in @items {
    if item.deal is none and members.has(item.key) { item.deal = deal }
  }

  @deals.push(Deal { key, name: offer.name, terms: :offer(offer) })
}

// The items just above an offer probably formed it.
fn Basket.likely_members(self, offer: Offer) -> List<Key> {
  above = @items.filter(item => item.purchase < offer.after and item.deal is none)
  above.last_items(usual_deal_size).map(item => item.key)
}

data PriceList { known: Map<Text, Size>, typed: Map<Text, money.Cents> }

// The price of one of a deal's parts on its own.
fn PriceList.of(self, part: Part, purchase: Purchase) -> (Size, PriceSource) {
  if @typed.get(part.name) is some(price) { return (price, :typed) }
  if purchase.listed_price(part) is some(price) { return (price, :printed) }
  if @known.get(price_key(part.name)) is some(price) { return (price, :elsewhere) }
  (0, :guessed)
}

fn known_prices(receipt: Receipt) -> Map<Text, Size> {
  var prices = Map<Text, Size>()
  for purchase in receipt.purchases {
    for part in purchase.parts {
      if purchase.listed_price(part) is some(price) { prices[price_key(part.name)] = price }
    }

    price = (purchase.amount - purchase.adjustment) / purchase.quantity
    if purchase.parts.is_empty() and price > 0 { prices[price_key(purchase.name)] = price }
  }

  prices
}

fn price_key(name: Str) -> Text { words.words_of(name).sorted().join(" ") }
