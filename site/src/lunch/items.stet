// Turns a receipt into single items, each with its separate price and the deal that it's in.
import ../reading/chat { Request }
import ../reading/receipt { Offer, Purchase, Receipt, charged_for, food_on }
import ../reading/rows { Quantity }
import ./answers { Answers, KeyBook, PartToPrice }
import ./bundles { Bundle, as_listed, opened_up }
import ./keys { Key }
import ./looks { Look }
import ./parts { parts_in }
import ./separate_prices { PriceList, PriceSource, part_to_price }
import ./units { Unit, Wishes, helpings_of, units_in }

// `purchase` is a position in the receipt's purchases, and `deal` is one in the deals. `notes`
// has the options that are printed under the item. `menu_price` is its `price` without any odd cent
// or estimate, neither of which makes it a dearer helping. `dish_line` is the key of its line, if
// that reads as a deal and the payer has said that it's one dish.
pub data Item {
  key: Key,
  name: Text,
  notes: List<Text>,
  markdowns: List<Text> = [],
  price: Size,
  menu_price: Size,
  source: PriceSource = :printed,
  purchase: Size,
  indent: Size = 0,
  deal: Size? = none,
  dish_line: Key? = none,
}

pub fn Item.to_price(self) -> PartToPrice { part_to_price(@key, @name, @notes, @source) }

// A bundle has one price for all of its parts. An offer takes a saving off items at full price.
pub type Terms = bundle(amount: Size) | offer(Offer)
pub data Deal { key: Key, name: Text, terms: Terms, quantity: Quantity = 1 }

// `lines` says how each item and each deal reads, by its key.
pub type Basket {
  pub readonly items: List<Item> = [],
  pub readonly deals: List<Deal> = [],
  pub readonly lines: Map<Key, Look> = Map(),
}
  claim every item in @items {
    if item.deal is some(deal) { deal < @deals.size }
  }

pub fn Basket.has_deal_of(self, item: Item) -> Bool {
  if item.deal is some(deal) { deal < @deals.size } else { true }
}

// The separate prices of the items that are in this deal, or in none.
pub spec fn price_in(items: [Item], deal: Size?) -> Int {
  items.sum(item => if item.deal == deal { Int(item.price) } else { 0 })
}

// What the till charged for these deals, which are the basket's first.
pub spec fn cost_of_deals(items: [Item], deals: [Deal]) -> Int {
  last = deals.last() else return 0
  cost_of_deals(items, deals[..deals.size - 1]) + match last.terms {
    :bundle(amount) => Int(amount)
    :offer(offer) => price_in(items, deals.size - 1) - offer.saving
  }
}

pub spec fn cost_of(basket: Basket) -> Int {
  price_in(basket.items, none) + cost_of_deals(basket.items, basket.deals)
}

pub spec fn is_from(items: [Item], purchases: Int) -> Bool {
  every item in items { item.purchase < purchases }
}

proof fn deals_cost_the_same(before: [Item], after: [Item], deals: [Deal]) {
  require every deal in 0..deals.size { price_in(before, deal) == price_in(after, deal) }
  claim cost_of_deals(before, deals) == cost_of_deals(after, deals)

  if deals.size > 0 { deals_cost_the_same(before, after, deals[..deals.size - 1]) }
}

pub fn Deal.price_of_one(self) -> Size? {
  if @terms is :bundle(amount) { amount / @quantity } else { none }
}

// A meal deal is usually a main, a side and a drink.
const usual_deal_size = 3

pub fn itemize(
  receipt: Receipt,
  requests: [Request],
  answers: Answers,
  wishes: Wishes = Map(),
) -> Basket {
  // No line of the receipt is lost or counted twice.
  claim cost_of(result) == food_on(receipt)
  claim is_from(result.items, receipt.purchases.size)

  sold = units_in(receipt.purchases, wishes)
  offers = receipt.offers.map(offer => Look { name: offer.name, price: offer.saving })
  var basket = Basket {}, book = KeyBook(answers)
  keys = book.keys_for(sold.map(unit => unit.look()) + offers)
  var purchases = copy receipt.purchases
  for at, unit in sold {
    if answers.dishes.has(keys[at]) { purchases[unit.position] = unit.purchase.as_one_dish() }
  }

  prices = PriceList(purchases, answers)
  for at, unit in sold {
    invariant is_from(basket.items, receipt.purchases.size)
    invariant cost_of(basket) == sold[..at].sum(it => Int(it.price))

    key = keys[at]
    if not unit.purchase.parts.is_empty() and answers.dishes.has(key) {
      basket.add_one_dish(edit book, key, unit, wishes)
    } else if not unit.purchase.parts.is_empty() {
      basket.add_bundle(edit book, key, as_listed(unit.purchase, requests), unit, prices, wishes)
    } else if answers.parts.get(key) is some(dishes) {
      basket.add_bundle(edit book, key, opened_up(unit, dishes, requests), unit, prices, wishes)
    } else {
      basket.add_single(key, unit)
    }
  }

  for at, offer in receipt.offers {
    invariant cost_of(basket)
      == receipt.purchases.sum(charged_for) - receipt.offers[..at].sum(it => Int(it.saving))

    basket.add_offer(keys[sold.size + at], offer, answers)
  }

  basket.lines = book.given
  basket
}

// Its helpings get their keys under the line's, as a deal's parts do.
fn Basket.add_one_dish(edit self, edit book: KeyBook, key: Key, unit: Unit, wishes: Wishes) {
  claim every size: Size {
    if is_from(old @items, size) and unit.position < size { is_from(@items, size) }
  }

  claim cost_of(self) == cost_of(old self) + unit.price

  dish = Purchase { ..unit.purchase.as_one_dish(), amount: unit.price }
  helpings = helpings_of(dish, unit.position, wishes)
  keys = book.keys_for(helpings.map(helping => Look { ..helping.look(), deal: key }))
  for at, helping in helpings { @add_single(keys[at], helping, dish_line: key) }
}

fn Basket.add_single(edit self, key: Key, unit: Unit, take dish_line: Key? = none) {
  claim every size: Size {
    if is_from(old @items, size) and unit.position < size { is_from(@items, size) }
  }

  claim cost_of(self) == cost_of(old self) + unit.price

  @items.push(Item {
    key,
    name: unit.purchase.name,
    notes: unit.options.names(),
    markdowns: copy unit.purchase.markdowns,
    price: unit.price,
    menu_price: unit.menu_price,
    purchase: unit.position,
    indent: unit.purchase.indent,
    dish_line,
  })

  proof deals_cost_the_same(old @items, @items, @deals)
}

fn Basket.add_bundle(
  edit self,
  edit book: KeyBook,
  key: Key,
  bundle: Bundle,
  unit: Unit,
  prices: PriceList,
  wishes: Wishes,
) {
  claim every size: Size {
    if is_from(old @items, size) and unit.position < size { is_from(@items, size) }
  }

  claim cost_of(self) == cost_of(old self) + unit.price

  parts = parts_in(edit book, key, bundle, unit, prices, wishes)
  deal = @deals.size
  for part in take parts {
    invariant every other: Size? {
      other == deal or price_in(@items, other) == price_in(old @items, other)
    }

    @items.push(Item { ..part, deal })
  }

  @deals.push(Deal {
    key,
    name: bundle.purchase.name,
    terms: :bundle(unit.price),
    quantity: bundle.purchase.quantity,
  })
}

fn Basket.add_offer(edit self, key: Key, offer: Offer, answers: Answers) {
  claim every size: Size {
    if is_from(old @items, size) { is_from(@items, size) }
  }

  claim cost_of(self) == cost_of(old self) - offer.saving

  members = answers.members.get(key) else @likely_members(offer)
  deal = @deals.size
  for at in 0..@items.size {
    // Whatever leaves the single items joins this offer.
    invariant price_in(@items, none) + price_in(@items, deal) == price_in(old @items, none)

    if @items[at].deal is none and members.has(@items[at].key) { @items[at].deal = deal }
  }

  proof deals_cost_the_same(old @items, @items, @deals)
  @deals.push(Deal { key, name: offer.name, terms: :offer(offer) })
}

// The items just above an offer probably formed it.
fn Basket.likely_members(self, offer: Offer) -> List<Key> {
  above = @items.filter(item => item.purchase < offer.after and item.deal is none)
  above.last_items(usual_deal_size).map(item => item.key)
}
