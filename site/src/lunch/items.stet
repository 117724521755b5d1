// Turns a receipt into single items, each with its separate price and the deal that it's in.
import ../reading/chat { Request }
import ../reading/labels
import ../reading/options { Term, terms_in }
import ../reading/receipt { Offer, Option, Part, Purchase, Receipt, charged_for, food_on }
import ../reading/rows { Quantity }
import ../reading/words
import ../rules/money { Cents, add_up, as_sum }
import ../rules/spread { even_parts }
import ./answers { Answers, Key, KeyBook, PartToPrice }
import ./bundles { Bundle, as_listed, opened_up }
import ./extras { hand_out }
import ./looks { Look }
import ./units { Unit, Wishes, helpings_of, units_in, wished_on }

// Where a separate price came from. `elsewhere` is another line of the same receipt.
pub type PriceSource = printed | elsewhere | typed | guessed

// `purchase` is a position in the receipt's purchases, and `deal` is one in the deals. `notes`
// has the options that are printed under the item. `menu_price` is its `price` without any odd cent
// or estimate, neither of which makes it a dearer helping. `dish_line` is the key of its line, if
// that reads as a deal and the payer has said that it's one dish. `typed` is a part's price before
// its options, if that's the payer's.
pub data Item {
  key: Key,
  name: Text,
  notes: List<Text>,
  markdowns: List<Text> = [],
  price: Size,
  menu_price: Size,
  source: PriceSource = :printed,
  has_printed_price: Bool = true,
  typed: Cents? = none,
  purchase: Size,
  indent: Size = 0,
  deal: Size? = none,
  dish_line: Key? = none,
}

pub fn Item.to_price(self) -> PartToPrice {
  PartToPrice {
    key: @key,
    name: @name,
    options: @notes.sorted(),
    has_printed_price: @has_printed_price,
  }
}

// A bundle has one price for all of its parts. An offer takes a saving off items at full price.
pub type Terms = bundle(amount: Size) | offer(Offer)
pub data Deal { key: Key, name: Text, terms: Terms, quantity: Quantity = 1 }

// `lines` says how each item and each deal reads, by its key.
pub type Basket {
  pub readonly items: List<Item> = [],
  pub readonly deals: List<Deal> = [],
  pub readonly lines: Map<Key, Look> = Map(),
}
  claim every item in @items {
    if item.deal is some(deal) { deal < @deals.size }
  }

pub fn Basket.has_deal_of(self, item: Item) -> Bool {
  if item.deal is some(deal) { deal < @deals.size } else { true }
}

// The separate prices of the items that are in this deal, or in none.
pub spec fn price_in(items: [Item], deal: Size?) -> Int {
  items.sum(item => if item.deal == deal { Int(item.price) } else { 0 })
}

// What the till charged for these deals, which are the basket's first.
pub spec fn cost_of_deals(items: [Item], deals: [Deal]) -> Int {
  last = deals.last() else return 0
  cost_of_deals(items, deals[..deals.size - 1]) + match last.terms {
    :bundle(amount) => Int(amount)
    :offer(offer) => price_in(items, deals.size - 1) - offer.saving
  }
}

pub spec fn cost_of(basket: Basket) -> Int {
  price_in(basket.items, none) + cost_of_deals(basket.items, basket.deals)
}

pub spec fn is_from(items: [Item], purchases: Int) -> Bool {
  every item in items { item.purchase < purchases }
}

proof fn deals_cost_the_same(before: [Item], after: [Item], deals: [Deal]) {
  require every deal in 0..deals.size { price_in(before, deal) == price_in(after, deal) }
  claim cost_of_deals(before, deals) == cost_of_deals(after, deals)

  if deals.size > 0 { deals_cost_the_same(before, after, deals[..deals.size - 1]) }
}

pub fn Deal.price_of_one(self) -> Size? {
  if @terms is :bundle(amount) { amount / @quantity } else { none }
}

// A meal deal is usually a main, a side and a drink.
const usual_deal_size = 3

pub fn itemize(
  receipt: Receipt,
  requests: [Request],
  answers: Answers,
  wishes: Wishes = Map(),
) -> Basket {
  // No line of the receipt is lost or counted twice.
  claim cost_of(result) == food_on(receipt)
  claim is_from(result.items, receipt.purchases.size)

  sold = units_in(receipt.purchases, wishes)
  offers = receipt.offers.map(offer => Look { name: offer.name, price: offer.saving })
  var basket = Basket {}, book = KeyBook(answers)
  keys = book.keys_for(sold.map(unit => unit.look()) + offers)
  var purchases = copy receipt.purchases
  for at, unit in sold {
    if answers.dishes.has(keys[at]) { purchases[unit.position] = unit.purchase.as_one_dish() }
  }

  prices = PriceList { known: known_prices(purchases), answers, purchases }
  for at, unit in sold {
    invariant is_from(basket.items, receipt.purchases.size)
    invariant cost_of(basket) == sold[..at].sum(it => Int(it.price))

    key = keys[at]
    if not unit.purchase.parts.is_empty() and answers.dishes.has(key) {
      basket.add_one_dish(edit book, key, unit, wishes)
    } else if not unit.purchase.parts.is_empty() {
      basket.add_bundle(edit book, key, as_listed(unit.purchase, requests), unit, prices, wishes)
    } else if answers.parts.get(key) is some(dishes) {
      basket.add_bundle(edit book, key, opened_up(unit, dishes, requests), unit, prices, wishes)
    } else {
      basket.add_single(key, unit)
    }
  }

  for at, offer in receipt.offers {
    invariant cost_of(basket)
      == receipt.purchases.sum(charged_for) - receipt.offers[..at].sum(it => Int(it.saving))

    basket.add_offer(keys[sold.size + at], offer, answers)
  }

  basket.lines = book.given
  basket
}

// Its helpings get their keys under the line's, as a deal's parts do.
fn Basket.add_one_dish(edit self, edit book: KeyBook, key: Key, unit: Unit, wishes: Wishes) {
  claim every size: Size {
    if is_from(old @items, size) and unit.position < size { is_from(@items, size) }
  }

  claim cost_of(self) == cost_of(old self) + unit.price

  dish = Purchase { ..unit.purchase.as_one_dish(), amount: unit.price }
  helpings = helpings_of(dish, unit.position, wishes)
  keys = book.keys_for(helpings.map(helping => Look { ..helping.look(), deal: key }))
  for at, helping in helpings { @add_single(keys[at], helping, dish_line: key) }
}

fn Basket.add_single(edit self, key: Key, unit: Unit, take dish_line: Key? = none) {
  claim every size: Size {
    if is_from(old @items, size) and unit.position < size { is_from(@items, size) }
  }

  claim cost_of(self) == cost_of(old self) + unit.price

  @items.push(Item {
    key,
    name: unit.purchase.name,
    notes: unit.extras.names(),
    markdowns: copy unit.purchase.markdowns,
    price: unit.price,
    menu_price: unit.menu_price,
    purchase: unit.position,
    indent: unit.purchase.indent,
    dish_line,
  })

  proof deals_cost_the_same(old @items, @items, @deals)
}

fn Basket.add_bundle(
  edit self,
  edit book: KeyBook,
  key: Key,
  bundle: Bundle,
  unit: Unit,
  prices: PriceList,
  wishes: Wishes,
) {
  claim every size: Size {
    if is_from(old @items, size) and unit.position < size { is_from(@items, size) }
  }

  claim cost_of(self) == cost_of(old self) + unit.price

  parts = parts_in(edit book, key, bundle, unit, prices, wishes)
  deal = @deals.size
  for part in take parts {
    invariant every other: Size? {
      other == deal or price_in(@items, other) == price_in(old @items, other)
    }

    @items.push(Item { ..part, deal })
  }

  @deals.push(Deal {
    key,
    name: bundle.purchase.name,
    terms: :bundle(unit.price),
    quantity: bundle.purchase.quantity,
  })
}

fn parts_in(
  edit book: KeyBook,
  key: Key,
  bundle: Bundle,
  unit: Unit,
  prices: PriceList,
  wishes: Wishes,
) -> List<Item> {
  claim every item in result { item.purchase == unit.position }

  var items = List<Item>(), lines = List<Look>(), option_costs = List<(Size, Size)>()
  purchase = bundle.purchase
  for at, part in purchase.parts {
    // An option that's printed straight under the deal is taken to be about its main dish.
    above: [Option] = if at == 0 { purchase.options[..] } else { [] }
    (price, source) = prices.of(part, purchase)
    count = bundle.counts[at]
    wished = List.filled_by(count, index => wished_on(wishes, unit.position, items.size + index))
    extras = hand_out(above + part.options, wished)

    // A size that's on all of the deals is part of their price, and not of a dish's.
    on_dish = above.filter(it => not is_size_of_deal(it, purchase)) + part.options
    shared = add_up(on_dish.filter(it => it.reach(count) == count), it => it.cost)
    odd_cents = if source == :printed { (part.amount?.cents else 0) % part.quantity } else { 0 }
    for_shared = even_parts(shared, count)
    for index, base in even_parts(as_sum(shared + odd_cents), count) {
      // A price that the payer types is no part of how a line reads.
      (notes, for_options) = (extras[index].names(), shared / count + extras[index].menu_cost)
      printed = as_sum((part.amount?.cents else 0) / part.quantity + for_options)
      lines.push(Look { name: part.name, price: printed, details: notes, deal: key })
      option_costs.push((as_sum(for_shared[index] + extras[index].cost()), as_sum(for_options)))
      items.push(Item {
        key: "",
        name: part.name,
        notes,
        price: as_sum(price + base + extras[index].cost()),
        menu_price: as_sum(price + for_options),
        source,
        has_printed_price: source == :printed,
        purchase: unit.position,
        indent: max(part.indent, unit.purchase.indent),
      })
    }
  }

  for at, part_key in book.keys_for(lines) {
    edit item = items[at]
    item.key = part_key
    cents = prices.typed_for(item.to_price()) else continue
    (cost, menu_cost) = option_costs[at]
    (item.price, item.menu_price) = (as_sum(cents + cost), as_sum(cents + menu_cost))
    (item.source, item.typed) = (:typed, cents)
  }

  guess_prices(edit items, unit.price)
  items
}

fn is_size_of_deal(option: Option, deal: Purchase) -> Bool {
  option.reach(deal.quantity) == deal.quantity and labels.is_size(option.name)
}

// Until the payer says otherwise, the parts with no price split what the others leave of the
// deal's.
fn guess_prices(edit items: List<Item>, amount: Size) {
  left = max(0, amount - add_up(items, item => item.price))
  var guesses = even_parts(left, items.count(item => item.source == :guessed))
  for edit item in items {
    if item.source == :guessed { item.price += guesses.pop() else 0 }
  }
}

fn Basket.add_offer(edit self, key: Key, offer: Offer, answers: Answers) {
  claim every size: Size {
    if is_from(old @items, size) { is_from(@items, size) }
  }

  claim cost_of(self) == cost_of(old self) - offer.saving

  members = answers.members.get(key) else @likely_members(offer)
  deal = @deals.size
  for at in 0..@items.size {
    // Whatever leaves the single items joins this offer.
    invariant price_in(@items, none) + price_in(@items, deal) == price_in(old @items, none)

    if @items[at].deal is none and members.has(@items[at].key) { @items[at].deal = deal }
  }

  proof deals_cost_the_same(old @items, @items, @deals)
  @deals.push(Deal { key, name: offer.name, terms: :offer(offer) })
}

// The items just above an offer probably formed it.
fn Basket.likely_members(self, offer: Offer) -> List<Key> {
  above = @items.filter(item => item.purchase < offer.after and item.deal is none)
  above.last_items(usual_deal_size).map(item => item.key)
}

data PriceList { known: List<Known>, answers: read Answers, purchases: [Purchase] }

// A price that the receipt gives for a dish, with the options that it may cover.
data Known { dish: Text, covers: List<Term>, price: Size }

fn PriceList.typed_for(self, part: PartToPrice) -> Cents? {
  // A price that's typed for one part never replaces another part's printed price.
  claim if part.has_printed_price and result is some(cents) {
    @answers.typed_prices.any(it => it.part.key == part.key and it.cents == cents)
      or (@answers.prices.get(part.name) == cents and @times_listed(part.name) == 1)
  }

  if @answers.typed_prices.last_where(it => it.is_for(part)) is some(typed) { return typed.cents }

  // An earlier version didn't note which part a price was typed for.
  cents = try @answers.prices.get(part.name)
  if part.has_printed_price and @times_listed(part.name) != 1 { none } else { cents }
}

fn PriceList.times_listed(self, name: Str) -> Size {
  @purchases.flat_map(purchase => purchase.parts).count(part => part.name == name)
}

// What the receipt says that one of a deal's parts costs on its own.
fn PriceList.of(self, part: Part, purchase: Purchase) -> (Size, PriceSource) {
  if purchase.listed_price(part) is some(price) { return (price, :printed) }

  // A large tea's price isn't a plain one's. Among lines that are as alike, the lowest counts, so
  // that the deal makes the part no dearer than any of them.
  (dish, has) = (price_key(part.name), unpriced_terms(part.options))
  alike = @known.filter(it => it.dish == dish and it.covers.all(term => has.has(term)))
  nearest = alike.min_by(it => (-it.covers.size, it.price)) else return (0, :guessed)
  (nearest.price, :elsewhere)
}

fn known_prices(purchases: [Purchase]) -> List<Known> {
  var known = List<Known>()
  for purchase in purchases {
    for part in purchase.parts {
      price = purchase.listed_price(part) else continue
      known.push(Known { dish: price_key(part.name), covers: unpriced_terms(part.options), price })
    }

    plain = purchase.amount + purchase.taken_off - add_up(purchase.options, option => option.cost)
    price = plain / purchase.quantity
    if purchase.parts.is_empty() and price > 0 {
      covers = unpriced_terms(purchase.options)
      known.push(Known { dish: price_key(purchase.name), covers, price: as_sum(price) })
    }
  }

  known
}

// The options whose cost, if they have one, is hidden in their dish's price.
fn unpriced_terms(printed: [Option]) -> List<Term> {
  terms = printed.filter(option => option.cost == 0).flat_map(option => terms_in(option.name))
  terms.filter(term => term.degree is :usual | :extra)
}

fn price_key(name: Str) -> Text { words.words_of(name).sorted().join(" ") }
