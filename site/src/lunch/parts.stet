// Turns the parts of a line of deals into items, each with its options and its separate price.
import ../reading/labels
import ../reading/receipt { Option, Purchase }
import ../rules/money { add_up, as_sum }
import ../rules/spread { even_parts }
import ./answers { KeyBook }
import ./bundles { Bundle }
import ./item_options { hand_out }
import ./items { Item }
import ./keys { Key }
import ./looks { Look }
import ./separate_prices { PriceList, PriceSource, part_to_price }
import ./units { Unit, Wishes, wished_on }

// What one helping bears of a sum. `menu` leaves out any odd cent.
data Cost { exact: Size, menu: Size }

fn Cost.plus(self, cents: Size) -> Cost {
  Cost { exact: as_sum(@exact + cents), menu: as_sum(@menu + cents) }
}

// One helping of a part, as the receipt has it. Its `cost` includes what its `options` cost.
data Piece { look: Look, indent: Size, source: PriceSource, cost: Cost, options: Cost }

// A typed price is found by its part's key, and the key by how the part reads. So all of the pieces
// are read off the receipt before any of them becomes an item.
pub fn parts_in(
  edit book: KeyBook,
  deal: Key,
  bundle: Bundle,
  unit: Unit,
  prices: PriceList,
  wishes: Wishes,
) -> List<Item> {
  claim every item in result { item.purchase == unit.position }

  pieces = pieces_of(deal, bundle, unit, prices, wishes)
  keys = book.keys_for(pieces.map(piece => piece.look))
  var items = List.filled_by(pieces.size, at => pieces[at].as_item(keys[at], unit, prices))
  guess_prices(edit items, unit.price)
  items
}

fn pieces_of(
  deal: Key,
  bundle: Bundle,
  unit: Unit,
  prices: PriceList,
  wishes: Wishes,
) -> List<Piece> {
  var pieces = List<Piece>()
  purchase = bundle.purchase
  for at, part in purchase.parts {
    // An option that's printed straight under the deal is taken to be about its main dish.
    above: [Option] = if at == 0 { purchase.options[..] } else { [] }
    count = bundle.counts[at]
    wished = List.filled_by(count, index => wished_on(wishes, unit.position, pieces.size + index))
    handed = hand_out(above + part.options, wished)

    // A size that's on all of the deals is part of their price, and not of a dish's.
    on_dish = above.filter(it => not is_size_of_deal(it, purchase)) + part.options
    shared = add_up(on_dish.filter(it => it.reach(count) == count), it => it.cost)
    (price, source) = prices.of(part, purchase)
    printed = part.amount?.cents else 0

    // The odd cents of a printed price are spread along with the options', to keep them even.
    odd_cents = if source == :printed { printed % part.quantity } else { 0 }
    with_odd_cents = even_parts(as_sum(shared + odd_cents), count)
    for index, of_shared in even_parts(shared, count) {
      own = handed[index]
      menu = as_sum(shared / count + own.menu_cost)
      pieces.push(Piece {
        look: Look {
          name: part.name,
          price: as_sum(printed / part.quantity + menu),
          details: own.names(),
          deal,
        },
        indent: max(part.indent, unit.purchase.indent),
        source,
        cost: Cost { exact: as_sum(with_odd_cents[index] + own.cost()), menu }.plus(price),
        options: Cost { exact: as_sum(of_shared + own.cost()), menu },
      })
    }
  }

  pieces
}

fn is_size_of_deal(option: Option, deal: Purchase) -> Bool {
  option.reach(deal.quantity) == deal.quantity and labels.is_size(option.name)
}

fn Piece.as_item(self, key: Key, unit: Unit, prices: PriceList) -> Item {
  part = part_to_price(key, @look.name, @look.details, @source)
  (source, cost) = match prices.typed_for(part) {
    some(cents) => (PriceSource.typed(cents, part.has_printed_price), @options.plus(cents))
    none => (@source, @cost)
  }

  Item {
    key,
    name: @look.name,
    notes: @look.details,
    price: cost.exact,
    menu_price: cost.menu,
    source,
    purchase: unit.position,
    indent: @indent,
  }
}

// Until the payer says otherwise, the parts with no price split what the others leave of the
// deal's.
fn guess_prices(edit items: List<Item>, amount: Size) {
  left = max(0, amount - add_up(items, item => item.price))
  var guesses = even_parts(left, items.count(item => item.source == :guessed))
  for edit item in items {
    invariant every guess in guesses { guess <= left }

    if item.source == :guessed { item.price += guesses.pop() else 0 }
  }
}
