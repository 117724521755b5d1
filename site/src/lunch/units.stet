// Cuts the receipt's lines into units, each of which the payer's answers can be about.
import ../reading/options { Term }
import ../reading/receipt { Part, Purchase, charged_for }
import ../rules/money { add_up, as_sum }
import ../rules/spread { even_parts, spread }
import ./item_options { ItemOptions, hand_out }
import ./looks { Look }

// The options that were asked for on each purchase's items, in order, by the purchase's position.
pub type Wishes = Map<Size, List<List<Term>>>

pub fn wished_on(wishes: Wishes, purchase: Size, item: Size) -> List<Term> {
  copy ((wishes.get(purchase) else return []).get(item) else return [])
}

// One helping of a plain line, or the whole of a line that lists its parts.
pub data Unit {
  purchase: read Purchase,
  position: Size,
  price: Size,
  menu_price: Size,
  options: ItemOptions = ItemOptions {},
}

pub fn units_in(purchases: [Purchase], wishes: Wishes) -> List<Unit> {
  claim every unit in result { unit.position < purchases.size }
  claim result.sum(unit => Int(unit.price)) == purchases.sum(charged_for)

  var units = List<Unit>()
  for position, purchase in purchases {
    if purchase.parts.is_empty() {
      units.append(helpings_of(purchase, position, wishes))
    } else {
      price = purchase.charged()
      units.push(Unit { purchase, position, price, menu_price: price })
    }
  }

  units
}

pub fn helpings_of(purchase: Purchase, position: Size, wishes: Wishes) -> List<Unit> {
  claim every unit in result { unit.position == position }
  claim result.sum(unit => Int(unit.price)) == purchase.amount

  wished = List.filled_by(purchase.quantity, at => wished_on(wishes, position, at))
  handed = hand_out(purchase.options, wished)

  // A markdown comes off the options only once the rest of the line is free.
  costs = handed.map(it => it.cost())
  for_options = min(purchase.amount, add_up(costs, cost => cost))
  surcharges = spread(for_options, costs)
  shared = purchase.amount - for_options
  var units = List<Unit>()
  bases = even_parts(shared, purchase.quantity)
  for at, base in bases {
    units.push(Unit {
      purchase,
      position,
      price: base + surcharges[at],
      menu_price: as_sum(shared / purchase.quantity + handed[at].menu_cost),
      options: handed[at],
    })
  }

  units
}

pub fn Unit.look(self) -> Look {
  details = if @purchase.parts.is_empty() {
    @options.names()
  } else {
    ["{@purchase.quantity}"]
      + @purchase.options.map(option => option.name)
      + @purchase.parts.flat_map(details_of)
  }

  Look { name: @purchase.name, price: @menu_price, details: details + @purchase.markdowns }
}

fn details_of(part: Part) -> List<Text> {
  ["{part.quantity} {part.name} {part.amount?.cents else 0}"]
    + part.options.map(option => option.name)
}
