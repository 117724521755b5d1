// Puts a line's options on its items. The receipt says how many have each, but not which.
import ../reading/options { Term, agreement, terms_in }
import ../reading/receipt { Option, Purchase }
import ../rules/money { add_up, as_sum }
import ../rules/spread { even_parts }

// One item's options. Each has the cost that this item bears, except that one which is on all of
// them is left in the line's price. `menu_cost` is their sum without any odd cent.
pub data ItemOptions { all: List<Option> = [], menu_cost: Size = 0 }

pub fn ItemOptions.cost(self) -> Size { add_up(@all, option => option.cost) }

pub fn ItemOptions.names(self) -> List<Text> { @all.map(option => option.name) }

// `wishes` has what was asked for on each item. An option that nobody asked for goes on the
// plainest ones.
pub fn hand_out(printed: [Option], wishes: [List<Term>]) -> List<ItemOptions> {
  claim result.size == wishes.size

  seats = List.filled_by(wishes.size, at => at)
  appeal = printed.map(option => {
    terms = terms_in(option.name)
    wishes.map(wish => agreement(wish, terms))
  })

  var loads = seats.map(at => Int(appeal.count(row => row[at] > 0)))
  var handed = seats.map(_ => ItemOptions {})
  for index, option in printed {
    reach = option.reach(seats.size)
    cost = if reach < seats.size { option.cost } else { 0 }
    keenest = seats.sorted_by(at => {
      has_it_already = handed[at].names().has(option.name)
      (appeal[index][at] <= 0, has_it_already, -appeal[index][at], loads[at])
    })

    for rank, part in even_parts(cost, reach) {
      at = keenest[rank]
      handed[at].all.push(Option { name: option.name, cost: part })
      handed[at].menu_cost = as_sum(handed[at].menu_cost + cost / reach)
      if appeal[index][at] <= 0 { loads[at] += 1 }
    }
  }

  handed
}

// One bacon and one cheese may be on the same burger or on two, and only the chat can say.
pub fn may_combine(purchase: Purchase) -> Bool {
  printed = purchase.options + purchase.parts.flat_map(part => part.options)
  has_several = purchase.quantity > 1 or purchase.parts.any(part => part.quantity > 1)
  has_several and printed.count(option => option.count is not none) > 1
}
