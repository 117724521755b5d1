// Asks whether the lines that are printed under a missing dish came.
import ../lunch/keys { Settled }
import ../lunch/lunch { Lunch }
import ../reading/rows { is_indented }
import ../reading/words { has_any }
import ./question { Question, choice, with_price }

// A priced line under a dish that never arrived may be its topping, or a dish that came by itself.
pub fn about_toppings(lunch: Lunch, position: Size) -> List<Question> {
  require position < lunch.entries.size

  dish = lunch.entries[position]
  if dish.mark != :missing { return [] }
  var asked = List<Question>()
  for entry in lunch.entries[position + 1..] {
    item = entry.item
    if item.purchase == dish.item.purchase and item.name == dish.item.name { continue }
    if not is_indented(item.indent, dish.item.indent) { break }
    is_anothers = not entry.eaters.is_empty() and not has_any(entry.eaters, dish.eaters)
    if is_anothers or item.price == 0 or entry.mark is not none { continue }

    settled = Settled.came(item.key)
    asked.push(Question {
      id: settled.id(),
      topic: :topping,
      text: "{dish.item.name} never arrived, and {with_price(lunch, item)} is printed under it. Did {item.name} come?",
      choices: [
        choice("Yes, it came", :settle(settled)),
        choice("No, it never arrived", :mark(lunch.target(entry), :missing)),
      ],
      item: item.key,
    })
  }

  asked
}
