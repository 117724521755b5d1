import ./cards { cards_of }
import ./diagram
import ./helpers { decide, nth_choice, topics_of }
import ./saved { Saved }
import ./statements

type Pick = Int where 0 <= it <= 999

const openings = ["Ann: ", "Bo: ", "Ann Lee: ", "[12:01] Cy: ", "Me: ", ""]

const phrases = [
  "soup", "large soup", "2 burgers with bacon", "burger with egg", "the combo", "fries for Bo",
  "tea to share", "wings for the table", "same as Ann", "make it two", "make that a soup",
  "cancel the soup", "tea instead of the soup", "Bo and I will split the fries", "no bacon",
  "my soup never came", "Ann Lee's combo is missing", "Bo", "é ( ) #", "",
]

// One of these names is also the key of a deal's part.
const names = [
  "SOUP", "3 SOUP", "3 BURGER", "COMBO", "2 BURGER COMBO", "COMBO#1/SOUP", "TEA", "  SOUP",
  "  2 FRIES", "  LARGE", "  1 ADD BACON", "  1 ADD EGG", "  COUPON", "VOID SOUP", "MEAL DEAL",
  "PROMO", "TAX", "TIP", "DELIVERY", "FREE DELIVERY", "TOTAL", "2x", "",
]

const amounts = [
  "", "0.00", "0.01", "5.00", "5.00", "12.00", "(5.00)", "+0.50", "-5.00", "999999.99",
]

type Event =
  | say(Pick, Pick, Pick)
  | print(name: Pick, amount: Pick, place: Pick)
  | erase(Pick)
  | choose(Pick)
  | mark(Pick, Mark?)
  | share(Pick, Pick)
  | pair(Pick, Pick)
  | price(Pick, Cents)
  | regroup(Pick)

fn one_of(texts: [Str], pick: Pick) -> Text { texts[pick % texts.size] }

fn decision_for(event: Event, saved: Saved) -> Decision? {
  lunch = saved.lunch()
  if lunch.entries.is_empty() { return none }
  targets = lunch.entries.map(entry => lunch.target(entry))
  match event {
    :choose(pick) => nth_choice(saved, pick)
    :mark(pick, mark) => :mark(targets[pick % targets.size], mark)
    :share(pick, count) => :share(
      targets[pick % targets.size],
      ["Zed", "Ann", "Bo"].first_items(count % 4).map(it => Text(it)),
    )
    :pair(pick, request) => {
      key = try lunch.request_keys.get(request % max(1, lunch.request_keys.size))
      :confirm(key, targets[pick % targets.size].item)
    }
    :price(pick, cents) => :price(lunch.entries[pick % targets.size].item.to_price(), cents)
    :regroup(pick) => {
      entry = lunch.entries[pick % targets.size]
      if entry.item.dish_line is some(line) { return :call_one_dish(line, false) }
      if lunch.lists_parts(entry) {
        :call_one_dish((try lunch.bundle_of(entry)).key, true)
      } else {
        none
      }
    }
    else => none
  }
}

// The proofs leave the panics that are written out, those in libraries, and rows that share a key.
test "after any pastes and answers, the page can draw every line, and no mark is lost unasked" (
  events: [Event; 30],
) {
  set_time_limit(120s)
  var saved = Saved { chat: "", receipt: "" }, rows = List<Text>()
  for event in events {
    match event {
      :say(who, first, second) => saved.chat.add(
        "{one_of(openings, who)}{one_of(phrases, first)}, {one_of(phrases, second)}\n"
      )
      :print(name, amount, place) =>
        rows.insert(place % (rows.size + 1), "{one_of(names, name)} {one_of(amounts, amount)}")
      :erase(pick) => if rows.size > 3 { _ = rows.remove(pick % rows.size) }
      else => if decision_for(event, saved) is some(decision) {
        before = saved.lunch().entries.map(entry => entry.item)
        decide(edit saved, decision)

        // An answer changes no line's key, unless it opens up a deal or regroups one.
        after = saved.lunch().entries.map(entry => entry.item)
        expect decision is :add_part(_, _, _) | :call_one_dish(_, _)
          or after.map(it => it.key) == before.map(it => it.key)
      }
    }

    saved.receipt = rows.join("\n")
    lunch = saved.lunch()
    keys = lunch.entries.map(entry => entry.item.key)
      + lunch.deals.map(deal => deal.key)
      + Set.of(lunch.entries.filter_map(entry => entry.item.dish_line)).keys()
    expect Set.of(keys).size == keys.size and Set.of(keys) == Set.of(lunch.lines.keys())
    expect diagram.lay_out(lunch).threads.size == lunch.entries.count(it => it.pair is not none)
    expect saved.answers.marks.count((_, mark) => mark == :missing)
      == lunch.entries.count(entry => entry.mark == :missing)
        + topics_of(saved).count(it => it == :lost_mark)
    _ = (cards_of(lunch), statements.refund_request(lunch), statements.group_message(lunch))
  }
}
