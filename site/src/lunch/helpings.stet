// Tells one helping of a dish from another that has the same name.
import ../reading/chat { Request }
import ../reading/likeness { is_same_word }
import ../reading/options { Term, terms_in }
import ../reading/words { mentions_deal }
import ./items { Basket, Item }

// The chat reads "burger with bacon and cheese" as a burger and some cheese. If the receipt has
// cheese only as an option on a burger, this makes it a note on the burger, as the bacon is.
pub fn note_toppings(edit requests: [Request], items: [Item]) {
  with_options = items.filter(item => not item.notes.is_empty()).group_by(item => item.name)
  if with_options.is_empty() { return }
  offered = with_options.map((name, lines) => (copy name, lines.flat_map(printed_terms)))
  names = Set.of(items.map(item => item.name)).keys()
  var latest_dishes = Map<Text, List<Size>>()
  for at in 0..requests.size {
    invariant every _, latest in latest_dishes {
      every helping in latest { helping < at }
    }

    request = copy requests[at]
    edit latest = latest_dishes.get_or_insert(request.speaker, [])
    host = latest.first().map(first => copy requests[first])
    if host is some(dish) and dish.notes.any(note => note.contains(request.dish)) { continue }
    if host == request {
      latest.push(at)
    } else if host is some(dish)
        and offered.any(((name, terms)) => is_topping(request, dish, name, terms))
        and not has_own_line(request, names) {
      for helping in latest {
        requests[helping].notes.append([request.dish] + request.notes)
      }

      requests[at].is_optional = true
    } else if not request.is_optional or has_own_line(request, names) {
      latest = [at]
    }
  }
}

fn is_topping(request: Request, host: Request, line: Str, printed: [Term]) -> Bool {
  asked = terms_in(request.dish)
  not asked.is_empty()
    and asked.all(term => printed.any(it => is_same_word(it.word, term.word)))
    and likeness.compare(host.dish, line).score > 0
}

fn has_own_line(request: Request, names: [Text]) -> Bool {
  names.any(name => likeness.compare(request.dish, name).is_close)
}

// The options that a request asks for, on a line whose name has these words. The chicken in
// "chicken bowl" only names a CHICKEN BOWL, and is no wish for EXTRA CHICKEN.
pub fn asked_terms(request: Request, name: [Text]) -> List<Term> {
  in_dish = terms_in(request.dish)
    .filter(term => term.degree != :usual or not name.any(word => is_same_word(word, term.word)))
  terms = in_dish + request.notes.flat_map(note => terms_in(note))

  // "Make it small" takes back an earlier "large".
  size = terms.last_where(is_size)
  terms.filter(term => not is_size(term) or term == size)
}

fn is_size(term: Term) -> Bool {
  term.degree != :no and term.word is "small" | "regular" | "medium" | "large"
}

pub fn printed_terms(item: Item) -> List<Term> { item.notes.flat_map(note => terms_in(note)) }

// To someone who asks for a whole deal, its other parts and their options are options too.
pub fn printed_with_deal(basket: Basket, item: Item) -> List<Term> {
  if item.deal is none { return printed_terms(item) }
  others = basket.items.filter(other => other.deal == item.deal and other.name != item.name)
  printed_terms(item) + others.flat_map(other => terms_in(other.name) + printed_terms(other))
}

// An item, and the request that it has gone to.
pub data Helping { item: read Item, is_whole_deal: Bool, party: Text }

pub fn Helping.new(item: Item, request: Request) -> Helping {
  Helping { item, is_whole_deal: mentions_deal(request.dish), party: party_of(request) }
}

// Names whoever a request is for.
pub fn party_of(request: Request) -> Text {
  match request.company {
    :named(people) => people.sorted().join(" and ")
    :everyone => "Everyone"
    :whoever => request.speaker
  }
}

// What the receipt asks for a helping, which is its deal's price if that was asked for whole.
pub fn Helping.price(self, basket: Basket) -> Size {
  proved require basket.has_deal_of(@item)

  if @is_whole_deal and @item.deal is some(deal) and basket.deals[deal].price_of_one() is some(it) {
    return it
  }

  @item.menu_price
}

// Whether two helpings are on lines that have one name and different prices.
pub fn differ_in_price(basket: Basket, one: Helping, other: Helping) -> Bool {
  proved require basket.has_deal_of(one.item) and basket.has_deal_of(other.item)

  is_same_dish = one.item.name == other.item.name
  if is_same_dish and one.item.menu_price != other.item.menu_price { return true }

  // A deal's own line counts for whoever asked for it whole, and where it's all that prices a part.
  (some(first), some(second)) = (one.item.deal, other.item.deal) else return false
  (deal, twin) = (basket.deals[first], basket.deals[second])
  if deal.name != twin.name or deal.price_of_one() == twin.price_of_one() { return false }
  if one.is_whole_deal or other.is_whole_deal { return true }
  is_same_dish
    and one.item.source == :guessed
    and dishes_in(basket, first) == dishes_in(basket, second)
}

fn dishes_in(basket: Basket, deal: Size) -> Set<Text> {
  Set.of(basket.items.filter_map(item => if item.deal == deal { copy item.name } else { none }))
}
