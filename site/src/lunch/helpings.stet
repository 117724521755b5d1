// Tells one helping of a dish from another that has the same name.
import ../reading/chat { Request }
import ../reading/likeness { is_same_word }
import ../reading/options { Term, terms_in }
import ./items { Basket, Item }

// The options that a request asks for, on a line whose name has these words. The chicken in
// "chicken bowl" only names a CHICKEN BOWL, and is no wish for EXTRA CHICKEN.
pub fn asked_terms(request: Request, name: [Text]) -> List<Term> {
  in_dish = terms_in(request.dish)
    .filter(term => term.degree != :usual or not name.any(word => is_same_word(word, term.word)))
  terms = in_dish + request.notes.flat_map(note => terms_in(note))

  // "Make it small" takes back an earlier "large".
  size = terms.last_where(is_size)
  terms.filter(term => not is_size(term) or term == size)
}

fn is_size(term: Term) -> Bool {
  term.degree != :no and term.word is "small" | "regular" | "medium" | "large"
}

pub fn printed_terms(item: Item) -> List<Term> { item.notes.flat_map(note => terms_in(note)) }

// To someone who asks for a whole deal, its other parts and their options are options too.
pub fn printed_with_deal(basket: Basket, item: Item) -> List<Term> {
  if item.deal is none { return printed_terms(item) }
  others = basket.items.filter(other => other.deal == item.deal and other.name != item.name)
  printed_terms(item) + others.flat_map(other => terms_in(other.name) + printed_terms(other))
}
