// Finds the people whom a word names, in an order or in a complaint. What's around the word is left
// to clauses.stet and mentions.stet, since an order has no receipt to tell Tom from a tom yum.
import unicode
import ../rules/charges { Person }
import ./vocabulary
import ./words { key_of, words_of }

pub fn first_name(person: Str) -> Text { key_of(person.cut(' ').0) }

// People are mentioned by their first names. A name such as Will needs its capital.
pub fn people_named(token: Str, people: [Person]) -> List<Person> {
  key = key_of(token)
  if key.is_empty() or (vocabulary.filler.has(key) and token == unicode.lower(token)) { return [] }
  people.filter(person => spells(key, first_name(person)))
}

// A complaint doesn't name someone whose name begins with a symbol, as "🌸 Di" does. Their first
// name is empty, so an order takes a lone "s" for its possessive, and that's kept so that saved
// lunches read as they did.
pub fn people_named_in_complaint(token: Str, people: [Person]) -> List<Person> {
  people_named(token, people).filter(person => not first_name(person).is_empty())
}

// In an order, any word of a name may follow the first, so "Mary Li" picks out Mary Jo Li. The word
// is only being kept out of the dish's name, or choosing between two Marys.
pub fn is_any_name_of(token: Str, person: Str) -> Bool {
  key = key_of(token)
  words_of(person).any(name => spells(key, name))
}

// In a complaint, the word after the first name has to be all the rest, or else it's read as
// whatever comes next. So "Mary Li" means every Mary there, and the payer is offered each one's
// dish.
pub fn is_rest_of_name(key: Str, person: Str) -> Bool {
  claim not result or key.size > 0

  rest = key_of(person.cut(' ').1 else "")
  not rest.is_empty() and spells(key, rest)
}

// A key has no apostrophe, so "bos" is Bo's.
fn spells(key: Str, name: Str) -> Bool { key == name or key.strip_suffix("s") == name }

// Those among these people who have the first name of another.
pub fn namesakes_in(people: [Person]) -> List<Person> {
  people.filter(
    person => people.any(other => other != person and first_name(other) == first_name(person))
  )
}
