// Cuts a message into clauses, each of which is about one dish at most.
import unicode
import ../rules/charges { Person }
import ../rules/money
import ./names { first_name, is_any_name_of, people_named }
import ./rows { Quantity }
import ./vocabulary
import ./words { has_phrase, key_of, words_of }

// A `remark` is about the dish before it, like "no onions". What comes after "with" is a `side`,
// which may be a dish of its own or only a topping.
pub type Role = dish | side | remark

// `text` is as it was typed, and `words` are folded. `dish` is the part that names some food, and
// `named` has the other people who are mentioned, or who may be. A `handout` is a count of an
// earlier dish's helpings that are for them, or else for the speaker, as in "one for Bo".
pub data Clause {
  role: Role,
  text: Text,
  words: List<Text>,
  dish: Text,
  quantity: Quantity?,
  named: List<Person>,
  handout: Quantity? = none,
}

const remark_starts = vocabulary.set_of("easy extra hold less light no not w/o without")
const connectors = vocabulary.set_of("& + also and but plus")

// These words steer an order, and aren't part of a dish's name.
const instructions = vocabulary.set_of(
  "+1 cancel change ditto drop forget nevermind nvm scrap scratch skip switch what whatever"
)

// These may come between a count and its "for", as in "2 of them are for Bo".
const count_links = vocabulary.set_of("are each is of one them those")

// These are about a dish, though each has a word that steers an order.
const lookalikes = ["banana split", "egg drop", "from scratch", "split pea"]

table spelled_number(word: Str) -> Quantity? {
  "two" or "couple" => 2
  "three"           => 3
  "four"            => 4
  "five"            => 5
  "six"             => 6
  else              => none
}

pub fn read_clauses(message: Str, people: [Person]) -> List<Clause> {
  tokens = tokens_of(message)
  var clauses = List<Clause>()
  var start = 0, role = Role.dish
  for at in 0..=tokens.size {
    next_role = if at == tokens.size {
      Role.dish
    } else if role_from(tokens, at, people) is some(found) {
      found
    } else if handout_at(tokens, at, people) is not none and is_counted(tokens[start..at], people) {
      Role.dish
    } else {
      continue
    }

    if start < at { clauses.push(clause(role, tokens[start..at], people)) }
    (start, role) = (at, next_role)
  }

  clauses.filter(it => not it.words.is_empty())
}

// An emoji's code is left out, so that ":+1:" isn't taken for "+1".
fn tokens_of(message: Str) -> List<Text> {
  spaced = message.replace("(", " ( ").replace(")", " ) ").replace(",", ", ")
  tokens = spaced.words().list().map(token => Text(token))
  tokens.filter(token => not (token.starts_with(":") and token.ends_with(":")))
}

// The role of the clause that starts at this token, if one does.
fn role_from(tokens: [Text], at: Int, people: [Person]) -> Role? {
  require 0 <= at < tokens.size

  word = unicode.lower(tokens[at])
  before = if at == 0 { "" } else { unicode.lower(tokens[at - 1]) }
  after = tokens.get(at + 1) else ""
  if word == "extra" and before is "no" | "not" | "without" { return none }
  if word == "(" or remark_starts.has(word) { return :remark }
  if word is "with" | "w/" and not is_company(after, people) { return :side }
  if connectors.has(word) and not vocabulary.and_pairs.has((before, key_of(after))) { return :dish }
  if before == ")" or before.bytes.last() is some(',' | '.' | ';' | '!' | '?') {
    :dish
  } else {
    none
  }
}

// The count that starts at this token, as in "one for Bo", and whom it names. "Me" names nobody.
fn handout_at(tokens: [Text], at: Int, people: [Person]) -> (Quantity, List<Person>)? {
  require 0 <= at < tokens.size

  word = unicode.lower(tokens[at]).replace("’", "'")
  count: Quantity = match word {
    "one" | "one's" | "other" => 1
    "both" => 2
    else => spelled_number(word) else (try rows.read_quantity(word))
  }

  rest = tokens[at + 1..]
  link = try rest.find_where(token => not count_links.has(key_of(token)))
  name = try rest.get(link + 1)
  if key_of(rest[link]) != "for" { return none }
  if key_of(name) == "me" { return (count, []) }
  exact = mention_at(rest, link + 1, people)
  named = if exact.is_empty() { people_named(name, people) } else { exact }
  if named.is_empty() { none } else { (count, named) }
}

// A count needs no comma after another, as in "2 cokes one for Bo". But "2 combo 1" is one dish.
fn is_counted(tokens: [Text], people: [Person]) -> Bool {
  last = tokens.last() else return false
  if words.mentions_deal(last) or key_of(last) == "number" { return false }
  for at in 0..tokens.size {
    if handout_at(tokens, at, people) is not none { return true }
  }

  quantity_at(tokens) is not none
}

// "The spicy one for Bo" is a dish, and not a count.
fn handout_in(tokens: [Text], people: [Person]) -> (Quantity, List<Person>)? {
  for at, token in tokens {
    if handout_at(tokens, at, people) is some(found) { return found }
    if is_about_dish(token) { return none }
  }

  none
}

fn is_company(token: Str, people: [Person]) -> Bool {
  not people_named(token, people).is_empty()
    or key_of(token) is "me" | "everyone" | "everybody" | "anyone"
}

fn clause(role: Role, tokens: [Text], people: [Person]) -> Clause {
  text = tidy(tokens)
  counted = quantity_at(tokens)
  var kept = List<Text>()
  for at, token in tokens {
    if counted?.0 != at and not names_somebody(tokens, at, people) { kept.push(token) }
  }

  dish = dish_in(kept)
  handout = if words.mentions_food(dish) { none } else { handout_in(tokens, people) }
  Clause {
    role,
    text,
    words: steering_words(text),
    dish,
    quantity: counted?.1,
    named: handout?.1
      else List.filled_by(tokens.size, at => mention_at(tokens, at, people)).flatten(),
    handout: handout?.0,
  }
}

fn steering_words(text: Str) -> List<Text> {
  var said = " {words_of(text.replace("+1", "ditto")).join(" ")} "
  for name in lookalikes { said = said.replace(" {name} ", " {name.replace(" ", "")} ") }
  words_of(said)
}

// A surname counts too, if it follows the first name.
fn names_somebody(tokens: [Text], at: Int, people: [Person]) -> Bool {
  require 0 <= at < tokens.size

  if not mention_at(tokens, at, people).is_empty() { return true }
  at > 0 and mention_at(tokens, at - 1, people).any(person => is_any_name_of(tokens[at], person))
}

// It's several people if they share a first name, and no surname follows. A name that runs on into
// a dish is part of it, as in "tom yum".
fn mention_at(tokens: [Text], at: Int, people: [Person]) -> List<Person> {
  require 0 <= at < tokens.size

  named = people_named(tokens[at], people)
  next = tokens.get(at + 1) else ""
  by_surname = named.filter(person => is_any_name_of(next, person))
  if not by_surname.is_empty() { return by_surname }

  is_plain = named.any(person => key_of(tokens[at]) == first_name(person))
    and not tokens[at].starts_with("@")
  runs_on = is_about_dish(next) and people_named(next, people).is_empty()
  if is_plain and runs_on { [] } else { named }
}

// A bare number only counts before the dish, since "combo 2" is one combo.
fn quantity_at(tokens: [Text]) -> (Int, Quantity)? {
  for at, token in tokens {
    word = unicode.lower(token.trim_end_chars(ascii_set(",.;!?")))
    quantity = spelled_number(word) else (rows.read_quantity(word) else continue)
    is_size = key_of(tokens.get(at + 1) else "") is "pc" | "pcs" | "piece" | "oz"
    is_placed = rows.has_times_sign(word) or not tokens[..at].any(is_about_dish)
    if is_placed and not is_size { return (at, quantity) }
  }

  none
}

// The run of tokens from the first that says something about the dish to the last.
fn dish_in(tokens: [Text]) -> Text {
  first = tokens.find_where(is_about_dish) else return ""
  var last = tokens.find_last_where(is_about_dish) else first
  if words.mentions_deal(tokens[last])
      and tokens.get(last + 1) is some(next)
      and key_of(next).size == 1 {
    last += 1
  }

  tidy(tokens[first..last + 1])
}

fn is_about_dish(token: Text) -> Bool {
  is_price = money.without_symbols(token) != token
  key = if token.starts_with("+1") { "+1" } else { key_of(token) }
  not (key is "" | "x" or is_price)
    and not (vocabulary.filler.has(key) or instructions.has(key) or connectors.has(key))
}

fn tidy(tokens: [Text]) -> Text { tokens.join(" ").trim_chars(ascii_set(" (),.;!?")) }

// How many helpings are meant, if it says. "One" isn't a quantity, since it's in "the spicy one".
pub fn Clause.count(self) -> Quantity? {
  if @quantity is none and @says(["a", "an", "one"]) { 1 } else { @quantity }
}

pub fn Clause.says(self, phrases: [Str]) -> Bool {
  phrases.any(phrase => has_phrase(@words, phrase))
}
