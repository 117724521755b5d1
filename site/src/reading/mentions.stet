// Finds whose food a complaint is about.
import ../rules/charges { Person }
import ./chat { Complaint }
import ./names { is_rest_of_name, people_named_in_complaint }
import ./vocabulary
import ./words { dish_words, has_any, has_phrase, key_of, words_of }

// A name, or a word such as "my". It has several `people` if they share a first name. `words` are
// the ones that go with it, as "tea" does with Bo in "Bo's tea and Cy's soup".
pub data Mention { people: List<Person>, words: List<Text> }

// `words` has all those that may name a dish, and `own_words` those that come just after "my".
pub data Subject { mentions: List<Mention>, words: List<Text>, own_words: List<Text> }

const never_dishes =
  vocabulary.set_of("arrive arrived bag came come didnt food lunch missing never showed sign where")

const after_address =
  vocabulary.set_of("can could i im my our said says the thinks we where wheres")

data Token { text: Text, key: Text }
data Span { people: List<Person>, start: Size, end: Size } where start < end

// `dishes` has the names of the lunch's dishes, since "Tom Yum" doesn't mention Tom.
pub fn subject_of(complaint: Complaint, people: [Person], dishes: [Text]) -> Subject {
  spaced = complaint.text.replace(",", ", ").replace(" & ", " and ")
  tokens = spaced.words().list().map(text => Token { text, key: key_of(text) })
  var spans = List<Span>(), rest = List<Token>(), own_words = List<Text>()
  for at, token in tokens {
    invariant every later in 1..spans.size { spans[later - 1].end <= spans[later].start }

    if spans.last() is some(last) and at < last.end { continue }
    if token.key == "my" { own_words.append(words_in(tokens[at + 1..].first_items(2))) }
    if means_speaker(tokens, at) {
      spans.push(Span { people: [copy complaint.speaker], start: at, end: at + 1 })
    } else if name_at(tokens, at, people) is some(span) and not is_in_dish(tokens, span, dishes) {
      if not is_addressed(tokens, span, people) { spans.push(span) }
    } else {
      rest.push(token)
    }
  }

  mentions = List.filled_by(spans.size, at => {
    span = spans[at]
    stretch = if key_at(tokens, span.start - 1) == "for" {
      tokens[(spans[..at].last()?.end else 0)..span.start]
    } else {
      tokens[span.end..(spans.get(at + 1)?.start else tokens.size)]
    }

    Mention { people: span.people, words: words_in(stretch) }
  })

  Subject { mentions, words: words_in(rest), own_words }
}

fn words_in(tokens: [Token]) -> List<Text> {
  dish_words(tokens.map(token => token.text).join(" ")).filter(word => not never_dishes.has(word))
}

fn key_at(tokens: [Token], at: Int) -> Str {
  if 0 <= at < tokens.size { tokens[at].key } else { "" }
}

// "Cy and I" includes the speaker, but "I think" doesn't.
fn means_speaker(tokens: [Token], at: Size) -> Bool {
  require at < tokens.size

  is_joined = key_at(tokens, at - 1) == "and" or key_at(tokens, at + 1) == "and"
  tokens[at].key is "my" | "mine" or (tokens[at].key is "i" | "me" and is_joined)
}

fn name_at(tokens: [Token], at: Size, people: [Person]) -> Span? {
  claim if result is some(span) { span.start == at and span.end <= tokens.size }

  by_first = people_named_in_complaint((try tokens.get(at)).text, people)
  if by_first.is_empty() { return none }
  by_both = by_first.filter(person => is_rest_of_name(key_at(tokens, at + 1), person))
  if by_both.is_empty() {
    Span { people: by_first, start: at, end: at + 1 }
  } else {
    Span { people: by_both, start: at, end: at + 2 }
  }
}

fn is_in_dish(tokens: [Token], span: Span, dishes: [Text]) -> Bool {
  require span.end <= tokens.size

  phrase = "{tokens[span.start].key} {key_at(tokens, span.start + 1)}"
  dishes.any(dish => has_phrase(words_of(dish), phrase))
}

// "Bo, the soup never came" is said to Bo, and isn't about Bo's soup.
fn is_addressed(tokens: [Token], span: Span, people: [Person]) -> Bool {
  require span.end <= tokens.size

  if has_any(tokens.map(token => token.key), ["your", "yours", "his", "her", "their"]) {
    return false
  }

  (text, next) = (tokens[span.end - 1].text, key_at(tokens, span.end))
  is_possessive = text.lower_ascii().replace("’", "'").contains("'s")
  starts_list = next == "and"
    or (name_at(tokens, span.end, people) is some(second)
      and (key_at(tokens, second.end) == "and" or tokens[second.end - 1].text.ends_with(",")))
  if is_possessive or starts_list or key_at(tokens, span.start - 1) is "for" | "and" {
    return false
  }

  is_tagged = tokens[span.start].text.starts_with("@") and next is not "never" | "didnt" | "is"
  is_tagged
    or next.is_empty()
    or after_address.has(next)
    or text.bytes.last() is some(',' | '.' | ':' | '!' | '?')
}
