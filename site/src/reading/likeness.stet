// Judges whether something that was typed in a chat and a till's abbreviation are the same dish.
import ./vocabulary
import ./words { dish_words }

pub type Percent = Int where 0 <= it <= 100

// A match is `is_close` if one name has nothing that the other lacks, and they mostly agree.
pub data Likeness { score: Percent, is_close: Bool }

const joined_fit = 75
const vowels = ascii_set("aeiou")

pub fn compare(asked: Str, billed: Str) -> Likeness {
  compare_words(dish_words(asked), dish_words(billed))
}

pub fn compare_words(asked: [Text], billed: [Text]) -> Likeness {
  (asked_fit, billed_fit) = fit_words(asked, billed)
  (asked_cover, billed_cover) = (cover(asked, asked_fit), cover(billed, billed_fit))
  if asked_cover.found == 0 or billed_cover.found == 0 {
    return Likeness { score: 0, is_close: false }
  }

  Likeness {
    score: (asked_cover.points + billed_cover.points) / (asked_cover.weight + billed_cover.weight),
    is_close: (asked_cover.lacking == 0 and billed_cover.lacking <= billed_cover.found)
      or (billed_cover.lacking == 0 and asked_cover.lacking <= asked_cover.found),
  }
}

// "Chicken pad thai" is all there in PAD THAI, if CHICKEN is among the options printed under that.
pub fn compare_with_options(asked: [Text], billed: [Text], options: [Text]) -> Likeness {
  (asked_fit, billed_fit) = fit_words(asked, billed)
  has_whole_name = cover(billed, billed_fit).lacking == 0
  var name = List<Text>()
  for at, word in asked {
    is_option = has_whole_name and asked_fit[at] == 0 and best_fit(word, options) > 0
    if not is_option { name.push(word) }
  }

  compare_words(name, billed)
}

// Whether every main word of the till's name was asked for.
pub fn names_all_of(asked: Str, billed: Str) -> Bool {
  billed_words = dish_words(billed)
  cover(billed_words, fit_words(dish_words(asked), billed_words).1).lacking == 0
}

// The words that name this dish, among some that were said. A size alone names nothing.
pub fn words_naming(said: [Text], dish: Str) -> List<Text> {
  (fits, _) = fit_words(said, dish_words(dish))
  var found = List<Text>()
  for at, word in said {
    if fits[at] > 0 { found.push(word) }
  }

  if cover(said, fits).found == 0 { [] } else { found }
}

pub fn is_same_word(one: Str, other: Str) -> Bool { fit(one, other) > 0 }

// How much of one name is in the other. `found` and `lacking` count only the main words.
data Cover { points: Int = 0, weight: Int = 0, found: Int = 0, lacking: Int = 0 }

fn cover(words: [Text], fits: [Percent]) -> Cover {
  require fits.size == words.size
  claim 0 <= result.found <= result.weight <= 4 * words.size
    and 0 <= result.points <= 100 * result.weight

  var total = Cover {}
  for at, word in words {
    is_minor = word.size <= 1 or word[0].is_digit() or vocabulary.sizes.has(word)
    weight = if is_minor { 1 } else { 4 }
    total.points += fits[at] * weight
    total.weight += weight
    if is_minor { continue }
    if fits[at] > 0 { total.found += 1 } else { total.lacking += 1 }
  }

  total
}

// Says how well each word of each name is matched by the other name.
fn fit_words(asked: [Text], billed: [Text]) -> (List<Percent>, List<Percent>) {
  claim result.0.size == asked.size and result.1.size == billed.size

  var asked_fit: List<Percent> = asked.map(word => best_fit(word, billed))
  var billed_fit: List<Percent> = billed.map(word => best_fit(word, asked))
  fit_joined(asked, edit asked_fit, billed, edit billed_fit)
  fit_joined(billed, edit billed_fit, asked, edit asked_fit)
  (asked_fit, billed_fit)
}

fn best_fit(word: Str, others: [Text]) -> Percent {
  var best: Percent = 0
  for other in others { best = max(best, fit(word, other)) }
  best
}

// Matches two words of one name with a single word of the other.
fn fit_joined(
  pairs: [Text],
  edit pair_fit: [Percent],
  singles: [Text],
  edit single_fit: [Percent],
) {
  require pair_fit.size == pairs.size and single_fit.size == singles.size

  for at in 1..pairs.size {
    if pair_fit[at - 1] > 0 and pair_fit[at] > 0 { continue }
    index = singles.find_where(single => joins(single, pairs[at - 1], pairs[at])) else continue
    pair_fit[at - 1] = max(pair_fit[at - 1], joined_fit)
    pair_fit[at] = max(pair_fit[at], joined_fit)
    single_fit[index] = max(single_fit[index], joined_fit)
  }
}

// "OJ" joins "orange" and "juice", and "cheeseburger" joins "CHS" and "BRGR".
fn joins(word: Str, first: Str, second: Str) -> Bool {
  if word.bytes.first() != first.bytes.first() { return false }
  if word.size == 2 { return word[1] == second.bytes.first() }
  for cut in 2..word.size {
    if word.is_boundary(cut) and fit(word[..cut], first) > 0 and fit(word[cut..], second) > 0 {
      return true
    }
  }

  false
}

fn fit(one: Str, other: Str) -> Percent {
  if one == other { return 100 }
  (short, long) = if one.size <= other.size { (one, other) } else { (other, one) }

  // "Nuggets" are "McNuggets", and a "burger" may be a "cheeseburger".
  if short.size >= 5 and long.ends_with(short) { return 70 }
  if short.size < 2 or short[0] != long[0] or not (short[0] is 'a'..='z') { return 0 }
  if abbreviates(short, long) { 85 } else if is_typo(short, long) { 75 } else { 0 }
}

// A till cuts off a word's end or drops its vowels. Keeping a few vowels only counts if most of the
// word is there, or else "tea" would stand for "teriyaki".
fn abbreviates(short: Str, long: Str) -> Bool {
  require short.size > 0

  if short.size >= 3 and long.starts_with(short) { return true }
  has_vowels = short.bytes[1..].any(letter => vowels.has(letter))
  if has_vowels and (short.size < 4 or short.size * 3 < long.size * 2) { return false }
  if short.size == 2 and long.size > 5 { return false }

  var matched = 0
  for letter in long.bytes {
    if matched < short.size and letter == short[matched] { matched += 1 }
  }

  matched == short.size
}

// One wrong letter, or two that are swapped. Short words are left out, since "beef" isn't "beer".
fn is_typo(one: Str, other: Str) -> Bool {
  require one != other

  if one.size != other.size or one.size < 4 { return false }
  at = one.bytes.common_prefix(other.bytes).size
  if one.size >= 6 and one.bytes[at + 1..] == other.bytes[at + 1..] { return true }
  at + 1 < one.size
    and one[at] == other[at + 1]
    and one[at + 1] == other[at]
    and one.bytes[at + 2..] == other.bytes[at + 2..]
}
