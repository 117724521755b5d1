// Cuts text into the words by which dishes are compared.
import text_search
import unicode
import ./vocabulary

// The words of a text, in lower case and without accents or apostrophes.
pub fn words_of(text: Str) -> List<Text> {
  folded = text_search.fold(text).replace("'", "").replace("’", "")
  parts = unicode.split_where(folded, c => not (unicode.is_letter(c) or c.is_digit() or c == '#'))
  parts.filter(part => not part.is_empty()).map(part => Text(part))
}

// A token's words run together, so that "Jean-Luc's" is "jeanlucs".
pub fn key_of(token: Str) -> Text { words_of(token).join("") }

// The words that say which dish is meant, each in its usual form.
pub fn dish_words(text: Str) -> List<Text> {
  words = words_of(text)
  var kept = List<Text>()
  for at, word in words {
    // The "a" in "combo A" is a name, and not an article.
    names_deal = word.size == 1 and at > 0 and vocabulary.deal_words.has(words[at - 1])
    if names_deal or not vocabulary.filler.has(word) { kept.push(usual_form(word)) }
  }

  kept
}

fn usual_form(word: Str) -> Text {
  singular = if word.size > 3 and not word.ends_with("ss") { word.trim_suffix("s") } else { word }
  vocabulary.usual_word(singular) else singular
}

pub fn has_any(words: [Text], wanted: [Text]) -> Bool { words.any(word => wanted.has(word)) }

pub fn mentions_deal(text: Str) -> Bool { has_any(words_of(text), vocabulary.deal_words) }

pub fn mentions_food(text: Str) -> Bool { has_any(dish_words(text), vocabulary.foods) }

// Whether some words that `words_of` gave have this phrase in them, as whole words.
pub fn has_phrase(words: [Text], phrase: Str) -> Bool {
  // Most phrases fail the first test, which copies nothing.
  words.any(word => phrase.starts_with(word)) and " {words.join(" ")} ".contains(" {phrase} ")
}

expect words_of("I’ll have Phở #12, please!") == ["ill", "have", "pho", "#12", "please"]

expect dish_words("Can I get the veg spring rolls and fries pls")
  == ["veggie", "spring", "roll", "fries"]

expect dish_words("a lunch combo A") == ["lunch", "combo", "a"]
