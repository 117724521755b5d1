// Compares the options that someone asked for with those that are printed under a line.
import ./likeness { is_same_word }
import ./words { dish_words, words_of }

pub type Degree = no | less | usual | extra

// One word of an option, and how much of it. "No onions" is the word "onion", to the degree `no`.
pub data Term { word: Text, degree: Degree }

table degree_after(word: Str) -> Degree? {
  "no" or "not" or "dont" or "hold" or "minus" or "without" or "wo" => :no
  "easy" or "less" or "light" or "lite" => :less
  "add" or "sub" or "upgrade" or "upsize" or "w" or "with" => :usual
  "ex" or "extra" or "xtra"             => :extra
  else                                  => none
}

pub fn terms_in(text: Str) -> List<Term> {
  var terms = List<Term>(), degree = Degree.usual
  for word in words_of(text.lower_ascii().replace("w/o ", "without ")) {
    if degree_after(word) is some(next) {
      // "No extra cheese" doesn't ask for any.
      if degree != :no or next != :extra { degree = next }
    } else {
      terms.append(dish_words(word).map(it => Term { word: it, degree }))
    }
  }

  terms
}

table points(asked: Degree, printed: Degree) -> Int {
  :no              | :no              => 20
  :less            | :less            => 20
  :usual           | :usual           => 20
  :extra           | :extra           => 20
  :no or :less     | :no or :less     => 10
  :usual or :extra | :usual or :extra => 10
  _                | _                => -20
}

// No word counts for more than 20 points.
pub type Agreement = Int where -20 * Size.largest() <= it <= 20 * Size.largest()

// It rises with each printed word that was asked for, and falls with each that was turned down. A
// word's last mention is the one that counts, as in "same as Ann, but no bacon".
pub fn agreement(asked: [Term], printed: [Term]) -> Agreement {
  printed.sum(term => {
    mention = asked.last_where(it => is_same_word(it.word, term.word)) else return 0
    points(mention.degree, term.degree)
  })
}
