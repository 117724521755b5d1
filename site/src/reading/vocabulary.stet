// The English that the page knows. Every word here is in lower case, with no apostrophe.

pub fn set_of(words: Str) -> List<Text> { words.words().list().map(word => Text(word)) }

// These words say nothing about which dish is meant.
pub const filler = set_of("""
  a actually again all also am an and another any anyone are as at be both bunch can cheers could do
  each else everybody everyone for from get getting give go going gonna good got grab great guess half
  have having hello hey hi hmm i id if ill im in instead is it its ive just lets like lol love
  make may maybe me mine more much my myself n need no of oh ok okay on one ooh oops or order orders
  our please pls plz put really same side so some sorry sounds sure take than thank thanks that
  thats the their them then there these think this those thx time to today too try ty u um us
  usual w wait want wanna was we well will with would yeah yep yes you
  between down halves share shared sharing split splitting table team
  """)

// Sizes and packaging break a tie between two lines, but don't make a match.
pub const sizes = set_of(
  "big bottle btl cup ea french large lg lrg md med medium ml oz pc pcs piece reg regular sm small sml xl"
)

pub const deal_words = set_of("bndl bundle cmb cmbo combo combos deal deals meal meals multibuy")

// A deal's name may have these words too, without naming any food.
pub const deal_trimmings = set_of("box duo family lnch lunch set spcl special trio two value")

// A piece of the chat that matches no line is only asked about if it has one of these words.
pub const foods = set_of("""
  avocado bacon bagel baguette banh bao bbq bean beef beer bento biryani blt bowl bread brisket
  brownie bun burger burrito caesar cake cappuccino chai cheese cheeseburger chicken chili chip
  chowder coffee coke cola cookie crisp croissant curry dal donut drink duck dumpling edamame egg
  enchilada espresso falafel fish fries fruit guac guacamole gyoza gyro ham hummus juice katsu
  kebab kimchi kombucha korma lamb lasagna lassi latte lemonade mango masala meatball milkshake
  miso muffin mushroom naan nacho noodle nugget pad paneer panini pasta pepperoni pepsi pho pie
  pita pizza poke pork potato prawn quesadilla ramen rice roll salad salmon samosa sandwich
  sashimi sausage seltzer shake shawarma shrimp slaw slice smoothie soda soup spaghetti sprite
  steak sub sushi taco tea tempura teriyaki tikka tofu tuna turkey udon vegan veggie vermicelli
  waffle water wing wonton wrap yogurt
  """)

// An "and" after one of these pairs' first word and before its second is part of a dish's name.
pub const and_pairs: List<(Text, Text)> = [
  ("bacon", "egg"), ("bangers", "mash"), ("cheese", "onion"), ("chicken", "waffles"),
  ("chips", "guac"), ("chips", "salsa"), ("cookies", "cream"), ("egg", "cheese"),
  ("egg", "cress"), ("fish", "chips"), ("ham", "cheese"), ("hot", "sour"), ("mac", "cheese"),
  ("rice", "beans"), ("salt", "pepper"), ("salt", "vinegar"), ("spaghetti", "meatballs"),
  ("steak", "cheese"), ("surf", "turf"), ("sweet", "sour"),
]

// Spellings that can't be worked out from a word's letters.
pub table usual_word(word: Str) -> Str? {
  "chix" or "chx"                      => "chicken"
  "cola" or "cocacola"                 => "coke"
  "prawn"                              => "shrimp"
  "veg" or "vegetable" or "vegetarian" => "veggie"
  "fry" or "frie" or "ff"              => "fries"
  "sando" or "sammich" or "sarnie"     => "sandwich"
  "h2o"                                => "water"
  "bahn"                               => "banh"
  "m" or "med"                         => "medium"
  "l" or "lg" or "lrg" or "big"        => "large"
  "sm" or "sml"                        => "small"
  else                                 => none
}
