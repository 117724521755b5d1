// These texts are in people's browsers, so a change to any of them would lose an answer.
fn saved_as(answer: Settled) -> Text { answer.id() }

test saved_as {
  :confirmed("Ann/soup#1", "SOUP#2")    => "had/Ann/soup#1/SOUP#2"
  :never_charged("Bo/lemonade#1")       => "unlisted/Bo/lemonade#1"
  :turned_up("Bo", "my tea is missing") => "complaint/Bo/my tea is missing"
  :came("BACON#1")                      => "came/BACON#1"
  :substitute("RAMEN#1")                => "substitute/RAMEN#1"
  :price("TEA")                         => "price/TEA"
  :overcharge("COMBO#1", 900)           => "overcharge/COMBO#1/900"
  :left_out("LATTE")                    => "left out/LATTE"
  :refunds("SOUP REFUND")               => "refund/SOUP REFUND"
  :lost_answer("WNGS#1")                => "lost answer/WNGS#1"
  :lost_dish("SPECIAL RICE#1")          => "lost dish/SPECIAL RICE#1"
  :lost_price("FRIES", 500)             => "lost price/FRIES/500"
}

test "requests, lines and parts have the keys that they're saved under" {
  var maker = KeyMaker()
  expect maker.for_request("Ann", "soup") == "Ann/soup#1"
  expect maker.renumber("Ann/soup#1") == "Ann/soup#2"
  expect maker.for_line("COMBO", none) == "COMBO#1"
  expect maker.for_line("TEA", "COMBO#1") == "COMBO#1/TEA#1"
}

test "a request is by the longest name that it begins with" {
  known: List<Person> = ["Bo", "Bo/Cy"]
  expect known.map(name => could_be_by("Bo/Cy/soup#1", name)) == [true, true]
  expect known.map(name => is_by("Bo/Cy/soup#1", name, known)) == [false, true]
  for id in ["unlisted/Bo/Cy/soup#1", "complaint/Bo/Cy/my soup is missing"] {
    expect known.map(name => settles_for(id, name, known)) == [false, true]
  }
}
