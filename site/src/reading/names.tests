const people: List<Person> = ["Zoë", "Jean-Luc", "Will", "Mary Jo Li", "Mary Wu", "🌸 Di"]

test "an order and a complaint find people by the same first names" {
  for (token, named) in [
    ("zoe", "Zoë"),
    ("jean-luc's", "Jean-Luc"),
    ("Will", "Will"),
    ("will", ""),
    ("@Mary,", "Mary Jo Li, Mary Wu"),
  ] {
    expect (token, people_named(token, people).join(", ")) == (token, named)
    expect people_named_in_complaint(token, people) == people_named(token, people)
  }
}

test "they differ over a name of three words, and one that begins with a symbol" {
  expect is_any_name_of("Li's", "Mary Jo Li") and not is_rest_of_name("lis", "Mary Jo Li")
  expect is_any_name_of("Wu's", "Mary Wu") and is_rest_of_name("wus", "Mary Wu")
  expect people_named("s", people) == ["🌸 Di"] and people_named_in_complaint("s", people) == []
}
