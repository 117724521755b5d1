const people: List<Person> = ["Ann Lee", "Bo", "Will", "Tom"]

fn dishes(message: Str) -> List<Text> {
  read_clauses(message, people).map(it => "{it.role.name} {it.quantity else 1} {it.dish}")
}

test "a message is cut at its commas, its sentences and its ands" {
  expect dishes("Can I get the beef pho, 2 spring rolls + a coke? And fries x3 please!")
    == ["dish 1 beef pho", "dish 2 spring rolls", "dish 1 coke", "dish 3 fries"]
}

test "an and can be part of a dish's name" {
  expect dishes("mac and cheese and hot & sour soup")
    == ["dish 1 mac and cheese", "dish 1 hot & sour soup"]
}

test "remarks and sides are told from dishes" {
  expect dishes("burger no onions with fries (well done)")
    == ["dish 1 burger", "remark 1 onions", "side 1 fries", "remark 1 done"]
}

test "a number in a dish's name isn't a quantity" {
  expect dishes("combo 2, combo A, 6 pc wings, two tacos $8.50 :pray:")
    == ["dish 1 combo 2", "dish 1 combo A", "dish 1 6 pc wings", "dish 2 tacos"]
}

test "people are picked out of a clause" {
  [clause] = read_clauses("I will split the wings with @Ann Lee", people) else panic("one clause")
  expect clause.dish == "wings" and clause.named == ["Ann Lee"]
  expect read_clauses("same as Will’s", people)[0].named == ["Will"]
}

test "a dish may begin with someone's name" {
  expect dishes("Tom Yum soup") == ["dish 1 Tom Yum soup"]
}

test "no text makes the reader panic" (message: Text) { _ = read_clauses(message, people) }
