import ./lunch { owed }
import ./questions { Session }

fn shares_with_no_questions(said: Str, printed: Str) -> List<Text> {
  session = Session { said, printed }
  expect session.questions().map(question => question.text) == []
  owed(session.lunch()).sorted()
}

test "the shrimp goes to whoever asked for it, in every order of speaking" {
  said = ["Ann: pad thai with shrimp", "Bo: pad thai with tofu", "Cy: chicken pad thai"]
  printed = """
    1 PAD THAI 13.00
      CHICKEN
    1 PAD THAI 13.00
      TOFU
    1 PAD THAI 13.00
      + SHRIMP 4.00
    TOTAL 43.00
    """
  for order in [[0, 1, 2], [0, 2, 1], [1, 0, 2], [1, 2, 0], [2, 0, 1], [2, 1, 0]] {
    expect shares_with_no_questions(order.map(at => Text(said[at])).join("\n"), printed)
      == ["Ann 1700", "Bo 1300", "Cy 1300", "refund 0"]
  }
}

test "a size goes to whoever asked for it" {
  expect shares_with_no_questions(
    "Ann: large latte\nBo: small latte",
    "LATTE 4.00\n  SMALL\nLATTE 4.00\n  LARGE 1.50\nTOTAL 9.50",
  ) == ["Ann 550", "Bo 400", "refund 0"]
}

test "an extra goes to whoever asked for it" {
  expect shares_with_no_questions(
    "Sam: chicken bowl, extra guac\nNina: chicken bowl",
    "1 CHICKEN BOWL 10.95\n1 CHICKEN BOWL 10.95\n  EXTRA GUAC 2.95\nTOTAL 24.85",
  ) == ["Nina 1095", "Sam 1390", "refund 0"]
}

fn two_soups() -> Session {
  Session { said: "Ann: soup\nBo: soup", printed: "SOUP 5.00\nSOUP 8.00\nTOTAL 13.00" }
}

test "two prices that the chat can't tell apart go in order, and are asked about" {
  expect owed(two_soups().lunch()) == ["Ann 500", "Bo 800", "refund 0"]
  expect two_soups().questions().size == 1
}
