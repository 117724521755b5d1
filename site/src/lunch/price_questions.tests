import ./lunch { owed }
import ./questions { Session }

test "a deal that doesn't list its burger isn't claimed back without a question" {
  session = Session {
    said: "Ann: the combo",
    printed: "BURGER COMBO 12.00\n  FRIES (3.00)\n  COKE (2.00)",
  }

  expect session.labels() == ["Check what I pasted", "Claim it back"]
}
