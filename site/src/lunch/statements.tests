import ./answers { Answers, GapAnswer }
import ./helpers { lunch_of, owed }

fn troubled_lunch() -> Lunch {
  var answers = Answers { gap: GapAnswer { amount: 75, is_disputed: true } }
  answers.marks["COMBO#1/SOUP#1"] = :missing
  answers.marks["FLAN#1"] = :unordered
  answers.marks["RAMEN#1"] = :substitute(1100)
  answers.pins["Cy/udon#1"] = some(Text("RAMEN#1"))
  printed = """
    NOODLE BAR
    Check 88
    COMBO 12.00
      PHO (10.00)
      SOUP (5.00)
    RAMEN 13.00
    FLAN 3.00
    TEA DEAL 7.00
      2 TEA (6.00)
    TAX 3.50
    TIP 5.00
    TOTAL 44.25
    """
  lunch_of("Ann: pho, tea\nBo: soup, coke\nCy: udon, tea", printed, answers)
}

test "the refund request lists each claim, and they add up" {
  expect refund_request(troubled_lunch()) == """
    Hello NOODLE BAR,

    We paid $44.25 for order 88, and some of it wasn't right:

    - SOUP (never arrived): $5.00
    - RAMEN (sent instead of udon, extra cost only): $2.00
    - FLAN (not ordered): $3.00
    - Meal deal saving: −$1.00
    - Meal deal priced above its parts: $1.00
    - Tax: $1.00
    - Charged beyond the receipt's lines: $0.75

    Could you please refund $11.75 to the original payment method?

    Thank you,
    Ann
    """
}

test "the group's message leaves out someone who owes nothing" {
  lunch = troubled_lunch()
  expect not_charged(lunch, "Bo") == ["SOUP never arrived", "coke isn't on the receipt"]
  expect group_message(lunch) == """
    Lunch from NOODLE BAR came to $44.25. Here's what you each owe me:

    Cy: $18.20

    My own share is $14.30. I'm claiming the other $11.75 from the restaurant.
    """
}

test "there's no request if nothing went wrong" {
  expect refund_request(lunch_of("Ann: pho", "PHO 9.00")) is none
}

test "a discount on the order has a line of its own" {
  lunch = lunch_of("Ann: pho", "PHO 9.00\nPROMO -2.00\nTAX 0.70")
  expect lines_of(lunch, lunch.ledger.share_of("Ann")).map(line => "{line.label} {line.amount}")
    == ["PHO 900", "Discount -200", "Tax 70"]
}

fn without_the_steak(charge: Str, splits_fees_evenly: Bool = false) -> Lunch {
  var answers = Answers { splits_fees_evenly }
  answers.marks["STEAK#1"] = :missing
  printed = "PHO 12.00\nSTEAK 30.00\nTEA 3.00\nTAX 4.50\n{charge} 9.00\nDELIVERY 5.00\nTOTAL 63.50"
  lunch_of("Ann: pho\nBo: steak\nCy: tea", printed, answers)
}

test "a steak that never came takes its part of the service charge into the refund" {
  lunch = without_the_steak("SERVICE 20%")
  expect owed(lunch) == ["Ann 1960", "Bo 0", "Cy 490", "refund 3900"]
  expect (refund_request(lunch) else "").contains(
    "\n- STEAK (never arrived): $30.00\n- Tax: $3.00\n- Service charge (SERVICE 20%): $6.00\n\n"
  )
  expect owed(without_the_steak("SERVICE 20%", splits_fees_evenly: true))
    == ["Ann 1720", "Bo 0", "Cy 730", "refund 3900"]
  expect owed(without_the_steak("TIP 20%")) == ["Ann 2440", "Bo 0", "Cy 610", "refund 3300"]
}
