test "a dish is known by its abbreviation" {
  for (asked, billed) in [
    ("chicken banh mi", "CHKN BANH MI"),
    ("pork bahn mi", "PRK BNH MI"),
    ("spring rolls", "SPR ROLL 4PC"),
    ("beef nodole soup", "BEEF NOODLE SOUP"),
    ("large beef pho", "PHO BF LG"),
    ("an orange juice please", "OJ"),
    ("10 pc nuggets", "10 McNuggets"),
    ("medium fries", "M French Fries"),
    ("cheeseburger", "CHS BRGR"),
    ("lemon grass tofu", "LMNGRS TOFU"),
    ("Phở gà", "PHO GA"),
    ("prawn salad", "SHRMP SLD"),
    ("the #12", "#12 NOODLES"),
    ("mac and cheese", "MAC & CHS"),
  ] {
    expect compare(asked, billed).is_close
  }
}

test "words that only look alike don't match" {
  for (asked, billed) in [
    ("tea", "TERIYAKI"), ("beef", "BEER"), ("large fries", "LG COKE"), ("rice", "RICOTTA"),
    ("", ""),
  ] {
    expect compare(asked, billed).score == 0
  }
}

test "another filling is alike, but isn't close" {
  for (asked, billed) in [("tofu banh mi", "PORK BANH MI"), ("chicken pho", "CHKN SALAD")] {
    likeness = compare(asked, billed)
    expect likeness.score >= 40 and not likeness.is_close
  }
}

test "a size breaks a tie" {
  expect compare("large pho", "PHO LG").score > compare("large pho", "PHO SM").score
}

test "any two texts can be compared" (asked: Text, billed: Text) { _ = compare(asked, billed) }
