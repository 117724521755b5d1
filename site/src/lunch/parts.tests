import ../rules/money
import ./helpers { mark_missing, owed, shares_with_no_questions }
import ./saved { Saved }

test "an extra that's printed straight under a deal is paid for with its main dish" {
  var saved = Saved {
    chat: "Ann: pho with extra beef\nBo: tea",
    receipt: "COMBO 9.00\n  EXTRA BEEF 3.00\n  PHO (9.00)\n  TEA (2.00)",
  }

  expect owed(saved.lunch()) == ["Ann 1029", "Bo 171", "refund 0"]
  mark_missing(edit saved, "Ann")
  expect owed(saved.lunch()) == ["Ann 0", "Bo 171", "refund 1029"]
}

test "a deal that costs just what its parts do has no odd cent claimed back" {
  expect shares_with_no_questions("Ann: 3 tacos", "TACO DEAL 10.00\n  3 TACO (10.00)")
    == ["Ann 1000", "refund 0"]
}

type Price = Int where 100 <= it <= 2000
type Count = Int where 1 <= it <= 4
type Spot = under_the_deal | under_the_dish

test "a dish in a deal is priced at all that's printed for it, wherever its extra stands" (
  deals: Count,
  for_burgers: Price,
  for_bacon: Price,
  spot: Spot,
  is_counted: Bool,
) {
  burgers = "  {deals} BURGER ({money.plain(for_burgers)})\n"
  bacon = "  {if is_counted { "1 " } else { "" }}ADD BACON {money.plain(for_bacon)}\n"
  rows = if spot == :under_the_deal { bacon + burgers } else { burgers + bacon }
  saved = Saved { chat: "", receipt: "{deals} COMBO 1.00\n{rows}  {deals} TEA (3.00)" }
  items = saved.lunch().entries.map(entry => entry.item)
  expect items.filter(it => it.name == "BURGER").sum(it => Int(it.price)) == for_burgers + for_bacon
  expect items.filter(it => it.name == "TEA").sum(it => Int(it.price)) == 300
}
