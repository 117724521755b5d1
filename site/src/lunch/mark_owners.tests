import ./helpers { choose, decide, line_named, mark_missing, questions_of, topics_of }
import ./saved { Saved }

test "the page asks about a mark that goes to someone else, though nobody has left the chat" {
  var saved = Saved { chat: "Bo: soup, tea\nCy: soup", receipt: "2 SOUP 10.00\nTEA 3.00" }
  mark_missing(edit saved, "Bo")
  saved.chat = "Bo: tea\nCy: soup\nDi: soup"
  decide(edit saved, :split_fees(true))
  expect questions_of(saved).map(question => question.text)
    == ["SOUP was for Bo when it was marked, but is now for Cy. Is that right?"]
  (label, refund) = each(("Yes, it's for Cy", 500), ("Forget the old mark", 0))
  choose(edit saved, label)
  expect saved.lunch().ledger.refund().total() == refund and topics_of(saved) == []
}

test "a marked line that the payer gives to someone else isn't asked about" {
  var saved = Saved { chat: "Ann: tea\nBo: pho", receipt: "TEA 3.00\nPHO 9.00" }
  mark_missing(edit saved, "Ann")
  decide(edit saved, :share(line_named(saved, "TEA"), ["Bo"]))
  expect topics_of(saved) == []
  decide(edit saved, :confirm("Ann/tea#1", "TEA#1"))
  expect topics_of(saved) == []
}

// A name may be mended in only some of its places, so that it never leaves the chat.
test "whichever name is changed, wherever it stands, no mark moves to someone else unasked" {
  names: List<Text> = ["Ann", "Bo", "Bo", "Cy", "Ann", "Di", "Di", "Cy"]
  var said = copy names
  said[each(0..8)] = each("Ann", "Bo", "Cy", "Di", "Ed")
  if each(false, true) { said.swap(1, 3) }
  victim = each("Bo", "Cy", "Di")
  var saved = Saved { chat: soups_for(names), receipt: "3 SOUP 15.00\n4 TEA 12.00" }
  mark_missing(edit saved, victim)
  saved.chat = soups_for(said)
  marked = saved.lunch().entries.filter(entry => entry.mark == :missing)
  is_asked = questions_of(saved).any(it => it.text.contains("marked") and it.text.contains(victim))
  expect is_asked or marked.map(entry => entry.eaters) == [[victim]]
}

fn soups_for(names: [Text]) -> Text {
  """
    {names[0]}: tea
    {names[1]}: soup
    {names[2]}: tea
    {names[3]}: soup
    {names[4]}: a soup for {names[5]}
    {names[6]}: tea
    {names[7]}: tea
    """
}
