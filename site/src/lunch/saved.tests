import ../tab/kept { Kept }
import ./helpers { decide, line_named, line_where, mark_missing, questions_of }

type Seat = Int where 0 <= it <= 2

// What the payer can say about someone.
type Saying = tick | mark | mark_in_deal | substitute | share | never_charged | turned_up

type Mending = rename(Seat) | recase(Seat) | swap(Seat, Seat) | split_fees
type Sayings = List<(Saying, Seat)> where it.size <= 6
type Mendings = List<Mending> where it.size <= 5

// `names` has each seat's name, and `order` has the seats as they speak.
data Office { names: List<Text> = ["Ann", "Bo", "Cy"], order: List<Seat> = [0, 1, 2] }

fn Office.chat(self) -> Text {
  said = ["soup, pho, a combo and a lemonade", "my pho never came"]
  @order.flat_map(seat => said.map(text => "{@names[seat]}: {text}")).join("\n")
}

const printed =
  "3 SOUP 15.00\n3 PHO 27.00\n3 COMBO 27.00\n  3 WRAP (24.00)\n  3 TEA (12.00)\nFLAN 4.00"

fn Saying.about(self, person: Str, saved: Saved) -> Decision {
  match self {
    :tick => :record_repayment(person, saved.lunch().ledger.share_of(person).total())
    :mark => :mark(their_line(saved, person, "SOUP"), :missing)
    :mark_in_deal => :mark(their_line(saved, person, "TEA"), :missing)
    :substitute => :mark(their_line(saved, person, "PHO"), :substitute(700))
    :share => :share(line_named(saved, "FLAN"), [person])
    :never_charged => :settle("unlisted/{person}/lemonade#1")
    :turned_up => :settle("complaint/{person}/my pho never came")
  }
}

fn their_line(saved: Saved, person: Str, name: Str) -> decisions.Target {
  line_where(saved, entry => entry.item.name == name and entry.eaters.has(person))
}

// What the tab would have for each seat, and how many cards and questions there are.
fn standing(saved: Saved, office: Office) -> List<Text> {
  kept = Kept("", "", saved)
  seats = office.names.map(name => {
    share = kept.shares.first_where(it => it.person == name) else return "no card"
    "owes {share.owed}, paid {share.repaid}, is the payer: {kept.payer == name}"
  })

  seats + ["{kept.shares.size} cards, {questions_of(saved).size} questions"]
}

test "however names are mended, saying who is who leaves each person as they stood" (
  payer: Seat,
  sayings: Sayings,
  mendings: Mendings,
) {
  set_time_limit(240s)
  var office = Office {}
  var saved = Saved { chat: office.chat(), receipt: printed }
  decide(edit saved, :choose_payer(office.names[payer]))
  for (saying, seat) in sayings { decide(edit saved, saying.about(office.names[seat], saved)) }
  before = standing(saved, office)

  var given_up = List<(Text, Seat)>()
  for mending in mendings {
    match mending {
      :rename(seat) => {
        given_up.push((office.names[seat].lower_ascii(), seat))
        office.names[seat] = "Guest{given_up.size}"
      }
      :recase(seat) => office.names[seat] = office.names[seat].upper_ascii()
      :swap(one, other) => office.order.swap(one, other)
      :split_fees => decide(edit saved, :split_fees(not saved.answers.splits_fees_evenly))
    }

    saved.chat = office.chat()
  }

  for (name, seat) in given_up {
    asked =
      questions_of(saved).first_where(it => it.text.lower_ascii().ends_with("who is {name} now?"))
    answer = (asked else continue).choices.first_where(it => it.label == office.names[seat])
    some(:decide(decision)) = answer?.outcome else panic("everyone in the chat is offered")
    decide(edit saved, decision)
  }

  expect standing(saved, office) == before
}

// A name may be mended in only some of its places, so that it never leaves the chat.
test "whichever name is changed, wherever it stands, no mark moves to someone else unasked" {
  names: List<Text> = ["Ann", "Bo", "Bo", "Cy", "Ann", "Di", "Di", "Cy"]
  var said = copy names
  said[each(0..8)] = each("Ann", "Bo", "Cy", "Di", "Ed")
  if each(false, true) { said.swap(1, 3) }
  victim = each("Bo", "Cy", "Di")
  var saved = Saved { chat: soups_for(names), receipt: "3 SOUP 15.00\n4 TEA 12.00" }
  mark_missing(edit saved, victim)
  saved.chat = soups_for(said)
  marked = saved.lunch().entries.filter(entry => entry.mark == :missing)
  is_asked = questions_of(saved).any(it => it.text.contains("marked") and it.text.contains(victim))
  expect is_asked or marked.map(entry => entry.eaters) == [[victim]]
}

fn soups_for(names: [Text]) -> Text {
  """
    {names[0]}: tea
    {names[1]}: soup
    {names[2]}: tea
    {names[3]}: soup
    {names[4]}: a soup for {names[5]}
    {names[6]}: tea
    {names[7]}: tea
    """
}
