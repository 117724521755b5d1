import ../tab/kept { Kept }
import ./questions { Session }

type Seat = Int where 0 <= it <= 2

// What the payer can say about someone.
type Saying = tick | mark | mark_in_deal | substitute | share | never_charged | turned_up

type Mending = rename(Seat) | recase(Seat) | swap(Seat, Seat) | split_fees
type Sayings = List<(Saying, Seat)> where it.size <= 6
type Mendings = List<Mending> where it.size <= 5

// `names` has each seat's name, and `order` has the seats as they speak.
data Office { names: List<Text> = ["Ann", "Bo", "Cy"], order: List<Seat> = [0, 1, 2] }

fn Office.chat(self) -> Text {
  said = ["soup, pho, a combo and a lemonade", "my pho never came"]
  @order.flat_map(seat => said.map(text => "{@names[seat]}: {text}")).join("\n")
}

const printed =
  "3 SOUP 15.00\n3 PHO 27.00\n3 COMBO 27.00\n  3 WRAP (24.00)\n  3 TEA (12.00)\nFLAN 4.00"

fn Session.say(edit self, saying: Saying, person: Str) {
  lunch = @lunch()
  line = match saying {
    :mark_in_deal => "TEA"
    :substitute => "PHO"
    :share => "FLAN"
    else => "SOUP"
  }

  entry = lunch.entries.first_where(
    it => it.item.name == line and (line == "FLAN" or it.eaters.has(person))
  ) else panic("everyone has one of each")
  @decide(match saying {
    :tick => :record_repayment(person, lunch.ledger.share_of(person).total())
    :mark | :mark_in_deal => :mark(lunch.target(entry), :missing)
    :substitute => :mark(lunch.target(entry), :substitute(700))
    :share => :share(lunch.target(entry), [person])
    :never_charged => :settle("unlisted/{person}/lemonade#1")
    :turned_up => :settle("complaint/{person}/my pho never came")
  })
}

// What the tab would have for each seat, and how many cards and questions there are.
fn standing(session: Session, office: Office) -> List<Text> {
  kept =
    Kept("", "", Saved { chat: session.said, receipt: session.printed, answers: session.answers })
  seats = office.names.map(name => {
    share = kept.shares.first_where(it => it.person == name) else return "no card"
    "owes {share.owed}, paid {share.repaid}, is the payer: {kept.payer == name}"
  })

  seats + ["{kept.shares.size} cards, {session.questions().size} questions"]
}

test "however names are mended, saying who is who leaves each person as they stood" (
  payer: Seat,
  sayings: Sayings,
  mendings: Mendings,
) {
  set_time_limit(240s)
  var office = Office {}
  var session = Session { said: office.chat(), printed }
  session.decide(:choose_payer(office.names[payer]))
  for (saying, seat) in sayings { session.say(saying, office.names[seat]) }
  before = standing(session, office)

  var given_up = List<(Text, Seat)>()
  for mending in mendings {
    match mending {
      :rename(seat) => {
        given_up.push((office.names[seat].lower_ascii(), seat))
        office.names[seat] = "Guest{given_up.size}"
      }
      :recase(seat) => office.names[seat] = office.names[seat].upper_ascii()
      :swap(one, other) => office.order.swap(one, other)
      :split_fees => session.decide(:split_fees(not session.answers.splits_fees_evenly))
    }

    session.said = office.chat()
  }

  for (name, seat) in given_up {
    asked =
      session.questions().first_where(it => it.text.lower_ascii().ends_with("who is {name} now?"))
    answer = (asked else continue).choices.first_where(it => it.label == office.names[seat])
    some(:decide(decision)) = answer?.outcome else panic("everyone in the chat is offered")
    session.decide(decision)
  }

  expect standing(session, office) == before
}

// A name may be mended in only some of its places, so that it never leaves the chat.
test "whichever name is changed, wherever it stands, no mark moves to someone else unasked" {
  names: List<Text> = ["Ann", "Bo", "Bo", "Cy", "Ann", "Di", "Di", "Cy"]
  var said = copy names
  said[each(0..8)] = each("Ann", "Bo", "Cy", "Di", "Ed")
  if each(false, true) { said.swap(1, 3) }
  victim = each("Bo", "Cy", "Di")
  var session = Session { said: soups_for(names), printed: "3 SOUP 15.00\n4 TEA 12.00" }
  session.mark_missing(victim)
  session.said = soups_for(said)
  marked = session.lunch().entries.filter(entry => entry.mark == :missing)
  is_asked = session.questions().any(it => it.text.contains("marked") and it.text.contains(victim))
  expect is_asked or marked.map(entry => entry.eaters) == [[victim]]
}

fn soups_for(names: [Text]) -> Text {
  """
    {names[0]}: tea
    {names[1]}: soup
    {names[2]}: tea
    {names[3]}: soup
    {names[4]}: a soup for {names[5]}
    {names[6]}: tea
    {names[7]}: tea
    """
}
