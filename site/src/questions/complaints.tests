import ../lunch/helpers { choose, labels_of, owed, topics_of }
import ../lunch/saved { Saved }

fn ann_writes(complaint: Str) -> Saved {
  Saved {
    chat: "Ann: pho and a tea\nBo: wonton soup\nCy: wonton soup\nAnn: {complaint}",
    receipt: "PHO 12.00\nTEA 3.00\n2 WONTON SP 13.00\nTOTAL 28.00",
  }
}

fn offered(saved: Saved) -> List<Text> {
  labels_of(saved).filter_map(label => Text(try label.strip_suffix(" never arrived")))
}

test "a complaint about someone else's soup offers that soup" {
  expect offered(ann_writes("Cy's soup is missing")) == ["Cy's WONTON SP"]
  expect offered(ann_writes("the soup never came")) == ["Bo's WONTON SP", "Cy's WONTON SP"]
  for complaint in ["Cy's soup is missing", "the soup never came"] {
    var saved = ann_writes(complaint)
    choose(edit saved, "Cy's WONTON SP never arrived")
    expect owed(saved.lunch()) == ["Ann 1500", "Bo 650", "Cy 0", "refund 650"]
    expect topics_of(saved) == []
  }
}

fn at_a_bigger_lunch(complaint: Str) -> Saved {
  Saved {
    chat: """
      Ann: chicken pho, a tea, and a coke for Bo
      Bo: wonton soup and a tea
      Cy: wonton soup, a tea and a lemonade
      Tom: chicken salad
      Dee Lee: tom yum soup
      Dee Wu: the burger combo
      Ann: {complaint}
      """,
    receipt: """
      CHKN PHO 12.00
      3 TEA 9.00
      COKE 2.00
      2 WONTON SP 13.00
      CHKN SALAD 9.00
      TOM YUM SOUP 8.00
      COMBO 11.00
        BURGER (9.00)
        FRIES (3.00)
      FLAN 4.00
      """,
  }
}

fn offered_for(complaint: Str) -> Text { offered(at_a_bigger_lunch(complaint)).join(", ") }

test offered_for {
  "Cy’s order never came"                         => "Cy's TEA, Cy's WONTON SP"
  "sorry Cy, your soup never came"                => "Cy's WONTON SP"
  "my bad, Cy's soup is missing"                  => "Cy's WONTON SP"
  "I think Cy's tea is missing"                   => "Cy's TEA"
  "Cy's lemonade is missing"                      => ""
  "Bo's tea and Cy's soup are missing"            => "Bo's TEA, Cy's WONTON SP"
  "the tea for Bo and the soup for Cy never came" => "Bo's TEA, Cy's WONTON SP"
  "Bo, Cy and I never got our teas"               => "TEA, Bo's TEA, Cy's TEA"
  "my tea and Cy's soup never came"               => "TEA, Cy's WONTON SP"
  "Dee Wu's food is missing"                      => "Dee Wu's BURGER, Dee Wu's FRIES"
  "Dee's burger is missing"                       => "Dee Wu's BURGER"
  "the combo never came"                          => "Dee Wu's BURGER, Dee Wu's FRIES"
  "the Tom Yum never came"                        => "Dee Lee's TOM YUM SOUP"
  "the wonton soup never came"                    => "Bo's WONTON SP, Cy's WONTON SP"
  "the chicken salad is missing"                  => "Tom's CHKN SALAD"
  "the coke is missing"                           => "Bo's COKE"
  "the flan is missing"                           => "The unclaimed FLAN"
  "the tea never came"                            => "TEA"
  "Bo, my tea never came"                         => "TEA"
  "@Bo tea is missing"                            => "TEA"
  "where's my order Tom?"                         => "CHKN PHO, TEA"
  "my soup never came"                            => "CHKN PHO, TEA"
  "something is missing"                          => "CHKN PHO, TEA"
}

test "one mark answers for every soup, but not for another dish that was named" {
  var saved = at_a_bigger_lunch("a soup and the salad are missing")
  choose(edit saved, "Cy's WONTON SP never arrived")
  expect offered(saved) == ["Tom's CHKN SALAD"]
}

type Food = pho | soup | tea | flan
type Seat = Int where 0 <= it <= 3

const names: List<Text> = ["Ann", "Bo", "Will", "Dee Lee"]

test "a complaint offers just the lines that it's about, whoever makes it" (
  orders: [[Food; 2]; 4],
  speaker: Seat,
  victim: Seat,
) {
  dishes = orders.map(order => Set.of(order.map(food => Text(food.name))).keys())
  (lost, name) = (dishes[victim][0], names[victim])
  seats = List.filled_by(4, at => at)
  said = seats.map(at => "{names[at]}: {dishes[at].join(" and ")}").join("\n")
  printed = dishes.flatten().map(dish => "{dish} 5.00").join("\n")
  havers = seats.filter(at => dishes[at].has(lost))
  for (complaint, is_named) in [
    ("{name}'s {lost} is missing", true),
    ("{name} never got the {lost}", true),
    ("the {lost} for {name} didn't come", true),
    ("no sign of the {lost}", false),
  ] {
    var saved = Saved { chat: "{said}\n{names[speaker]}: {complaint}", receipt: printed }
    whose = havers.filter(at => if is_named {
      at == victim
    } else {
      at == speaker or not havers.has(speaker)
    })

    expected = whose.map(at => if at == speaker { copy lost } else { "{names[at]}'s {lost}" })
    expect (complaint, offered(saved)) == (complaint, expected)
    choose(edit saved, "{expected[0]} never arrived")
    expect topics_of(saved) == [] and saved.lunch().ledger.refund().total() == 500
  }
}

test "a complaint in other words isn't taken for another order" {
  saved = ann_writes("my tea hasn't arrived")
  expect topics_of(saved) == [:complaint] and offered(saved) == ["TEA"]
}

test "each plain way to say that a dish didn't come is a complaint" {
  var ways: List<Text> = [
    "they forgot the tea",
    "I haven't got my tea",
    "they left out my tea",
    "no tea in the bag",
    "my tea isn't here",
    "the tea wasn't in the bag",
    "my tea wasn't delivered",
    "the tea was never delivered",
  ]

  for didnt in ["didn't", "did not", "didn’t"] {
    ways.extend(["arrive", "come", "show up", "turn up"].map(verb => "my tea {didnt} {verb}"))
    ways.extend(["get", "receive"].map(verb => "I {didnt} {verb} my tea"))
  }

  for hasnt in ["hasn't", "has not", "never"] {
    ways.extend(["arrived", "shown up", "turned up"].map(verb => "my tea {hasnt} {verb}"))
  }

  ways.extend(["never", "haven't", "have not"].map(havent => "I {havent} received my tea"))
  for way in ways {
    saved = ann_writes(way)
    expect (way, labels_of(saved)) == (way, ["TEA never arrived", "It turned up"])
  }
}

test "a late order isn't a complaint" {
  for message in [
    "oops I forgot the flan",
    "Bo hasn't ordered yet, flan for me",
    "why not get a tea",
    "haven't got my wallet, tea please",
    "Bo isn't here, but wants a tea",
    "a tea, and put napkins in the bag",
  ] {
    expect (message, topics_of(ann_writes(message)).has(:complaint)) == (message, false)
  }
}

test "a name with an accent or a hyphen is found in an order and in a complaint" {
  var saved = Saved {
    chat: """
      Zoë: soup
      Jean-Luc: tea
      Ann: wings to share with zoe and jean-luc
      Ann: jean-luc's tea never came
      """,
    receipt: "SOUP 5.00\nTEA 3.00\nWINGS 9.00\nTOTAL 17.00",
  }

  expect labels_of(saved) == ["Jean-Luc's TEA never arrived", "It turned up"]
  choose(edit saved, "Jean-Luc's TEA never arrived")
  expect owed(saved.lunch()) == ["Zoë 800", "Jean-Luc 300", "Ann 300", "refund 300"]
}

test "a complaint marks the complainer's dish, and not someone else's of the same name" {
  var saved = Saved {
    chat: "Ann: soup\nBo: soup, tea\nBo: soup is missing",
    receipt: "2 SOUP 10.00\nTEA 3.00",
  }

  choose(edit saved, "SOUP never arrived")
  expect owed(saved.lunch()) == ["Ann 500", "Bo 300", "refund 500"]

  // The mark stays with Bo, even if Ann's order is taken out of the chat.
  saved.chat = "Bo: soup, tea"
  expect saved.lunch().entries.map(entry => (entry.eaters.size, entry.mark is none))
    == [(0, true), (1, false), (1, true)]
}

test "a complaint about two dishes stays open until both are settled" {
  var saved = Saved {
    chat: "Ann: pho, soup, tea\nAnn: my soup and tea never came",
    receipt: "PHO 9.00\nSOUP 5.00\nTEA 3.00",
  }

  for label in ["SOUP never arrived", "TEA never arrived"] { choose(edit saved, label) }
  expect owed(saved.lunch()) == ["Ann 900", "refund 800"] and topics_of(saved) == []
}

test "a complaint about something that was never charged blames nothing else" {
  saved = Saved { chat: "Ann: soup, tea\nAnn: soup never came", receipt: "TEA 3.00" }
  expect topics_of(saved) == [:unlisted]
}
