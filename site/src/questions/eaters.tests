import ../lunch/helpers { choose, labels_of, owed, topics_of, try_to_choose }
import ../lunch/saved { Saved }

test "a leftover can leave out someone who didn't order" {
  var saved = Saved {
    chat: "Ann: pho\nBo: brought my own\nCy: tea",
    receipt: "PHO 9.00\nTEA 3.00\nFLAN 4.00",
  }

  choose(edit saved, "Just those with another dish")
  expect owed(saved.lunch()) == ["Ann 1100", "Bo 0", "Cy 500", "refund 0"]
}

fn with_two_dees(message: Str) -> Saved {
  Saved {
    chat: "Dee Lee: pho\nDee Wu: tea\nAnn: {message}",
    receipt: "PHO 9.00\nTEA 3.00\nWINGS 8.00",
  }
}

test "a dish that's shared with Dee Wu isn't charged to Dee Lee" {
  saved = with_two_dees("wings to share with @Dee Wu")
  expect owed(saved.lunch()) == ["Dee Lee 900", "Dee Wu 700", "Ann 400", "refund 0"]
  expect topics_of(saved) == []
}

test "the page asks which Dee was meant" {
  var saved = with_two_dees("wings for Dee")
  choose(edit saved, "Dee Wu")
  expect owed(saved.lunch()) == ["Dee Lee 900", "Dee Wu 1100", "Ann 0", "refund 0"]
  expect topics_of(saved) == []
}

test "a full name means that person, and a first name that two have is asked about" {
  message = each(
    "wings for NAME",
    "wings to share with NAME",
    "NAME and I will split the wings",
    "wings (splitting with NAME)",
    "wings for me and NAME",
    "same as NAME",
  )

  for tag in ["", "@"] {
    for (name, other) in [("Dee Lee", "Dee Wu"), ("Dee Wu", "Dee Lee"), ("Dee", "")] {
      var saved = with_two_dees(message.replace("NAME", "{tag}{name}"))
      if message == "same as NAME" {
        saved.receipt =
          "PHO 9.00\nTEA 3.00\n{if name == "Dee Wu" { "TEA 3.00" } else { "PHO 9.00" }}"
      }

      eaters = saved.lunch().entries[2].eaters
      expect (name, topics_of(saved).is_empty()) == (name, name != "Dee")
      if name == "Dee" { continue }
      expect not eaters.has(other)
        and eaters.has(if message == "same as NAME" { "Ann" } else { name })
    }
  }
}

test "a pizza for three is asked about, and everyone pays for it" {
  var saved = Saved {
    chat: "Ann: pizza {each("for everyone", "to share")}\nBo: yes please\nCy: count me in",
    receipt: "PIZZA 30.00\nTOTAL 30.00",
  }

  expect labels_of(saved) == ["Everyone", "Just Ann", "A few people…"]
  choose(edit saved, "Everyone")
  expect owed(saved.lunch()) == ["Ann 1000", "Bo 1000", "Cy 1000", "refund 0"]
  expect topics_of(saved) == []
}

const with_nachos = "BURGER 10.00\nNACHOS 9.00\nPHO 12.00\nTEA 3.00\nTOTAL 34.00"

test "everyone has some of a leftover, whether or not their own dish is known yet" {
  var saved = Saved { chat: "Ann: burger\nBo: the usual\nCy: tea", receipt: with_nachos }
  var given = [("NACHOS", "Everyone"), ("PHO", "Bo")]
  if each(false, true) { given.reverse() }
  for (dish, label) in given { expect try_to_choose(edit saved, label, about: "{dish}#1") }
  expect owed(saved.lunch()) == ["Ann 1300", "Bo 1500", "Cy 600", "refund 0"]
}

test "just those with another dish are offered, while only some have one" {
  start = Saved { chat: "Ann: burger\nBo: the usual\nCy: tea", receipt: with_nachos }
  var early = copy start, late = copy start
  expect try_to_choose(edit early, "Just those with another dish", about: "NACHOS#1")
    and try_to_choose(edit early, "Bo", about: "PHO#1")
  expect owed(early.lunch()) == ["Ann 1450", "Bo 1200", "Cy 750", "refund 0"]
  expect try_to_choose(edit late, "Bo", about: "PHO#1")
    and not try_to_choose(edit late, "Just those with another dish", about: "NACHOS#1")
}

test "a dish for everyone needs no question if they all have another" {
  saved = Saved {
    chat: "Ann: burger, and nachos for everyone\nBo: pho\nCy: tea",
    receipt: with_nachos,
  }

  expect owed(saved.lunch()) == ["Ann 1300", "Bo 1500", "Cy 600", "refund 0"]
  expect topics_of(saved) == []
}

// How many of the other answers come before the one about the nachos.
type Place = Int where 0 <= it <= 3

// Someone's dish may be in the chat, be a leftover that the payer gives them, or never be charged.
type Appetite = orders | has_the_usual | goes_without | only_talks

table Offering  | words: Str {
  for_everyone  | ", nachos for everyone"
  for_the_table | ", nachos for the table"
  to_share      | ", nachos to share"
  unsaid        | ""
}

test "whatever else people had, and whenever it's answered, everyone means the whole chat" (
  appetites: [Appetite; 3],
  offering: Offering,
  turn: Place,
) {
  set_time_limit(120s)
  (people, dishes) = (["Ann", "Bo", "Cy"], ["PHO", "TEA", "WRAP"])
  var saved = Saved { chat: "", receipt: "NACHOS 9.00" }
  for at, appetite in appetites {
    order = if appetite is :orders | :goes_without { dishes[at] } else { "ok" }
    saved.chat.add("{people[at]}: {order}{if at == 0 { offering.words } else { "" }}\n")
    if appetite is :orders | :has_the_usual { saved.receipt.add("\n{dishes[at]} 5.00") }
  }

  for at, appetite in appetites {
    if at == turn { _ = try_to_choose(edit saved, "Everyone", about: "NACHOS#1") }
    if appetite == :has_the_usual {
      expect try_to_choose(edit saved, people[at], about: "{dishes[at]}#1")
    }
  }

  is_asked = try_to_choose(edit saved, "Everyone", about: "NACHOS#1")
  expect saved.lunch().entries[0].eaters == ["Ann", "Bo", "Cy"]
  if turn == 3 and offering is :for_everyone | :for_the_table {
    expect is_asked == appetites[1..].any(it => it is :goes_without | :only_talks)
  }
}

test "whoever offered a dish is among those who are likely to have had it" {
  var saved = Saved {
    chat: "Ann: pizza for everyone\nBo: yes please\nCy: a coke",
    receipt: "PIZZA 30.00\nCOKE 2.00",
  }

  choose(edit saved, "Just Ann and those with another dish")
  expect owed(saved.lunch()) == ["Ann 1500", "Bo 0", "Cy 1700", "refund 0"]
}

test "one dish for everyone doesn't answer for another" {
  saved = Saved {
    chat: "Ann: pizza for everyone, wings for everyone\nBo: a lemonade",
    receipt: "PIZZA 30.00\nWINGS 8.00",
  }

  expect topics_of(saved) == [:unlisted, :sharers, :sharers]
}
