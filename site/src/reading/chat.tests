fn asked(chat: Str) -> List<Text> {
  read_chat(chat).requests.filter(request => not request.is_optional).map(request => {
    eaters = match request.company {
      :named(people) => people.join("+")
      :everyone => "everyone"
      :whoever => "whoever"
    }

    "{eaters}: {request.dish}{request.notes.map(note => " ({note})").join("")}"
  })
}

const others = "Bo: hi\nCy: hi\n"

test "each helping is a request, with its notes" {
  expect asked("Ann: 2 tacos, no onions, and a coke\nBo: pho with extra lime")
    == ["Ann: tacos (no onions)", "Ann: tacos (no onions)", "Ann: coke", "Bo: pho (extra lime)"]
}

test "small talk isn't expected on the receipt" {
  expect asked("Ann: Ordering from Pho Real at noon!\nBo: thanks Ann, meetings all day").is_empty()
}

test "a side may be a dish of its own" {
  requests = read_chat("Ann: burger with fries").requests
  expect requests.map(it => (it.dish, it.is_optional)) == [("burger", false), ("fries", true)]
}

test "a shared dish has everyone who's named" {
  for message in [
    "wings to share with Bo and Cy",
    "wings (splitting with @Bo, Cy)",
    "Bo, Cy and I will split the wings. Thanks Dee",
    "wings for me, Bo and Cy",
  ] {
    expect (message, asked("{others}Dee: hi\nAnn: {message}")) == (message, ["Ann+Bo+Cy: wings"])
  }
}

test "a dish may be for someone else, for everyone, or for whoever wants it" {
  expect asked("{others}Ann: a coke for Bo, fries for the table, wings to share")
    == ["Bo: coke", "everyone: fries", "whoever: wings"]
}

test "a dish that both of its eaters mention is ordered once" {
  expect asked("Ann: splitting wings with Bo\nBo: pho, and sharing the wings with Ann")
    == ["Ann+Bo: wings", "Bo: pho"]
}

test "an order can be copied, without what's shared" {
  expect asked(
    "Ann: pho, and wings to share with Cy\nBo: +1\nCy: tacos\nDee: same as Ann but no lime"
  ) == ["Ann: pho", "Ann+Cy: wings", "Bo: pho", "Cy: tacos", "Dee: pho (no lime)"]
}

test "a thumbs-up orders nothing" { expect asked("Ann: pho\nBo: :+1:") == ["Ann: pho"] }

test "people change their minds" {
  start = "Ann: beef pho and a coke\nBo: coke\nAnn: "
  expect asked("{start}no wait, make that chicken pho")
    == ["Ann: coke", "Bo: coke", "Ann: chicken pho"]
  expect asked("{start}scratch the coke") == ["Ann: beef pho", "Bo: coke"]
  expect asked("{start}tea instead of the coke") == ["Ann: beef pho", "Bo: coke", "Ann: tea"]
  expect asked("{start}make that two") == ["Ann: beef pho", "Ann: coke", "Bo: coke", "Ann: coke"]
  expect asked("Ann: pho, make it spicy, skip the onions") == ["Ann: pho (spicy) (no onions)"]
}

test "a complaint isn't a second order" {
  chat = read_chat("Ann: soup\nAnn: um, my soup never came")
  expect chat.requests.size == 1
  expect chat.complaints == [Complaint { speaker: "Ann", text: "um, my soup never came" }]
}

type Piece = ann | bo | pho | coke | two | same | share | scratch | make_that | comma | with_ | for_

test "no run of the words that steer an order makes the reader panic" (pieces: List<Piece>) {
  spelled = pieces.map(piece => match piece {
    :ann => "\nAnn: Bo"
    :bo => "\nBo:"
    :comma => ","
    else => piece.name.replace("_", " ")
  })

  _ = read_chat(spelled.join(" "))
}

test "agreeing again and again orders nothing more" {
  for echo in ["Ann: same as Ann\n", "Bo: same\nAnn: same\n"] {
    said = "Ann: 2 soups\nBo: tea\nBo: same as Ann\nAnn: same as Bo\n" + echo.repeat(40)
    expect read_chat(said).requests.map(it => "{it.speaker} {it.dish}")
      == ["Ann soups", "Ann soups", "Bo tea", "Bo soups", "Bo soups", "Ann tea"]
  }
}

test "someone who uses their own first name means the other person who has it" {
  expect asked("Dee Wu: pho\nDee Lee: same as Dee, and a coke for Dee")
    == ["Dee Wu: pho", "Dee Lee: pho", "Dee Wu: coke"]
}

test "a change of mind is about every helping, and only the ones that were meant" {
  for (said, left) in [
    ("2 tacos\nAnn: cancel the tacos", 0),
    ("2 tacos\nAnn: cancel my order", 0),
    ("3 tacos\nAnn: make that two", 2),
    ("3 tacos\nBo: hi\nAnn: make that two", 2),
    ("tacos\nAnn: don't forget the tacos", 1),
    ("wonton soup and egg drop soup", 2),
  ] {
    expect (said, read_chat("Ann: {said}").requests.count(it => it.speaker == "Ann"))
      == (said, left)
  }

  expect asked("Ann: split pea soup") == ["Ann: pea soup"]
}

type Helpings = Int where 1 <= it <= 6

type Rethink =
  | make_it(Helpings)
  | cancel(Helpings)
  | cancel_one
  | cancel_all
  | swap
  | remind
  | chatter

type Rethinks = List<Rethink> where it.size <= 5

test "after any changes of mind, an order is what a plain count gives" (
  first: Helpings,
  rethinks: Rethinks,
) {
  var said = "Cy: tacos\nAnn: a coke and {first} tacos\n", tacos = Int(first), burritos = 0
  for rethink in rethinks {
    if tacos == 0 { break }
    (message, left) = match rethink {
      :make_it(count) => ("Ann: make that {if count == 1 { "one" } else { "{count}" }}", Int(count))
      :cancel(count) => ("Ann: cancel {count} tacos", max(0, tacos - count))
      :cancel_one => ("Ann: scratch one of the tacos", tacos - 1)
      :cancel_all => ("Ann: nvm the tacos", 0)
      :swap => ("Ann: a burrito instead of the tacos", 0)
      :remind => ("Ann: don't forget the tacos", tacos)
      :chatter => ("Bo: hi", tacos)
    }

    said.add("{message}\n")
    tacos = left
    if rethink == :swap { burritos += 1 }
  }

  expect read_chat(said).requests.map(it => "{it.speaker} {it.dish}")
    == ["Cy tacos", "Ann coke"]
      + List.filled(tacos, Text("Ann tacos"))
      + List.filled(burritos, Text("Ann burrito"))
}

test "another dish takes the place of each helping, or of just one" {
  start = "Ann: 2 beef tacos\nAnn: "
  expect asked("{start}make that chicken tacos") == ["Ann: chicken tacos", "Ann: chicken tacos"]
  expect asked("{start}make that a burrito") == ["Ann: burrito"]
  expect asked("{start}change one to chicken") == ["Ann: beef tacos", "Ann: chicken"]
}

fn cokes_of(person: Str, chat: Str) -> Int {
  read_chat(chat).requests
    .count(it => it.dish.starts_with("coke") and it.company == :named([person]))
}

type Given = Int where 0 <= it <= 3

// The words that come before the first count, between two, and after the last.
table Counting | opening: Str      | joint: Str | closing: Str {
  comma        | ", "              | ", "       | ""
  with_and     | ", "              | " and "    | " please"
  brackets     | " ("              | ", "       | ")"
  dash         | " - "             | " & "      | "!"
  run_on       | " "               | " "        | ""
  sentences    | ". "              | ". "       | " since they're out"
  after_note   | ", no ice, "      | " and "    | ""
  messages     | "\nAnn: "         | "\nAnn: "  | ""
  interrupted  | "\nCy: hi\nAnn: " | ", "       | ""
}

test "however the helpings are counted out, each person gets their count, and the speaker the rest" (
  given: [Given; 3],
  kept: Given,
  counting: Counting,
  is_spelled: Bool,
  has_verb: Bool,
) {
  total = given.sum(it => Int(it)) + kept
  var counts = List<Text>()
  for at, name in ["Bo", "me", "@Cy"] {
    number = if is_spelled { Text(["", "one", "two", "three"][given[at]]) } else { "{given[at]}" }
    verb = if not has_verb { "" } else if given[at] == 1 { " is" } else { " of them are" }
    if given[at] > 0 { counts.push("{number}{verb} for {name}") }
  }

  if total < 2 or counts.is_empty() { return }
  said = "{others}Ann: pho and {total} cokes{counting.opening}{counts.join(counting.joint)}{counting.closing}"
  expect (said, ["Ann", "Bo", "Cy"].map(person => cokes_of(person, said)))
    == (said, [given[1] + kept, Int(given[0]), Int(given[2])])
}

test "a count may be for each of several people, for several to share, or for more helpings" {
  for (said, eaters) in [
    ("3 cokes, one each for Bo and Cy", "Ann Cy Bo"),
    ("2 cokes, one for Bo and Cy", "Ann Bo+Cy"),
    ("2 cokes, both for Bo", "Bo Bo"),
    ("2 cokes, one for me and the other for Bo", "Bo Ann"),
    ("2 cokes, diet, one's for Bo", "Ann Bo"),
    ("a coke and one for Bo", "Ann Bo"),
    ("2 cokes for Bo, one for Cy", "Bo Bo Cy"),
    ("2 cokes, one for later", "Ann Ann"),
    ("2 cokes, one for Zed", "Ann Ann"),
    ("2 cokes, $5 for Bo", "Ann Ann"),
    ("2 combo 1 for Bo", "Bo Bo"),
  ] {
    expect (said, asked("{others}Ann: {said}").map(it => Text(it.cut(':').0)).join(" "))
      == (said, eaters)
  }
}

test "a change of mind is about the helpings that were counted out too, though those go last" {
  start = "{others}Ann: 3 cokes, one for Bo\nAnn: "
  expect asked("{start}cancel the cokes") == []
  expect asked("{start}make that two") == ["Ann: cokes", "Bo: cokes"]
  expect asked("{start}make that 4") == ["Ann: cokes", "Ann: cokes", "Bo: cokes", "Ann: cokes"]
}

test "a replacement reads as if it had been ordered so, unless it says whom it's for" {
  first = each("", " for Bo", " for Bo and Cy", " to share with Bo", " to share", " for everyone")
  change = each(
    "make that a teaWHOM",
    "actually, a tea insteadWHOM",
    "switch to a teaWHOM",
    "tea instead of the cokeWHOM",
    "make that a latte\nCy: ok\nAnn: no, make it a teaWHOM",
  )

  for whom in ["", " for Cy", ", for Cy", " for me", " to share with Cy", " for the table"] {
    start = "{others}Ann: burger\nAnn: a"
    said = "{start} coke{first}\nAnn: {change.replace("WHOM", whom)}"
    direct = "{start} tea{if whom.is_empty() { first } else { whom.trim_prefix(",") }}"
    expect (said, asked(said)) == (said, asked(direct))
  }
}

test "each helping that's replaced keeps its person, unless the speaker claims it" {
  for (said, eaters) in [
    ("3 cokes, one for Bo\nAnn: make that teas", "Ann Ann Bo"),
    ("3 cokes, one for Bo\nAnn: make that 2 teas", "Ann Bo"),
    ("2 cokes, one for Bo\nAnn: make that 3 teas", "Ann Bo Ann"),
    ("2 cokes, one for Bo\nAnn: change one to tea", "Bo Ann"),
    ("2 cokes, one for Bo\nAnn: make that teas\nAnn: cancel the teas", ""),
    ("a coke for Bo\nAnn: make that 2 teas", "Bo Bo"),
    ("a coke for Bo\nAnn: change Bo's coke to a tea", "Bo"),
    ("a coke for Bo\nAnn: make that a tea, thanks Cy", "Bo"),
    ("a coke for Bo\nAnn: make that a tea, for Cy and me", "Cy+Ann"),
    ("a coke for Bo\nAnn: make mine a tea", "Ann"),
    ("a coke for Bo\nAnn: I'll have a tea instead", "Ann"),
  ] {
    expect (said, asked("{others}Ann: {said}").map(it => Text(it.cut(':').0)).join(" "))
      == (said, eaters)
  }
}
