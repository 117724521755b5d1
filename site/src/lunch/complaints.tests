import ./lunch { owed }
import ./questions { Session }

fn ann_writes(complaint: Str) -> Session {
  Session {
    said: "Ann: pho and a tea\nBo: wonton soup\nCy: wonton soup\nAnn: {complaint}",
    printed: "PHO 12.00\nTEA 3.00\n2 WONTON SP 13.00\nTOTAL 28.00",
  }
}

fn offered(session: Session) -> List<Text> {
  session.labels().filter_map(label => Text(try label.strip_suffix(" never arrived")))
}

test "a complaint about someone else's soup offers that soup" {
  expect offered(ann_writes("Cy's soup is missing")) == ["Cy's WONTON SP"]
  expect offered(ann_writes("the soup never came")) == ["Bo's WONTON SP", "Cy's WONTON SP"]
  for complaint in ["Cy's soup is missing", "the soup never came"] {
    var session = ann_writes(complaint)
    session.choose("Cy's WONTON SP never arrived")
    expect owed(session.lunch()) == ["Ann 1500", "Bo 650", "Cy 0", "refund 650"]
    expect session.topics() == []
  }
}

type Food = pho | soup | tea | flan
type Seat = Int where 0 <= it <= 3

const names: List<Text> = ["Ann", "Bo", "Will", "Dee Lee"]

test "a complaint offers just the lines that it's about, whoever makes it" (
  orders: [[Food; 2]; 4],
  speaker: Seat,
  victim: Seat,
) {
  dishes = orders.map(order => Set.of(order.map(food => Text(food.name))).keys())
  (lost, name) = (dishes[victim][0], names[victim])
  seats = List.filled_by(4, at => at)
  said = seats.map(at => "{names[at]}: {dishes[at].join(" and ")}").join("\n")
  printed = dishes.flatten().map(dish => "{dish} 5.00").join("\n")
  havers = seats.filter(at => dishes[at].has(lost))
  for (complaint, is_named) in [
    ("{name}'s {lost} is missing", true),
    ("{name} never got the {lost}", true),
    ("the {lost} for {name} didn't come", true),
    ("no sign of the {lost}", false),
  ] {
    var session = Session { said: "{said}\n{names[speaker]}: {complaint}", printed }
    whose = havers.filter(at => if is_named {
      at == victim
    } else {
      at == speaker or not havers.has(speaker)
    })

    expected = whose.map(at => if at == speaker { copy lost } else { "{names[at]}'s {lost}" })
    expect (complaint, offered(session)) == (complaint, expected)
    session.choose("{expected[0]} never arrived")
    expect session.topics() == [] and session.lunch().ledger.refund().total() == 500
  }
}
