import ./lunch { owed }
import ./questions { Session }

fn ann_writes(complaint: Str) -> Session {
  Session {
    said: "Ann: pho and a tea\nBo: wonton soup\nCy: wonton soup\nAnn: {complaint}",
    printed: "PHO 12.00\nTEA 3.00\n2 WONTON SP 13.00\nTOTAL 28.00",
  }
}

fn offered(session: Session) -> List<Text> {
  session.labels().filter_map(label => Text(try label.strip_suffix(" never arrived")))
}

test "a complaint about someone else's soup offers that soup" {
  expect offered(ann_writes("Cy's soup is missing")) == ["Cy's WONTON SP"]
  expect offered(ann_writes("the soup never came")) == ["Bo's WONTON SP", "Cy's WONTON SP"]
  for complaint in ["Cy's soup is missing", "the soup never came"] {
    var session = ann_writes(complaint)
    session.choose("Cy's WONTON SP never arrived")
    expect owed(session.lunch()) == ["Ann 1500", "Bo 650", "Cy 0", "refund 650"]
    expect session.topics() == []
  }
}
