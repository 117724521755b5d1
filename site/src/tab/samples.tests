// The ticket's lunches, for the tests of the rules and of the page.
import ../lunch/answers { Answers }
import ../lunch/saved { Saved }
import ./kept { Kept }
import ./tab { Tab }

pub data Sample { name: Text, chat: Text, receipt: Text }

pub const monday = Sample {
  name: "Monday",
  chat: "Ann: burger\nBo: soup\nCy: tea",
  receipt: "BURGER 10.00\nSOUP 5.00\nTEA 3.00\nTAX 1.80\nTOTAL 19.80",
}

pub const thursday = Sample {
  name: "Thursday",
  chat: "Bo: pho\nAnn: salad\nDi: ramen",
  receipt: "PHO 12.00\nSALAD 9.00\nRAMEN 14.00\nTOTAL 35.00",
}

pub fn priced_in(sign: Str) -> Sample {
  Sample {
    name: "In {sign}",
    chat: "Ann: pho\nBo: tea",
    receipt: "PHO {sign}12.00\nTEA {sign}3.00\nTOTAL {sign}15.00",
  }
}

// Its name is its id too.
pub fn Sample.kept(self, answers: Answers = Answers {}) -> Kept {
  Kept(@name, @name, Saved { chat: @chat, receipt: @receipt, answers })
}

pub fn tab_of(lunches: [Kept]) -> Tab {
  var tab = Tab()
  for lunch in lunches { expect tab.put(lunch) }
  tab
}
