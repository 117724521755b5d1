// Lunches and tabs for the tests of the tab's rules and of the page, and ways to read a tab back.
import ../lunch/answers { Answers }
import ../lunch/saved { Saved }
import ./balances { balances_of }
import ./kept { Kept }
import ./tab { Tab }

pub data Sample { name: Text, chat: Text, receipt: Text }

pub const monday = Sample {
  name: "Monday",
  chat: "Ann: burger\nBo: soup\nCy: tea",
  receipt: "BURGER 10.00\nSOUP 5.00\nTEA 3.00\nTAX 1.80\nTOTAL 19.80",
}

pub const thursday = Sample {
  name: "Thursday",
  chat: "Bo: pho\nAnn: salad\nDi: ramen",
  receipt: "PHO 12.00\nSALAD 9.00\nRAMEN 14.00\nTOTAL 35.00",
}

pub fn priced_in(sign: Str) -> Sample {
  Sample {
    name: "In {sign}",
    chat: "Ann: pho\nBo: tea",
    receipt: "PHO {sign}12.00\nTEA {sign}3.00\nTOTAL {sign}15.00",
  }
}

// Its name is its id too.
pub fn Sample.kept(self, answers: Answers = Answers {}) -> Kept {
  Kept(@name, @name, Saved { chat: @chat, receipt: @receipt, answers })
}

pub fn tab_of(lunches: [Kept]) -> Tab {
  var tab = Tab()
  for lunch in lunches { expect tab.put(lunch) }
  tab
}

pub fn amounts(tab: Tab) -> List<Text> {
  balances_of(tab).map(balance => "{balance.name} {balance.amount}")
}

pub fn with_cards(tab: Tab) -> List<Text> {
  balances_of(tab).filter(balance => balance.has_card()).map(balance => balance.name)
}

const office: List<Text> = [
  "Priya", "Marcus", "Mei", "Tom", "Dana", "Jorge", "Aisha", "Ben", "Olu", "Sven", "Kiko", "Ruth",
]

const menu: List<Text> = [
  "pho", "ramen", "burger", "salad", "soup", "curry", "pizza", "burrito", "udon", "wrap", "tacos",
  "falafel",
]

// Twelve people take turns to pay, and the soup never comes in every fifth lunch.
pub fn long_tab(lunches: Size) -> Tab {
  var tab = Tab()
  for day in 0..lunches {
    said = List.filled_by(12, at => "{office[(day + at) % 12]}: {menu[at]} and a tea please")
    printed = List.filled_by(12, at => "{menu[at].upper_ascii()} {8 + (day * 7 + at * at) % 9}.50")
    source = Saved {
      chat: said.join("\n"),
      receipt: "Order #{day}\n{printed.join("\n")}\n12 TEA 36.00\nTAX 14.20\nTIP 20.00",
    }

    var answers = Answers { lines: source.lunch().lines }
    if day % 5 == 0 { answers.marks["SOUP#1"] = :missing }
    expect tab.put(Kept("{day}", "Lunch {day + 1}", Saved { ..source, answers }))
    expect tab.record(office[day % 12], office[(day + 5) % 12], 500 + day) is none
  }

  tab
}
