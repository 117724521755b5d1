import ./samples { Sample, amounts, monday, tab_of, thursday, with_cards }

fn same(name: Str, same_as: Str) -> Alias { Alias { name, same_as } }

test "taking back one link of a chain leaves the others" {
  var tab = tab_of([monday.kept(), thursday.kept()])
  expect tab.join(same("Ann", "Bo")) is none and tab.join(same("Bo", "Di")) is none
  expect amounts(tab) == ["Di 330", "Cy -330"]
  expect tab.join(same("Di", "ann")) == :same_person
  expect tab.join(same("Di", "Zed")) == :not_on_the_tab
  tab.part(same("Ann", "Bo"))
  expect amounts(tab) == ["Ann -20", "Di 350", "Cy -330"]
}

test "two who were at one lunch keep their own shares of it" {
  var tab = tab_of([monday.kept()])
  expect tab.join(same("Cy", "Ann")) is none
  expect amounts(tab) == ["Ann 550", "Bo -550"] and tab.lunches == [monday.kept()]
  expect tab.record("Cy", "Ann", 100) == :same_person
}

test "a payment stays with the name that it was recorded under" {
  var tab = tab_of([monday.kept()])
  expect tab.record("Cy", "Bo", 100) is none and tab.join(same("Cy", "Bo")) is none
  expect tab.record("Bo", "Ann", 880) is none
  expect amounts(tab) == ["Ann 0", "Bo 0"]
  tab.part(same("Cy", "Bo"))
  expect amounts(tab) == ["Ann 0", "Bo 230", "Cy -230"]
}

test "someone goes by a name that's still on the tab" {
  var tab = tab_of([monday.kept(), Sample { ..thursday, chat: "Cy Young: pho" }.kept()])
  expect tab.join(same("Cy", "Cy Young")) is none
  tab.remove_lunch("Thursday")
  expect amounts(tab) == ["Ann 880", "Bo -550", "Cy -330"]
}

test "leaving covers both names, and stays with the one it was said of if they're parted" {
  var tab = tab_of([monday.kept()])
  expect tab.record("Bo", "Ann", 550) is none and tab.record("Cy", "Ann", 330) is none
  expect tab.join(same("Cy", "Bo")) is none
  tab.mark_left("Bo")
  expect with_cards(tab) == ["Ann"]
  tab.part(same("Cy", "Bo"))
  expect with_cards(tab) == ["Ann", "Cy"]
}
