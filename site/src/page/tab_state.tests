import json
import random
import test_tabs { BrowserTab, css, open_tab }
import ../helpers { keep_as, paste, try_to_press }
import ../tab/samples { Sample, long_tab }

with test_tabs

// Ann pays for Bo's soup, which costs a dollar more each day, and for Cy's tea.
fn lunch_on(day: Int) -> Sample {
  Sample {
    name: "",
    chat: "Ann: pho {day}\nBo: soup\nCy: tea",
    receipt: "PHO 9.00\nSOUP {day}.00\nTEA 3.00",
  }
}

// Each is a step of the page, and then the controls to press if the first of them is there.
const harmless: List<List<Text>> = [
  ["Untangle", "Never arrived: SOUP for Bo"],
  ["Settle up", "Cy has paid"],
  ["Untangle", "Undo"],
  ["Untangle", "Redo"],
  ["Paste", "Forget them"],
  ["Settle up", "Yes, it's a new lunch"],
  ["Settle up", "No, it's the same lunch"],
  ["Paste", "New lunch", "Clear it"],
  ["Paste", "Abandon", "Abandon it"],
  ["The tab", "Reopen Lunch 0"],
  ["The tab", "Reopen Lunch 1"],
  ["The tab", "Resume Lunch 0"],
]

// `kept` has what Bo's and Cy's cards showed as still owed, under each lunch's name.
fn try_to_keep(window: BrowserTab, edit kept: Map<Text, (Text, Text)>) {
  is_put_back = try_to_press(window, ["Settle up", "Put it back"])
  if not is_put_back and not try_to_press(window, ["Settle up", "Put it on the tab"]) { return }
  name = if is_put_back { window.value("Name of the lunch") } else { "Lunch {kept.size}" }
  soup = window.texts(css(".owed"))[1]
  is_paid = window.count(css("[aria-label=Cy] input:checked")) == 1
  kept[name] = (
    if soup == "$0.00" { "even $0.00" } else { "owes {soup}" },
    if is_paid { "even $0.00" } else { "owes $3.00" },
  )

  keep_as(
    window,
    name,
    button: if window.count(css(".doubt")) == 0 { "Keep it" } else { "Keep it anyway" },
  )
  for person in ["Bo", "Cy"] {
    _ = try_to_press(window, ["The tab", "Show all for {person}"])
  }

  expect window.texts(css("[aria-label=Bo] dt")) == kept.keys().reversed()
  expect window.texts(css("[aria-label=Bo] dd")) == kept.values().map(it => it.0).reversed()
  expect window.texts(css("[aria-label=Cy] dd")) == kept.values().map(it => it.1).reversed()
}

// A step takes a tenth of a second on the page, so this draws a few long runs, and not hundreds.
test "only keeping a lunch changes the tab, which then has what its cards showed, once" {
  set_time_limit(300s)
  var dice = random.new(each(1, 2, 3))
  var kept = Map<Text, (Text, Text)>()
  window = open_tab("/")
  for _ in 0..70 {
    before = window.stored(:local, "tab")
    match dice.below(10) {
      0 | 1 => {
        try_to_keep(window, edit kept)
        continue
      }
      2 | 3 => paste(window, lunch_on(1 + dice.below(4)))
      4 => window.reload()
      else => _ = try_to_press(window, harmless[dice.below(harmless.size)])
    }

    expect window.stored(:local, "tab") == before
  }

  expect kept.size >= 2
}

test "no run of clicks and typing breaks the tab" {
  set_time_limit(300s)
  window = open_tab("/")
  window.store(:local, "tab", json.encode(long_tab(3)))
  window.click("The tab")
  window.run_random_steps(150)
}
