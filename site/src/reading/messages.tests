fn said(chat: Str) -> List<Text> { read_messages(chat).map(it => "{it.speaker}|{it.text}") }

test "the same chat is read from every app" {
  for chat in [
    "Ann Lee: pho\nand a coke\nBo: tea",
    "Lunch list\nAnn Lee - pho\nand a coke\nBo – tea",
    "Ann Lee  12:01 PM\npho\n12:02\nand a coke\n\nBo  12:03 PM\ntea",
    "Ann Lee\n  12:01 PM\npho\nand a coke\nBo\n  12:03 PM\ntea",
    "Ann Lee — Today at 12:01 PM\npho\nand a coke\nBo — Today at 12:03 PM\ntea",
    "[12:01 PM] Ann Lee\npho\nand a coke\n[12:03 PM] Bo\ntea",
    "[12:01, 1/8/2027] Ann Lee: pho\n[12:02, 1/8/2027] ann lee: and a coke\n[12:03] Bo: tea",
    "1/8/27, 12:01 PM - Ann Lee: pho\nand a coke\n1/8/27, 12:03 PM - Bo: tea",
    "Ann Lee (12:01): pho\r\nand a coke\r\nBo [12:03] tea",
  ] {
    expect (chat, said(chat)) == (chat, ["Ann Lee|pho", "Ann Lee|and a coke", "Bo|tea"])
  }
}

test "a colon, a dash or a time in a message doesn't start another" {
  expect said("Ann: pho by 1:30\nNote: no onions\nback at 1:30\nudon - spicy")
    == ["Ann|pho by 1:30", "Ann|Note: no onions", "Ann|back at 1:30", "Ann|udon - spicy"]
}

test "a name may end in a digit" { expect said("sam2: pho") == ["sam2|pho"] }

test "a phone number can be a speaker" {
  expect said("\u{200e}[08/01/2027, 12:04:05] +44 7700 900123: pho\n[12:05] ~ Bo: tea")
    == ["+44 7700 900123|pho", "Bo|tea"]
}

test "a count of reactions isn't a quantity" {
  expect said("Ann  12:01 PM\npho\n:+1:\n2") == ["Ann|pho", "Ann|:+1:"]
}

test "a chat with no names has no messages" { expect said("pho\ntea").is_empty() }

test "no text makes the reader panic" (chat: Text) { _ = read_messages(chat) }
