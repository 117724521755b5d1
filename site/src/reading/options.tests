fn agreed(asked: Str, printed: Str) -> Int { agreement(terms_in(asked), terms_in(printed)) }

test "an option is known however it's put" {
  for (asked, printed) in [
    ("with prawns", "SHRMP"), ("extra guacamole", "XTRA GUAC"), ("with guac", "EXTRA GUAC"),
    ("hold the onions", "NO ONION"), ("w/o onions", "NO ONION"), ("big", "LG"),
  ] {
    expect agreed(asked, printed) > 0
  }
}

test "turning something down isn't asking for it" {
  expect agreed("no bacon", "ADD BACON") < 0 and agreed("with onions", "W/O ONION") < 0
}

test "two options aren't alike for both being extra" {
  expect agreed("extra lime", "EXTRA GUAC") == 0 and agreed("no ice", "NO ONION") == 0
}
