test "a ring of three is a toss-up, though no two would swap" {
  expect takers([[9, 9, 1], [1, 9, 9], [9, 1, 9]]) == [[0, 2], [0, 1], [1, 2]]
}

test "many pairs that go against the words are all in doubt" {
  worths: List<List<Worth>> =
    List.filled_by(99, row => List.filled_by(99, at => if at == row { 1 } else { 30_000 }))
  expect takers(worths).all(found => found.size == 99)
}

type SmallWorth = Int where 1 <= it <= 3

test "a line's takers are those who have it in some best pairing" (drawn: [[SmallWorth; 4]; 4]) {
  seats: List<Size> = [0, 1, 2, 3]
  pairings = List
    .filled_by(256, code => seats.map(at => code / 4.pow(at) % 4))
    .filter(lines => Set.of(lines).size == 4)
    .map(lines => (seats.sum(at => Int(drawn[at][lines[at]])), copy lines))
  (most, chosen) = pairings.max() else panic("there are 24 pairings")
  best = pairings.filter(it => it.0 == most).map(it => it.1)
  expect takers(seats.map(at => chosen.map(line => Worth(drawn[at][line]))))
    == chosen.map(line => seats.filter(at => best.any(lines => lines[at] == line)))
}
