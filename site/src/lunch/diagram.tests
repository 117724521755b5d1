import ./helpers { lunch_of }

test "each thread joins a request's row to its item's row" {
  lunch = lunch_of(
    "Ann: pho\nBo: hello all\nBo: wrap\nAnn: tea and soup",
    "WRAP 5.00\nDEAL -1.00\nCOMBO 9.00\n  TEA\n  PHO\nFLAN 3.00",
  )
  diagram = lay_out(lunch)
  expect diagram.requests.map(at => lunch.chat.requests[at].dish) == ["pho", "tea", "soup", "wrap"]
  expect diagram.rows == [:entry(0), :deal(1), :deal(0), :entry(1), :entry(2), :entry(3)]
  expect diagram.threads.map(thread => (thread.from_row, thread.to_row)) == [(3, 0), (1, 3), (0, 4)]
}
