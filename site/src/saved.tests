import ./fixtures { hall_of, held, plain, plain_rack }

test "a saved hold that breaks a rule is left out, and doesn't come back later" {
  base = hall_of([plain_rack])
  (first, clashing, last) = (held(plain("a"), 0, 1), held(plain("b"), 0, 2), held(plain("c"), 0, 9))
  var saved = Saved { holds: [first, clashing, last] }
  expect saved.placed_in(base).holds() == [first, last]
  expect saved.release(base, ["a", "unknown"]) == [first]
  expect saved.placed_in(base).holds() == [last]
  expect saved.left_out(base) == [clashing]
}

test "a position can't be held twice" {
  base = hall_of([plain_rack])
  var saved = Saved {}
  saved.hold(base, held(plain("a"), 0, 1))
  expect saved.hold(base, held(plain("b"), 0, 1)) fails _
  expect saved.holds.size == 1
}

test "a saved machine is a hold, whatever kind its text says it is" {
  base = hall_of([plain_rack])
  hold = held(plain("a"), 0, 1)
  var saved = Saved { holds: [Machine { ..hold, kind: each(:installed, :switch) }] }
  expect saved.placed_in(base).holds() == [hold]
  expect saved.release(base, ["a"]) == [hold]
}

test "discarding erases just the left-out holds that were seen" {
  base = hall_of([plain_rack])
  (kept, seen, unseen) = (held(plain("a"), 0, 1), held(plain("b"), 0, 2), held(plain("c"), 0, 2))
  var saved = Saved { holds: [kept, seen, unseen] }
  saved.discard(base, [kept, seen])
  expect saved.placed_in(base).holds() == [kept] and saved.left_out(base) == [unseen]
}
