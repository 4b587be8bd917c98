import ./fixtures { hall_of, held, plain, plain_rack }

test "a saved hold that breaks a rule is left out, and doesn't come back later" {
  base = hall_of([plain_rack])
  (first, clashing, last) = (held(plain("a"), 0, 1), held(plain("b"), 0, 2), held(plain("c"), 0, 9))
  var saved = Saved { holds: [first, clashing, last] }
  expect saved.placed_in(base).holds() == [first, last]
  expect saved.release_shown(base, [first, held(plain("unknown"), 0, 20)]) == [first]
  expect saved.placed_in(base).holds() == [last]
  expect saved.left_out(base) == [clashing]
}

test "a position can't be held twice" {
  base = hall_of([plain_rack])
  var saved = Saved {}
  saved.hold(base, [held(plain("a"), 0, 1)])
  expect saved.hold(base, [held(plain("b"), 0, 1)]) fails _
  expect saved.holds.size == 1
}

test "a saved machine is a hold, whatever kind its text says it is" {
  base = hall_of([plain_rack])
  hold = held(plain("a"), 0, 1)
  var saved = Saved { holds: [Machine { ..hold, kind: each(:installed, :switch) }] }
  expect saved.placed_in(base).holds() == [hold]
  expect saved.release_shown(base, [hold]) == [hold]
}

test "discarding erases just the left-out holds that were seen" {
  base = hall_of([plain_rack])
  (kept, seen, unseen) = (held(plain("a"), 0, 1), held(plain("b"), 0, 2), held(plain("c"), 0, 2))
  var saved = Saved { holds: [kept, seen, unseen] }
  saved.discard(base, [kept, seen])
  expect saved.placed_in(base).holds() == [kept] and saved.left_out(base) == [unseen]
}

test "an order that's refused holds nothing, and uses up no number" {
  base = hall_of([plain_rack])
  (first, second, clashing) =
    (held(plain("a"), 0, 1), held(plain("b"), 0, 5), held(plain("c"), 0, 6))
  var saved = Saved {}
  expect saved.hold_order(base, [first, second, clashing]) fails _
  expect saved == Saved {}
  expect saved.hold_order(base, [first, second]) == 1
  expect saved.holds == [Machine { ..first, order: 1 }, Machine { ..second, order: 1 }]
}

test "an order's number isn't given out again once it's released" {
  base = hall_of([plain_rack])
  var saved = Saved {}
  for number in 1..=3 {
    expect saved.hold_order(base, [held(plain("a"), 0, 1)]) == number
    expect saved.release_order(base, number).size == 1
  }
}

test "a new order doesn't join a saved hold whose number was edited" {
  var saved = Saved { holds: [Machine { ..held(plain("a"), 0, 1), order: 4 }], last_order: 3 }
  expect saved.hold_order(hall_of([plain_rack]), [held(plain("b"), 0, 5)]) == 5
}

test "holds that were saved before there were orders open as single holds" {
  server = `{"name":"a","height":2,"depth":700,"weight":20,"draw":400,"copper":0,"fiber":0,"reach":3,"apart_from":[]}`
  text = `{"holds":[{"server":`
    + server
    + `,"rack":0,"slot":1,"cables":[],"kind":"held"}],"set_aside":[]}`
  expect json.decode<Saved>(text) == Saved { holds: [held(plain("a"), 0, 1)] }
}

test "a hold that was saved before there were serials is told from one that takes its place" {
  (base, shown) = (hall_of([plain_rack]), held(plain("a"), 0, 1))
  var saved = Saved { holds: [shown] }
  saved.rename(base, shown, "b")
  expect saved.release_shown(base, [shown]) == [held(plain("b"), 0, 1)]

  again = saved.stamp([held(plain(each("a", "b")), 0, 1)])
  saved.hold(base, again)
  expect saved.release_shown(base, [shown]).is_empty() and saved.holds == again
}
