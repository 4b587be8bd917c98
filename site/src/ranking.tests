import ./fixtures { hall_of, held, plain, plain_rack }
import ./floor { Rack, RackId }

// Fills a rack apart from its lowest slots.
fn leave_free(edit hall: Hall, rack: RackId, free: Int) {
  hall.add(held(Server { ..plain("filler{rack}"), height: 42 - free }, rack, free + 1))
}

fn summary(offers: [Offer]) -> List<(Int, Int, Int)> {
  offers.map(it => (Int(it.machine.rack), Int(it.machine.slot), it.strands))
}

test "a position that leaves single slots ranks below one that doesn't" {
  var hall = hall_of([plain_rack])
  leave_free(edit hall, 0, 4)
  expect summary(ranked_offers(hall, plain("new"))) == [(0, 1, 0), (0, 3, 0), (0, 2, 2)]
}

test "using a slot that was stranded ranks first" {
  var hall = hall_of([plain_rack, plain_rack])
  leave_free(edit hall, 0, 2)
  leave_free(edit hall, 1, 1)
  offers = ranked_offers(hall, Server { ..plain("new"), height: 1 })
  expect summary(offers) == [(1, 1, -1), (0, 1, 1), (0, 2, 1)]
}

test "taking a rack's last power strands the slots beside the server" {
  var hall = hall_of([Rack { ..plain_rack, feed_b: 2500 }, plain_rack])
  leave_free(edit hall, 0, 8)
  leave_free(edit hall, 1, 10)
  offers = ranked_offers(hall, Server { ..plain("new"), draw: 2000 })
  expect summary(finalists(offers)) == [(1, 1, 0), (0, 1, 6)]
}

test "ties go to the tightest gap, and finalists are in different racks" {
  var hall = hall_of([plain_rack, plain_rack, plain_rack, plain_rack])
  for rack, free in [8, 4, 6, 2] { leave_free(edit hall, rack, free) }
  offers = ranked_offers(hall, plain("new"))
  expect summary(finalists(offers)) == [(3, 1, 0), (1, 1, 0), (2, 1, 0)]
  expect offers.filter(it => it.machine.rack == 2).map(it => it.machine.slot) == [1, 5, 3, 2, 4]
}

test "a rack with its own switch wins a tie" {
  var hall = hall_of([Rack { ..plain_rack, copper_ports: 0 }, plain_rack])
  for rack in 0..2 { leave_free(edit hall, rack, 2) }
  offers = ranked_offers(hall, Server { ..plain("new"), copper: 1, reach: 10 })
  expect summary(offers) == [(1, 1, 0), (0, 1, 0)]
}

expect finalists([]).is_empty()
