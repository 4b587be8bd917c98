import ./fixtures { held, plain }

test "an order's holds are gathered, wherever they are, and single holds stay apart" {
  orders: List<OrderNumber?> = [none, 2, 1, none, 2, 1, 2]
  holds = List.filled_by(7, at => Machine { ..held(plain("m{at}"), 0, 1), order: orders[at] })
  expect groups(holds).map(group => group.holds.map(it => it.server.name).join(" "))
    == ["m0", "m1 m4 m6", "m2 m5", "m3"]
  expect groups([]).is_empty()
}
