import ./fixtures { hall_with, plain }

fn read_draw(typed: Str) -> Int? {
  var draft = Draft(plain("a"))
  draft.numbers[Int(Field.draw)] = typed
  draft.number(:draw)
}

test "a server reads back from its draft" (generated: Server) {
  server = Server { ..generated, name: "new" }
  expect Draft(server).server(hall_with([])) == server
}

test "a number has to be whole and in range" {
  expect read_draw(" 1,200 ") == 1200 and read_draw("0") == 0 and read_draw("30000") == 30_000
  expect read_draw(each("", "1,5", "1.5", "-1", "30001", "lots", "99999999999999999999")) is none
}

test "a name is checked without regard to case" {
  hall = hall_with(["db-01"])
  expect Draft(plain(" DB-02 ")).server(hall)?.name == "db-02"
  expect Draft(plain("DB-01")).name_problem(hall) == "There's already a machine called db-01."
  expect Draft(plain(each("", "  ", "db 2", "dé", "a".repeat(21)))).server(hall) is none
}
