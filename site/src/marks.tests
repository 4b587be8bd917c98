import ./fixtures { hall_with }

test "a whole name is suggested first, and the names that contain it still follow" {
  hall = hall_with(["old-db-1", "db-10", "mail", "db-1"])
  marks = Marks { names: [] }
  expect marks.suggestions(" DB-1 ", hall) == ["db-1", "old-db-1", "db-10"]
  expect marks.suggestions("db", hall) == ["old-db-1", "db-10", "db-1"]
}
