import ./fixtures { hall_with }

test "the next name carries on the series" {
  long = "a".repeat(20)
  hall = hall_with(["db-08", "db-09", "mail", "x99", long, "9".repeat(20)])
  expect free_name("db-07", hall) == "db-07"
  expect free_name("db-08", hall) == "db-10"
  expect free_name("mail", hall) == "mail-2"
  expect free_name("x99", hall) == "x100"
  expect free_name(long, hall) == "{"a".repeat(18)}-2"
  expect free_name("9".repeat(20), hall).size == 20
}
