import test_tabs { open_tab }
import ./fixtures { hall_with }
import ./steps { ask_for, planned }

with test_tabs

test "the next name carries on the series" {
  long = "a".repeat(20)
  hall = hall_with(["db-08", "db-09", "mail", "x99", long, "9".repeat(20)])
  expect free_name("db-07", hall) == "db-07"
  expect free_name("db-08", hall) == "db-10"
  expect free_name("mail", hall) == "mail-2"
  expect free_name("x99", hall) == "x100"
  expect free_name(long, hall) == "{"a".repeat(18)}-2"
  expect free_name("9".repeat(20), hall).size == 20
}

test "the next name counts up the last digits, whatever they stand for" {
  tab = open_tab("/")
  ask_for(tab, "Web", 3)
  tab.type("Name", "web-01.lon1")
  expect planned(tab) == ["web-01.lon1 at A2 U31", "web-01.lon2 at A7 U5", "web-01.lon3 at A7 U11"]
  tab.click("Hold order")
  expect tab.value("Name") == "web-01.lon4"
}
