import completeness {
  Ledger, at_least, at_most, between, equals, exactly, none_of, number, one_of, open_category,
  rows_of,
}
import ./report_texts { complete, incomplete, needed }
import ./shop { shop }

test "with no statements, nothing is complete" {
  report = shop().assess(rows_of("orders"))
  expect not report.is_complete() and report.complete.is_empty()
  expect incomplete(report) == ["everything"]
  expect needed(report) == ["orders: everything"]
  expect shop().assess(rows_of("order")) fails :unknown_table("order")
}

test "all northern orders through March are present" {
  var ledger = shop()
  ledger.record("a", "orders", [equals("region", "north"), at_most("month", 3)])
  report = ledger.assess(rows_of("orders"))
  expect complete(report) == ["region = north and month from 1 to 3"]
  expect needed(report)
    == ["orders: region = north and month from 4 to 12", "orders: region != north"]
}

test "statements add up to the whole of a category, but not of an open one" {
  var ledger = shop()
  ledger.record("a", "orders", [one_of("region", ["north", "east"])])
  ledger.record("b", "orders", [equals("region", "south"), one_of("product", ["tea", "jam"])])
  expect needed(ledger.assess(rows_of("orders")))
    == ["orders: region = south and product not in (jam, tea)"]

  ledger.record("c", "orders", [none_of("product", ["tea"])])
  expect ledger.assess(rows_of("orders")).is_complete()
}

test "a number with no bounds is missing on both sides" {
  var ledger = Ledger.new()
  ledger.add_table("events", [number("day")])
  ledger.record("a", "events", [between("day", -5, 9)])
  ledger.record("b", "events", [exactly("day", 11)])
  expect needed(ledger.assess(rows_of("events")))
    == ["events: (day <= -6 or day = 10 or day >= 12)"]
}

test "conditions on the same field must all hold" {
  var ledger = shop()
  ledger.record("a", "orders", [at_least("month", 3), at_most("month", 5)])
  ledger.record("b", "orders", [equals("product", "tea"), equals("product", "jam")])
  ledger.record("c", "orders", [one_of("region", [])])
  expect complete(ledger.assess(rows_of("orders"))) == ["month from 3 to 5"]
}

test "a withdrawal takes only what no other statement supports" {
  var ledger = shop()
  ledger.record("spring", "orders", [between("month", 3, 5)])
  ledger.record("first quarter", "orders", [between("month", 1, 3)])
  expect complete(ledger.assess(rows_of("orders"))) == ["month from 1 to 5"]

  ledger.withdraw("spring")
  expect complete(ledger.assess(rows_of("orders"))) == ["month from 1 to 3"]
}

test "a table with no declared fields arrives all at once" {
  var ledger = shop()
  ledger.add_table("rates", [])
  ledger.record("a", "orders", [])
  expect needed(ledger.assess(rows_of("rates"))) == ["rates: everything"]

  ledger.record("b", "rates", [])
  expect complete(ledger.assess(rows_of("rates"))) == ["everything"]
}

test "every one of a long list of conditions counts" {
  var ledger = shop()
  ledger.record("a", "orders", List.filled_by(9, at => at_least("month", at + 2)))
  expect complete(ledger.assess(rows_of("orders"))) == ["month from 10 to 12"]
}

test "names and values that differ in case or spaces are different" {
  var ledger = Ledger.new()
  ledger.add_table("t", [number("day", 1, 9), number("Day", 1, 9), number("day ", 1, 9)])
  ledger.add_table("T", [open_category("branch")])
  ledger.record("a", "t", [exactly("Day", 1)])
  ledger.record("A", "T", [equals("branch", "north")])
  expect complete(ledger.assess(rows_of("t"))) == ["Day = 1"]

  report = ledger.assess(rows_of("T"))
  expect report.status_of([equals("branch", "north")]) == :complete
  expect report.status_of([equals("branch", each("North", "north "))]) == :incomplete
  expect report.status_of([equals("Branch", "north")]) fails :unknown_field("Branch")
}
