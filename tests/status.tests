import completeness {
  at_least, at_most, between, equals, exactly, none_of, number, one_of, rows_of,
}
import ./sales { sales }
import ./shop { shop }

test "a zero can be told from a branch that hasn't reported" {
  var ledger = shop()
  ledger.record("a", "orders", [equals("region", "north"), at_most("month", 3)])
  query = rows_of("orders").filter([at_most("month", 6)]).group(["region", "month"], ["sales"])
  report = ledger.assess(query)
  north = equals("region", "north")

  expect report.status_of([north, exactly("month", 2), exactly("sales", 0)]) == :complete
  expect report.status_of([equals("region", "south"), exactly("month", 2)]) == :incomplete
  expect report.status_of([north]) == :incomplete
  expect report.status_of([north, at_least("month", 7)]) == :outside
  expect report.status_of([equals("product", "tea")]) fails :unknown_field("product")
}

test "values that no statement names can be asked about, and stay distinct" {
  var ledger = shop()
  ledger.record("a", "orders", [none_of("product", ["tea"])])
  report = ledger.assess(rows_of("orders"))
  jam = equals("product", "jam")

  expect report.status_of([jam, none_of("product", ["figs"])]) == :complete
  expect report.status_of([jam, none_of("product", ["jam"])]) == :outside
  expect report.status_of([one_of("product", ["jam", "tea"])]) == :incomplete
}

test "a report outlasts a withdrawal, and cuts short a range that's partly out of bounds" {
  var ledger = sales([number("day", 1, 365)])
  ledger.record("all", "sales", [])
  report = ledger.assess(rows_of("sales"))
  ledger.withdraw("all")

  expect report.status_of([between("day", 360, 370)]) == :complete
  expect report.status_of([between("day", 366, 370)]) fails :empty_range("day", _)
  expect ledger.assess(rows_of("sales")).status_of([between("day", 360, 370)]) == :incomplete
}
