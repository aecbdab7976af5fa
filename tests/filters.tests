import completeness { at_most, equals, exactly, one_of, rows_of }
import ./report_texts { complete, incomplete, needed }
import ./shop { shop }

test "a filtered result needs only the rows that pass" {
  var ledger = shop()
  ledger.record("a", "orders", [equals("region", "north"), at_most("month", 3)])
  first_quarter = rows_of("orders").filter([at_most("month", 3)])

  report = ledger.assess(first_quarter)
  expect complete(report) == ["region = north and month from 1 to 3"]
  expect incomplete(report) == ["region != north and month from 1 to 3"]
  expect needed(report) == ["orders: region != north and month from 1 to 3"]
  expect ledger.assess(first_quarter.filter([equals("region", "north")])).is_complete()
}

test "alternatives that overlap give deliveries that don't" {
  query = rows_of("orders").filter_any([[equals("region", "north")], [exactly("month", 1)]])
  expect needed(shop().assess(query))
    == ["orders: region = north", "orders: region != north and month = 1"]
}

test "a filter that nothing can pass needs nothing, and has no parts" {
  for query in [
    rows_of("orders").filter([exactly("month", 1)]).filter([exactly("month", 2)]),
    rows_of("orders").filter([one_of("product", [])]),
    rows_of("orders").filter_any([]),
  ] {
    report = shop().assess(query)
    expect report.is_complete() and report.complete.is_empty() and report.incomplete.is_empty()
  }
}

test "a mistyped filter isn't taken for an empty, complete result" {
  query = rows_of("orders").filter([equals("region", "nroth")])
  expect shop().assess(query) fails :unknown_value("region", "nroth")
}

test "every one of a long list of alternatives is needed" {
  query = rows_of("orders").filter_any(List.filled_by(9, at => [exactly("month", at + 1)]))
  expect needed(shop().assess(query)) == ["orders: month from 1 to 9"]
}
