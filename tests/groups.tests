import completeness { at_least, at_most, equals, exactly, none_of, rows_of }
import ./report_texts { complete, incomplete, needed }
import ./shop { shop }

test "a group is complete once all of its rows are covered" {
  var ledger = shop()
  ledger.record("a", "orders", [equals("region", "north"), at_most("month", 3)])
  ledger.record("b", "orders", [none_of("region", ["north"]), at_most("month", 2)])
  first_quarter = rows_of("orders").filter([at_most("month", 3)])

  by_region = ledger.assess(first_quarter.group(["region"], totals: ["sales"]))
  expect complete(by_region) == ["region = north"]
  expect needed(by_region) == ["orders: region != north and month = 3"]

  by_month = ledger.assess(first_quarter.group(["month"], totals: ["sales"]))
  expect complete(by_month) == ["month from 1 to 2"] and incomplete(by_month) == ["month = 3"]

  overall = ledger.assess(first_quarter.group([], totals: ["sales"]))
  expect overall.complete.is_empty() and incomplete(overall) == ["everything"]
}

test "a filter on a key needs only those groups" {
  query = rows_of("orders").group(["month"], totals: ["sales"]).filter([exactly("month", 4)])
  expect needed(shop().assess(query)) == ["orders: month = 4"]
}

test "a filter on a total needs every group, whatever the total is named" {
  var ledger = shop()
  ledger.record("a", "orders", [at_least("month", 6)])
  query = rows_of("orders").group(["region"], totals: ["month"]).filter([at_least("month", 6)])
  report = ledger.assess(query)
  expect report.complete.is_empty() and needed(report) == ["orders: month from 1 to 5"]
}

test "a total of no possible rows is still a row" {
  query = rows_of("orders").filter_any([]).group([], totals: ["count"])
  expect complete(shop().assess(query)) == ["everything"]
}

test "a selected row depends on the fields that were dropped" {
  var ledger = shop()
  ledger.record("a", "orders", [equals("product", "tea")])
  ledger.record("b", "orders", [at_most("month", 11)])
  expect complete(ledger.assess(rows_of("orders").select(["product"]))) == ["product = tea"]
}

test "selecting no fields of no possible rows gives no row" {
  nothing = rows_of("orders").filter_any([]).select([])
  expect shop().assess(nothing).status_of([]) == :outside
  expect shop().assess(rows_of("returns").join(nothing, on: [])).needed.is_empty()
}

test "the order of the keys doesn't change a report" {
  var ledger = shop()
  ledger.record("a", "orders", [equals("region", "north"), equals("product", "tea")])
  report = ledger.assess(rows_of("orders").group(["month", "product", "region"]))
  expect incomplete(report) == ["region = north and product != tea", "region != north"]
}

test "a grouping's names are checked" {
  orders = rows_of("orders")
  expect shop().assess(orders.group(["day"])) fails :unknown_field("day")
  expect shop().assess(orders.group(["month"], totals: ["month"])) fails :duplicate_field("month")
  expect shop().assess(orders.group(["month"]).select(["region"])) fails :unknown_field("region")
}
