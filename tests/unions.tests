import completeness { Query, at_most, between, equals, exactly, rows_of }
import ./report_texts { complete, needed }
import ./shop { shop }

fn orders_and_returns() -> Query {
  rows_of("orders").select(["month", "region"]).union(rows_of("returns"))
}

test "a union is complete where both sides are, or where only one can have rows" {
  var ledger = shop()
  ledger.record("a", "orders", [])
  ledger.record("b", "returns", [at_most("month", 4)])
  report = ledger.assess(orders_and_returns())
  expect complete(report) == [
    "region in (east, south)",
    "region = north and (month from 1 to 4 or month from 7 to 12)",
    "region = west and month from 1 to 4",
  ]

  expect needed(report) == ["returns: month from 5 to 6"]
}

test "a filter on a union asks each side only for values that it can have" {
  west = orders_and_returns().filter([equals("region", "west")])
  expect needed(shop().assess(west)) == ["returns: region = west"]
}

test "a table that's used twice isn't asked for the same rows twice" {
  early = rows_of("orders").filter([between("month", 1, 5)])
  late = rows_of("orders").filter([between("month", 4, 8)])
  expect needed(shop().assess(early.union(late))) == ["orders: month from 1 to 8"]
}

test "every link of a chain of unions counts" {
  var query = rows_of("returns").filter([exactly("month", 1)])
  for month in [2, 4, 5] {
    query = query.union(rows_of("returns").filter([exactly("month", month)]))
  }

  expect needed(shop().assess(query)) == ["returns: (month from 1 to 2 or month from 4 to 5)"]
}

test "a result has the new name of a field, and a delivery has the table's" {
  var ledger = shop()
  ledger.record("a", "orders", [exactly("month", 1)])
  report = ledger.assess(rows_of("orders").rename("month", "sold").filter([at_most("sold", 2)]))
  expect complete(report) == ["sold = 1"] and needed(report) == ["orders: month = 2"]
}

test "the names in a union or a renaming are checked" {
  (orders, returns) = (rows_of("orders"), rows_of("returns"))
  expect shop().assess(orders.union(returns)) fails :unknown_field("product")
  expect shop().assess(returns.union(orders)) fails :unknown_field("product")
  expect shop().assess(orders.rename("day", "month")) fails :unknown_field("day")
  expect shop().assess(orders.rename("region", "month")) fails :duplicate_field("month")

  counts = returns.group(["month"], totals: ["region"])
  expect shop().assess(returns.union(counts)) fails :wrong_kind("region")
}
