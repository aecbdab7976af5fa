import completeness {
  Ledger, Query, at_most, between, category, equals, exactly, none_of, number, rows_of,
}
import ./report_texts { complete, needed }
import ./shop { shop }

fn sales() -> Query { rows_of("orders").join(rows_of("catalog"), on: ["product"]) }

test "a joined row is complete where both of its halves are" {
  var ledger = shop()
  ledger.record("a", "orders", [at_most("month", 3)])
  expect ledger.assess(sales()).complete.is_empty()

  ledger.record("b", "catalog", [equals("kind", "drink")])
  report = ledger.assess(sales())
  expect complete(report) == ["kind = drink and month from 1 to 3"]
  expect needed(report) == ["catalog: kind = food", "orders: month from 4 to 12"]
}

test "a filter on one side's key reaches the other side" {
  tea = rows_of("catalog").filter([equals("product", "tea")])
  expect needed(shop().assess(rows_of("orders").join(tea, on: ["product"])))
    == ["catalog: product = tea", "orders: product = tea"]
}

test "a total by a joined field needs every row that could pair with it" {
  var ledger = shop()
  ledger.record("a", "catalog", [])
  ledger.record("b", "orders", [none_of("product", ["jam"])])

  // The ledger doesn't know what kind jam is, so it could add to either total.
  report = ledger.assess(sales().group(["kind"], totals: ["sales"]))
  expect report.complete.is_empty() and needed(report) == ["orders: product = jam"]
}

test "rows that can have no partner aren't needed" {
  query = rows_of("orders").join(rows_of("returns"), on: ["region", "month"])
  expect needed(shop().assess(query))
    == ["orders: region = north and month from 1 to 6", "returns: region = north"]
}

test "a value that only one side lists is outside the result, and not a mistake" {
  report = shop().assess(rows_of("orders").join(rows_of("returns"), on: ["region", "month"]))
  expect report.status_of([equals("region", "south")]) == :outside
  expect report.status_of([exactly("month", 7)]) == :outside
  expect report.status_of([equals("region", "nroth")]) fails :unknown_value("region", "nroth")
}

test "a table joined to itself needs both of the months that it compares" {
  earlier = rows_of("returns").rename("month", "earlier").filter([exactly("earlier", 1)])
  query = rows_of("returns").filter([between("month", 4, 5)]).join(earlier, on: ["region"])
  expect needed(shop().assess(query)) == ["returns: (month = 1 or month from 4 to 5)"]
}

test "a join's names are checked" {
  (orders, returns) = (rows_of("orders"), rows_of("returns"))
  expect shop().assess(orders.join(returns, on: ["region"])) fails :duplicate_field("month")
  expect shop().assess(orders.join(returns, on: ["product"])) fails :unknown_field("product")
  expect shop().assess(returns.join(orders, on: ["product"])) fails :unknown_field("product")

  counts = returns.group([], totals: ["region"])
  expect shop().assess(orders.join(counts, on: ["region"])) fails :wrong_kind("region")
}

test "every key of a join is checked, and accepts the values of both sides" {
  keys: List<Text> = ["a", "b", "c", "d", "e"]
  key = keys[each(0..5)]
  var ledger = Ledger.new()
  ledger.add_table("left", keys.map(name => category(name, ["both", "left"])))
  ledger.add_table("right", keys.map(name => category(name, ["both", "right"])))
  (left, right) = (rows_of("left"), rows_of("right"))
  report = ledger.assess(left.join(right, on: keys))
  expect report.status_of([equals(key, each("left", "right"))]) == :outside

  others = keys.filter(name => name != key)
  expect ledger.assess(left.join(right.select(others), on: keys)) fails :unknown_field(key)
  expect ledger.assess(left.join(right.group(others, [key]), on: keys)) fails :wrong_kind(key)
}
