// What facts do to reports.
import completeness {
  Fact, Ledger, Query, Statement, at_least, at_most, equals, exactly, none_of, number,
  open_category, rows_of, between,
}
import json
import ./chain { branch, chain, chain_tables, day, month, record_months, record_regions, region }
import ./report_texts { complete, incomplete, needed, printed }
import ./sales { sales }

const lost_file = "orders: branch = c and day = 45"

fn with_regions() -> Query { rows_of("orders").join(rows_of("branches"), on: ["branch"]) }

fn by_region() -> Query { with_regions().group(["region"], totals: ["sales"]) }

test "a lost file holds up only its own region and month" {
  report = chain().assess(by_region())
  expect complete(report) == ["region = north"] and incomplete(report) == ["region = south"]
  expect needed(report) == [lost_file]

  north = chain().assess(by_region().filter([equals("region", "north")]))
  expect north.is_complete() and north.needed.is_empty()

  monthly =
    with_regions().join(rows_of("calendar"), on: ["day"]).group(["region", "month"], ["sales"])
  expect incomplete(chain().assess(monthly)) == ["region = south and month = 2"]
}

test "a row that breaks a fact is outside the result" {
  report = chain().assess(with_regions())
  south = equals("region", "south")
  expect report.status_of([equals("branch", "a"), south]) == :outside
  expect report.status_of([equals("branch", "c"), south]) == :incomplete
}

test "withdrawing a fact withdraws what followed from it" {
  var ledger = chain()
  ledger.withdraw("s")
  without_s = ledger.assess(by_region())
  expect incomplete(without_s) == ["everything"] and needed(without_s) == [lost_file]

  ledger.record_fact("s", "branches", [equals("branch", "c")], "region", :category("south"))
  ledger.withdraw("n")
  without_n = ledger.assess(by_region())
  expect complete(without_n) == ["region = north"] and incomplete(without_n) == ["region = south"]
}

test "a lookup table still needs its statements" {
  var ledger = chain()
  ledger.withdraw("branches")
  report = ledger.assess(by_region())
  expect report.complete.is_empty()
  expect needed(report) == ["branches: everything", lost_file]

  for at, each in report.needed { ledger.record("{at}", each.table, each.conditions) }
  expect ledger.assess(by_region()).is_complete()
}

test "a fact is about its own table only" {
  var ledger = chain()
  ledger.add_table("sales", [branch(), region(), day()])
  ledger.record("north", "sales", [equals("region", "north")])
  ledger.record("c", "sales", [equals("branch", "c"), at_most("day", 59)])
  by_branch = rows_of("sales").group(["branch"], totals: ["total"])
  expect ledger.assess(by_branch).complete.is_empty()

  record_regions(edit ledger, "sales", prefix: "sales ")
  report = ledger.assess(by_branch)
  expect complete(report) == ["branch != c"] and incomplete(report) == ["branch = c"]
  expect needed(report) == ["sales: branch = c and day from 60 to 90"]
}

test "a branch can move" {
  var ledger = chain()
  ledger.add_table("sales", [branch(), region(), day()])
  b = equals("branch", "b")
  ledger.record_fact("a", "sales", [equals("branch", "a")], "region", :category("north"))
  ledger.record_fact("c", "sales", [equals("branch", "c")], "region", :category("south"))
  ledger.record_fact("b before", "sales", [b, at_most("day", 45)], "region", :category("north"))
  ledger.record_fact("b after", "sales", [b, at_least("day", 46)], "region", :category("south"))
  ledger.record("1", "sales", [none_of("branch", ["b"])])
  ledger.record("2", "sales", [at_most("day", 45)])
  ledger.record("3", "sales", [at_least("day", 47)])

  report = ledger.assess(rows_of("sales").group(["region"], totals: ["total"]))
  expect complete(report) == ["region = north"] and incomplete(report) == ["region = south"]
  expect needed(report) == ["sales: branch = b and day = 46"]
  expect ledger.record_fact(
    "x",
    "sales",
    [b, at_least("day", 45)],
    "region",
    :category("south"),
  ) fails :contradicts_fact("b before")
}

test "a fact that's refused, or that adds nothing, changes no report" {
  var ledger = chain()
  ledger.record_fact("x", "branches", [equals("branch", "a")], "region", :category("north"))
  expect ledger.record_fact("y", "branches", [], "region", :category("south")) fails _
  expect ledger.record_fact(
    "y",
    "branches",
    [equals("region", "north")],
    "branch",
    :category("a"),
  ) fails _
  expect ledger.record_fact("y", "calendar", [exactly("month", 2)], "month", :number(2)) fails _
  expect ledger.record_fact("y", "calendar", [exactly("day", 1)], "month", :number(4)) fails _
  expect ledger.record_fact("late", "orders", [], "branch", :category("a")) fails _
  expect ledger.record("n", "orders", []) fails _

  query = with_regions().join(rows_of("calendar"), on: ["day"])
  expect printed(ledger.assess(query)) == printed(chain().assess(query))
}

test "facts work together, and can be saved and recorded again in reverse" {
  periods = [number("half", 1, 2), month(), day()]
  var ledger = chain()
  ledger.add_table("periods", periods)
  ledger.record("periods", "periods", [])
  record_months(edit ledger, "periods", prefix: "periods ")
  ledger.record_fact("h1", "periods", [between("month", 1, 2)], "half", :number(1))
  ledger.record_fact("h2", "periods", [exactly("month", 3)], "half", :number(2))

  by_half = rows_of("orders").join(rows_of("periods"), on: ["day"]).group(["half"], ["sales"])
  report = ledger.assess(by_half)
  expect incomplete(report) == ["half = 1"] and complete(report) == ["half = 2"]
  expect ledger.record_fact(
    "x",
    "periods",
    [exactly("half", 2)],
    "day",
    :number(90),
  ) fails :circular_field("day")

  var restored = chain_tables()
  restored.add_table("periods", periods)
  for each in json.decode<List<Statement>>(json.encode(ledger.statements())).reversed() {
    restored.record(each.id, each.table, each.conditions)
  }

  for each in json.decode<List<Fact>>(json.encode(ledger.facts())).reversed() {
    restored.record_fact(each.id, each.table, each.conditions, each.field, each.value)
  }

  expect printed(restored.assess(by_half)) == printed(report)
}

test "facts about an open category say nothing of the values that they don't name" {
  var ledger = sales([open_category("product"), open_category("kind")])
  ledger.record_fact("tea", "sales", [equals("product", "tea")], "kind", :category("drink"))
  ledger.record("drinks", "sales", [equals("kind", "drink")])
  report = ledger.assess(rows_of("sales").group(["product"]))
  expect complete(report) == ["product = tea"]
  expect needed(report) == ["sales: product != tea and kind != drink"]
}
