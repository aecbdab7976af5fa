// Deliveries leave out the fields that facts set.
import completeness {
  Delivery, Ledger, Query, at_least, at_most, between, equals, exactly, number, one_of,
  open_category, rows_of,
}
import json
import ./chain { branch, day, month, record_months, record_regions, region }
import ./report_texts { incomplete, needed }
import ./sales { sales }

fn with_facts() -> Ledger {
  var ledger = sales([branch(), region(), month(), day()])
  record_regions(edit ledger, "sales", prefix: "")
  record_months(edit ledger, "sales", prefix: "")
  ledger
}

fn with_lost_file() -> Ledger {
  var ledger = with_facts()
  ledger.record("a and b", "sales", [one_of("branch", ["a", "b"])])
  ledger.record("early", "sales", [between("day", 1, 44)])
  ledger.record("late", "sales", [between("day", 46, 90)])
  ledger
}

fn monthly() -> Query {
  rows_of("sales").group(["region", "month"], totals: ["total"])
}

test "a lost file is asked for by its branch and day" {
  report = with_lost_file().assess(monthly())
  expect needed(report) == ["sales: branch = c and day = 45"]
  expect report.needed
    == [Delivery { table: "sales", conditions: [equals("branch", "c"), exactly("day", 45)] }]
  expect json.encode(report.needed[0])
    == `{"table":"sales","conditions":[{"field":"branch","allowed":{"one_of":["c"]}},`
      + `{"field":"day","allowed":{"within":[{"low":45,"high":45}]}}]}`
  expect incomplete(report) == ["region = south and month = 2"]
}

test "a file isn't asked for again when its branch's region is corrected" {
  var ledger = with_lost_file()
  delivery = ledger.assess(monthly()).needed[0]
  ledger.record("found", delivery.table, delivery.conditions)
  expect ledger.assess(monthly()).is_complete()

  ledger.withdraw("s")
  ledger.record_fact("s", "sales", [equals("branch", "c")], "region", :category("north"))
  report = ledger.assess(monthly())
  expect report.is_complete() and report.needed.is_empty()
}

test "a table of which nothing has arrived takes one delivery" {
  expect needed(with_facts().assess(monthly())) == ["sales: everything"]

  report =
    with_facts().assess(rows_of("sales").filter([equals("region", "north"), exactly("month", 2)]))
  expect needed(report) == ["sales: branch != c and day from 32 to 59"]
  expect incomplete(report)
    == ["branch != c and region = north and month = 2 and day from 32 to 59"]
}

test "statements may name the fields that deliveries leave out" {
  var ledger = with_facts()
  ledger.record("north", "sales", [equals("region", "north"), at_most("month", 2)])
  ledger.record("c", "sales", [equals("branch", "c"), at_most("day", 50)])
  expect needed(ledger.assess(monthly()))
    == ["sales: branch = c and day from 51 to 90", "sales: branch != c and day from 60 to 90"]
}

test "a field comes back once its facts are withdrawn" {
  var ledger = with_facts()
  ledger.withdraw("n")
  ledger.withdraw("s")
  ledger.record("north", "sales", [equals("region", "north")])
  ledger.record("two months", "sales", [between("month", 1, 2)])
  expect needed(ledger.assess(monthly())) == ["sales: region = south and day from 60 to 90"]
}

test "a table with no facts keeps all its fields" {
  var ledger = with_facts()
  ledger.add_table("refunds", [branch(), region(), month(), day()])
  for table in ["sales", "refunds"] { ledger.record(table, table, [equals("region", "north")]) }
  expect needed(ledger.assess(rows_of("sales").union(rows_of("refunds"))))
    == ["refunds: region = south", "sales: branch = c"]
}

test "a branch that moves is asked for by its days" {
  var ledger = with_facts()
  b = equals("branch", "b")
  ledger.withdraw("n")
  ledger.record_fact("a", "sales", [equals("branch", "a")], "region", :category("north"))
  ledger.record_fact("b before", "sales", [b, at_most("day", 45)], "region", :category("north"))
  ledger.record_fact("b after", "sales", [b, at_least("day", 46)], "region", :category("south"))
  expect needed(ledger.assess(rows_of("sales").filter([equals("region", "south")])))
    == ["sales: branch = b and day from 46 to 90", "sales: branch = c"]
}

test "a branch with no region is asked for without one, if all its rows are needed" {
  var ledger = with_lost_file()
  ledger.withdraw("s")
  expect needed(ledger.assess(monthly())) == ["sales: branch = c and day = 45"]
}

test "it keeps its region where that saves asking for rows that have arrived" {
  var ledger = with_facts()
  ledger.withdraw("s")
  ledger.record("north", "sales", [equals("region", "north"), at_most("month", 2)])
  expect needed(ledger.assess(monthly()))
    == ["sales: branch = c and region = south and day from 1 to 59", "sales: day from 60 to 90"]
}

test "or for rows that can't affect the result" {
  var ledger = with_facts()
  ledger.withdraw("s")
  expect needed(ledger.assess(monthly().filter([equals("region", "north")])))
    == ["sales: branch = c and region = north", "sales: branch != c"]
}

test "fields that can have any value are left out too, even if none remain" {
  var ledger = Ledger.new()
  ledger.add_table("notes", [open_category("kind"), number("year")])
  ledger.record_fact("kind", "notes", [], "kind", :category("memo"))
  expect needed(ledger.assess(rows_of("notes").filter([at_most("year", 0)])))
    == ["notes: year <= 0"]

  ledger.record_fact("year", "notes", [equals("kind", "memo")], "year", :number(0))
  expect needed(ledger.assess(rows_of("notes"))) == ["notes: everything"]

  ledger.record("memos", "notes", [equals("kind", "memo")])
  expect ledger.assess(rows_of("notes")).is_complete()
}
