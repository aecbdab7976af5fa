// What README.md warns of. status.tests has the range that's cut short.
import completeness { Statement, equals, one_of, open_category, rows_of }
import json
import ./chain { branch, day, record_regions, region }
import ./report_texts { needed }
import ./sales { sales }

test "a bare list of facts decodes as statements, which say that rows have arrived" {
  var earlier = sales([branch(), region()]), ledger = sales([branch(), region()])
  record_regions(edit earlier, "sales", prefix: "")
  for each in json.decode<List<Statement>>(json.encode(earlier.facts())) {
    ledger.record(each.id, each.table, each.conditions)
  }

  expect ledger.assess(rows_of("sales")).is_complete()
}

test "correcting a fact can complete a result, if a statement names its field" {
  var ledger = sales([branch(), region()])
  record_regions(edit ledger, "sales", prefix: "")
  ledger.record("north", "sales", [equals("region", "north")])
  expect needed(ledger.assess(rows_of("sales"))) == ["sales: branch = c"]

  ledger.withdraw("s")
  ledger.record_fact("s", "sales", [equals("branch", "c")], "region", :category("north"))
  expect ledger.assess(rows_of("sales")).is_complete()
}

test "a filter with an empty list makes a result complete" {
  expect sales([branch()]).assess(rows_of("sales").filter([one_of("branch", [])])).is_complete()
}

test "a table is asked for even if only a dropped total reads it" {
  var ledger = sales([branch()])
  ledger.add_table("visits", [day()])
  ledger.record("all", "sales", [])
  query = rows_of("sales").join(rows_of("visits").group([], ["count"]), on: []).select(["branch"])
  expect needed(ledger.assess(query)) == ["visits: everything"]
}

test "a zero-width space isn't quoted" {
  query = rows_of("sales").filter([equals("branch", "a\u{200B}")])
  expect needed(sales([open_category("branch")]).assess(query)) == ["sales: branch = a\u{200B}"]
}
