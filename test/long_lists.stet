// A long listed category should cost about as little as an open one, and give the same report.
import completeness {
  Field, Ledger, Query, Report, equals, none_of, number, open_category, rows_of,
}
import random
import ./timing { assessed, files, numbered, record_files, texts }

fn sales(fields: [Field], days: Int, lost: F64) -> Ledger {
  var ledger = Ledger.new()
  ledger.add_table("sales", fields + [number("day", 1, days)])
  record_files(edit ledger, files(branches: 3000, days, lost))
  ledger
}

fn check_same(a: Report, b: Report) {
  if texts(a.complete) != texts(b.complete)
      or texts(a.incomplete) != texts(b.incomplete)
      or texts(a.needed) != texts(b.needed) {
    panic("expected the same report as with open categories")
  }
}

fn a_million_statements() {
  (branch, rows) = (numbered("branch", 3000), rows_of("sales"))
  check_same(
    assessed("listed products", sales([branch, numbered("product", 100_000)], 365, 0.01), rows),
    assessed("open products", sales([branch, open_category("product")], 365, 0.01), rows),
  )
}

// The names of branches, products and customers overlap, as ids that are numbers do.
fn any_order_and_query(seed: Int) {
  var rng = random.new(seed)
  var fields: List<(Field, Field)> = [
    (numbered("branch", 3000), numbered("branch", 3000)),
    (numbered("product", 100_000, step: 2), open_category("product")),
    (numbered("customer", 100_000, step: 3), open_category("customer")),
  ]

  rng.shuffle(edit fields)
  listed = sales(fields.map(both => both.0), days: 60, lost: 0.1)
  open = sales(fields.map(both => both.1), days: 60, lost: 0.1)

  rows = rows_of("sales")
  queries: List<(Text, Query)> = [
    ("rows", rows),
    ("groups", rows.group(["branch"], totals: ["total"])),
    ("all but one product", rows.filter([none_of("product", ["4"])])),
    ("a union", rows.union(rows.filter([equals("customer", "3")]))),
    ("a join", rows.join(rows.select(["product"]), on: ["product"])),
  ]

  for (title, query) in queries {
    check_same(assessed("{title}, in order {seed}", listed, query), open.assess(query))
  }
}

fn main() {
  for seed in 0..3 { any_order_and_query(seed) }
  a_million_statements()
}
