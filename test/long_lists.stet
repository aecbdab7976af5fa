// A long listed category should cost about as little as an open one, and give the same report.
import completeness { Field, Ledger, Report, number, open_category, rows_of }
import ./timing { assessed, numbered, record_files, texts }

fn sales(fields: [Field], days: Int, lost: F64) -> Ledger {
  var ledger = Ledger.new()
  ledger.add_table("sales", fields + [number("day", 1, days)])
  record_files(edit ledger, branches: 3000, days, lost)
  ledger
}

fn check_same(a: Report, b: Report) {
  if texts(a.complete) != texts(b.complete)
      or texts(a.incomplete) != texts(b.incomplete)
      or texts(a.needed) != texts(b.needed) {
    panic("expected the same report as with open categories")
  }
}

fn a_million_statements() {
  (branch, rows) = (numbered("branch", 3000), rows_of("sales"))
  check_same(
    assessed("listed products", sales([branch, numbered("product", 100_000)], 365, 0.01), rows),
    assessed("open products", sales([branch, open_category("product")], 365, 0.01), rows),
  )
}

fn main() { a_million_statements() }
