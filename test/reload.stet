// Saves a million statements, and loads them after their table has gained many products.
import completeness { Ledger, equals, number, rows_of }
import ./timing { assessed, files, numbered, record_files, timed }

fn sales(products: Int) -> Ledger {
  var ledger = Ledger.new()
  fields = [numbered("branch", 3000), numbered("product", products), number("day", 1, 365)]
  ledger.add_table("sales", fields)
  ledger
}

fn main() {
  var ledger = sales(products: 10_000)
  record_files(edit ledger, files(branches: 3000, days: 365))
  first = timed("saving", () => ledger.save())

  ledger = sales(products: 20_000)
  timed("loading", () => ledger.load(first))
  report = assessed("assessing", ledger, rows_of("sales"))
  if report.needed.size != 1 or report.status_of([equals("product", "10000")]) != :incomplete {
    panic("expected one delivery, for the new products")
  }

  if ledger.save().size > first.size + 1_000_000 { panic("expected the new products just twice") }
}
