// A field that facts set should cost about as little with many values as with few.
import completeness { Field, Ledger, Query, equals, number, rows_of }
import ./timing { assessed, numbered, record_files, texts }

const branches = 10_000

fn by_manager(rows: Query) -> Query { rows.group(["manager"], totals: ["total"]) }

// Gives branch i the value i times `step`, modulo `count`.
fn assign(edit ledger: Ledger, table: Str, field: Str, count: Int, step: Int = 1) {
  for at in 0..branches {
    value = "{at * step % count}"
    ledger.record_fact("{field} {at}", table, [equals("branch", "{at}")], field, :category(value))
  }
}

fn deliveries_with(managers: Int) -> List<Text> {
  var ledger = Ledger.new()
  (branch, manager) = (numbered("branch", branches), numbered("manager", managers))
  ledger.add_table("sales", [branch, manager, numbered("product", 4), number("day", 1, 30)])
  assign(edit ledger, "sales", "manager", managers)
  record_files(edit ledger, branches, days: 30, lost: 0.1, products: 4)
  texts(assessed("{managers} managers", ledger, by_manager(rows_of("sales"))).needed)
}

fn main() {
  if deliveries_with(managers: branches) != deliveries_with(managers: 12) {
    panic("expected the same deliveries, however many managers there are")
  }
}
