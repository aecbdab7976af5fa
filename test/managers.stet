// A field that facts set should cost about as little with many values as with few.
import completeness { Field, Ledger, Query, equals, number, rows_of }
import ./timing { assessed, files, numbered, record_files, texts }

const branches = 10_000

fn by_manager(rows: Query) -> Query { rows.group(["manager"], totals: ["total"]) }

// Gives branch i the value i times `step`, modulo `count`.
fn assign(edit ledger: Ledger, table: Str, field: Str, count: Int, step: Int = 1) {
  for at in 0..branches {
    value = "{at * step % count}"
    ledger.record_fact("{field} {at}", table, [equals("branch", "{at}")], field, :category(value))
  }
}

fn deliveries_with(managers: Int) -> List<Text> {
  var ledger = Ledger.new()
  (branch, manager) = (numbered("branch", branches), numbered("manager", managers))
  ledger.add_table("sales", [branch, manager, numbered("product", 4), number("day", 1, 30)])
  assign(edit ledger, "sales", "manager", managers)
  record_files(edit ledger, files(branches, days: 30, lost: 0.1, products: 4))
  texts(assessed("{managers} managers", ledger, by_manager(rows_of("sales"))).needed)
}

// Facts set two fields with many values, about sales or else about a lookup table.
fn in_order(names: [Text], is_looked_up: Bool) {
  fields = names.map(name => numbered(name, branches))
  (branch, day) = (numbered("branch", branches), number("day", 1, 30))
  var plain = Ledger.new(), ledger = Ledger.new(), rows = rows_of("sales")
  plain.add_table("sales", [branch, day])
  ledger.add_table("sales", if is_looked_up { [branch, day] } else { fields + [day] })
  if is_looked_up {
    ledger.add_table("staff", fields)
    ledger.record("staff", "staff", [])
    rows = rows_of("staff").join(rows, on: ["branch"])
  }

  table = if is_looked_up { "staff" } else { "sales" }
  assign(edit ledger, table, "manager", branches)
  assign(edit ledger, table, "deputy", branches, step: 7)
  record_files(edit plain, files(branches, days: 30, lost: 0.1))
  record_files(edit ledger, files(branches, days: 30, lost: 0.1))

  lost = texts(plain.assess(rows_of("sales")).needed)
  for query in [rows, by_manager(rows), rows.group(["manager", "deputy", "day"], ["total"])] {
    if texts(assessed("{names.join(", ")} in {table}", ledger, query).needed) != lost {
      panic("expected the deliveries of a table with only a branch and a day")
    }
  }
}

// Managers give divisions and deputies give zones, so those two are linked only through the branch.
fn with_chains_of_facts() {
  var ledger = Ledger.new(), fields = List<Field>()
  for name in ["division", "zone", "manager", "deputy", "branch"] {
    fields.push(numbered(name, 1000))
  }

  ledger.add_table("sales", fields)
  links = [("manager", "division"), ("deputy", "zone"), ("branch", "manager"), ("branch", "deputy")]
  for (source, field) in links {
    for at in 0..1000 {
      ledger.record_fact(
        "{field} {at}",
        "sales",
        [equals(source, "{at}")],
        field,
        :category("{at}"),
      )
    }
  }

  if texts(assessed("chains of facts", ledger, rows_of("sales")).needed) != ["sales: everything"] {
    panic("expected one delivery, for the whole table")
  }
}

fn main() {
  with_chains_of_facts()
  for is_looked_up in [false, true] {
    in_order(["branch", "manager", "deputy"], is_looked_up)
    in_order(["manager", "branch", "deputy"], is_looked_up)
    in_order(["deputy", "manager", "branch"], is_looked_up)
  }

  if deliveries_with(managers: branches) != deliveries_with(managers: 12) {
    panic("expected the same deliveries, however many managers there are")
  }
}
