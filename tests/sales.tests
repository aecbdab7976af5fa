// A ledger with one table, sales, whose fields each test chooses.
import completeness { Field, Ledger }

pub fn sales(fields: [Field]) -> Ledger {
  var ledger = Ledger.new()
  ledger.add_table("sales", fields)
  ledger
}
