// The tables that the example tests share.
import completeness { Ledger, category, number, open_category }

pub fn shop() -> Ledger {
  var ledger = Ledger.new()
  region = category("region", ["north", "south", "east"])
  ledger.add_table("orders", [number("month", 1, 12), region, open_category("product")])
  ledger.add_table("returns", [category("region", ["north", "west"]), number("month", 1, 6)])
  ledger.add_table("catalog", [open_category("product"), category("kind", ["food", "drink"])])
  ledger
}
