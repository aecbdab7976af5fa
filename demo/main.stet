// A quarterly sales report, while the branches are still sending in their orders.
import completeness { Ledger, Query, at_most, category, equals, number, open_category, rows_of }

const regions: List<Text> = ["north", "south", "west"]

fn show(heading: Str, ledger: Ledger, query: Query) {
  report = ledger.assess(query)
  Console.print(heading)
  for region in regions {
    Console.print("  {region}: {report.status_of([equals("region", region)])}")
  }

  for delivery in report.needed { Console.print("  waiting for {delivery}") }
}

fn main() {
  var ledger = Ledger.new()
  ledger.add_table("orders", [
    category("region", regions),
    open_category("product"),
    number("month", 1, 12),
  ])
  ledger.add_table("catalog", [open_category("product"), category("kind", ["food", "drink"])])

  drink_sales = rows_of("orders")
    .filter([at_most("month", 3)])
    .join(rows_of("catalog").filter([equals("kind", "drink")]), on: ["product"])
    .group(["region"], totals: ["sales"])

  ledger.record("north-q1", "orders", [equals("region", "north"), at_most("month", 3)])
  ledger.record("all-february", "orders", [at_most("month", 2)])
  show("The first orders are in, but which products are drinks?", ledger, drink_sales)

  ledger.record("drinks", "catalog", [equals("kind", "drink")])
  show("The list of drinks has arrived.", ledger, drink_sales)

  ledger.withdraw("north-q1")
  show("North's upload turns out to have been cut short.", ledger, drink_sales)

  for at, delivery in ledger.assess(drink_sales).needed {
    ledger.record("late-{at}", delivery.table, delivery.conditions)
  }

  show("The rest has arrived, so a total of zero now means no sales.", ledger, drink_sales)
}
