// Asking the status of each row of a result should take about as long as assessing it.
import completeness { Ledger, Status, at_most, equals, number, rows_of }
import ./timing { numbered, timed }

fn check(status: Status, has_arrived: Bool) {
  if status != (if has_arrived { Status.complete } else { Status.incomplete }) {
    panic("expected a row to be complete just if it has arrived")
  }
}

fn every_other_customer() {
  customers = 500_000
  var ledger = Ledger.new()
  ledger.add_table("sales", [numbered("customer", customers), number("day", 1, 30)])
  for at in 0..customers {
    ledger.record("{at}", "sales", [equals("customer", "{at}"), at_most("day", 30 - at % 2)])
  }

  report = ledger.assess(rows_of("sales").group(["customer"], totals: ["total"]))
  timed(
    "every other customer",
    () => for at in 0..customers {
      check(report.status_of([equals("customer", "{at}")]), has_arrived: at % 2 == 0)
    },
  )
}

fn main() { every_other_customer() }
