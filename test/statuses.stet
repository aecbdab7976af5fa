// Asking the status of each row of a result should take about as long as assessing it.
import completeness {
  Condition, Field, Ledger, Status, at_most, equals, exactly, number, open_category, rows_of,
}
import random
import ./timing { numbered, timed }

fn check(status: Status, has_arrived: Bool) {
  if status != (if has_arrived { Status.complete } else { Status.incomplete }) {
    panic("expected a row to be complete just if it has arrived")
  }
}

fn every_other_customer() {
  customers = 500_000
  var ledger = Ledger.new()
  ledger.add_table("sales", [numbered("customer", customers), number("day", 1, 30)])
  for at in 0..customers {
    ledger.record("{at}", "sales", [equals("customer", "{at}"), at_most("day", 30 - at % 2)])
  }

  report = ledger.assess(rows_of("sales").group(["customer"], totals: ["total"]))
  timed(
    "every other customer",
    () => for at in 0..customers {
      check(report.status_of([equals("customer", "{at}")]), has_arrived: at % 2 == 0)
    },
  )
}

// Each customer has lost days of their own, so there are many parts, or else very long ones.
fn scattered(title: Str, fields: [Field], customer: fn(Int) -> Condition) {
  var ledger = Ledger.new(), rng = random.new(1)
  ledger.add_table("sales", fields)
  cells = List<(Int, Int, Bool)>.filled_by(600_000, at => (at / 20, at % 20 + 1, rng.chance(0.6)))
  for (at, day, has_arrived) in cells {
    if has_arrived {
      ledger.record("{at}/{day}", "sales", [customer(at), exactly("day", day)])
    }
  }

  report = ledger.assess(rows_of("sales").group(["customer", "day"], totals: ["total"]))
  timed(
    title,
    () => for (at, day, has_arrived) in cells {
      check(report.status_of([customer(at), exactly("day", day)]), has_arrived)
    },
  )
}

fn main() {
  (day, id) = (number("day", 1, 20), number("customer"))
  scattered("listed", [numbered("customer", 30_000), day], at => equals("customer", "{at}"))
  scattered("open", [open_category("customer"), day], at => equals("customer", "{at}"))
  scattered("a number before the day", [id, day], at => exactly("customer", at))
  scattered("a number after the day", [day, id], at => exactly("customer", at))
  every_other_customer()
}
