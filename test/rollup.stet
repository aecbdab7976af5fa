// Times roll-ups of over a million statements, with a fact for each branch and for each day.
import completeness { Field, Ledger, Query, category, equals, exactly, number, rows_of }

const branches = 3000
const regions = 12
const month_ends: List<Int> = [31, 59, 90, 120, 151, 181, 212, 243, 273, 304, 334, 365]

// It should take about a second. This leaves room for a slow or busy machine.
const time_limit = 15s

fn numbered(name: Str, count: Int) -> Field { category(name, List.filled_by(count, at => "{at}")) }

// Branch 7's file for day 45 is lost.
fn ledger_with_orders(fields: [Field]) -> Ledger {
  var ledger = Ledger.new()
  ledger.add_table("orders", fields)
  for day in 1..=365 {
    for at in 0..branches {
      if at == 7 and day == 45 { continue }
      ledger.record("{at}/{day}", "orders", [equals("branch", "{at}"), exactly("day", day)])
    }
  }

  ledger
}

fn record_facts(edit ledger: Ledger, regions_in: Str, months_in: Str) {
  for at in 0..branches {
    ledger.record_fact(
      "branch {at}",
      regions_in,
      [equals("branch", "{at}")],
      "region",
      :category("{at % regions}"),
    )
  }

  for day in 1..=365 {
    month = month_ends.count(end => end < day) + 1
    ledger.record_fact("day {day}", months_in, [exactly("day", day)], "month", :category("{month}"))
  }
}

fn roll_up(title: Str, take ledger: Ledger, regions_in: Str, months_in: Str, rows: Query) {
  start = Clock.monotonic()
  record_facts(edit ledger, regions_in, months_in)
  report = ledger.assess(rows.group(["region", "month"], totals: ["sales"]))
  elapsed = Clock.monotonic() - start
  Console.print("{title}: {elapsed}")
  if elapsed > time_limit { panic("expected a few seconds at most") }
  if report.incomplete.map(each => "{each}") != ["region = 7 and month = 2"] {
    panic("expected only region 7 in month 2 to be incomplete")
  }

  if report.needed.map(each => "{each}") != ["orders: branch = 7 and day = 45"] {
    panic("expected one delivery, by branch and day")
  }
}

fn nothing_has_arrived(fields: [Field]) {
  var ledger = Ledger.new()
  ledger.add_table("orders", fields)
  record_facts(edit ledger, "orders", "orders")
  report = ledger.assess(rows_of("orders").group(["region", "month"], totals: ["sales"]))
  if report.needed.map(each => "{each}") != ["orders: everything"] {
    panic("expected one delivery, for the whole table")
  }
}

fn main() {
  (branch, region) = (numbered("branch", branches), numbered("region", regions))
  (day, month) = (number("day", 1, 365), category("month", List.filled_by(12, at => "{at + 1}")))

  nothing_has_arrived([branch, region, month, day])
  nothing_has_arrived([region, month, branch, day])

  var ledger = ledger_with_orders([branch, day])
  ledger.add_table("branches", [branch, region])
  ledger.add_table("calendar", [month, day])
  ledger.record("branches", "branches", [])
  ledger.record("calendar", "calendar", [])
  orders = rows_of("orders")
  joined = orders.join(rows_of("branches"), on: ["branch"]).join(rows_of("calendar"), on: ["day"])
  roll_up("with lookup tables", ledger, "branches", "calendar", joined)

  roll_up(
    "with facts about orders",
    ledger_with_orders([branch, region, month, day]),
    "orders",
    "orders",
    orders,
  )
  roll_up(
    "with region and month first",
    ledger_with_orders([region, month, branch, day]),
    "orders",
    "orders",
    orders,
  )
}
