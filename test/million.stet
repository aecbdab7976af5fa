// Times ledgers of over a million statements, and checks their answers.
import completeness {
  Ledger, Query, Report, at_most, category, equals, exactly, number, open_category, rows_of,
}

const branches = 3000
const days = 365

fn branch(at: Int) -> Text { "branch {at}" }

fn empty_ledger() -> Ledger {
  var ledger = Ledger.new()
  names = category("branch", List.filled_by(branches, at => branch(at)))
  ledger.add_table("orders", [names, number("day", 1, days)])
  ledger.add_table("branches", [names, open_category("manager")])
  ledger
}

fn daily_totals() -> Query {
  rows_of("orders").join(rows_of("branches"), on: ["branch"]).group(["branch", "day"], ["sales"])
}

fn timed(title: Str, ledger: Ledger, query: Query) -> Report {
  start = Clock.monotonic()
  report = ledger.assess(query)
  Console.print("{title}: {report.needed.size} deliveries in {Clock.monotonic() - start}")
  report
}

// Each branch sends each day by itself, and loses one of them.
fn one_statement_a_day() {
  var ledger = empty_ledger()
  ledger.record("branches", "branches", [])
  for day in 1..=days {
    for at in 0..branches {
      if day == at % days + 1 { continue }
      ledger.record("{at}/{day}", "orders", [equals("branch", branch(at)), exactly("day", day)])
    }
  }

  report = timed("a statement for each branch and day", ledger, daily_totals())
  if report.needed.size != days { panic("expected one delivery for each lost day") }

  start = Clock.monotonic()
  var incomplete = 0
  for at in 0..branches {
    for day in 1..=days {
      status = report.status_of([equals("branch", branch(at)), exactly("day", day)])
      if status == :incomplete { incomplete += 1 }
    }
  }

  Console.print("the status of each branch and day: {Clock.monotonic() - start}")
  if incomplete != branches { panic("expected one incomplete day for each branch") }
}

// Each statement takes in the branch's earlier ones.
fn running_statements() {
  var ledger = empty_ledger()
  for day in 1..days {
    for at in 0..branches {
      ledger.record("{at}/{day}", "orders", [equals("branch", branch(at)), at_most("day", day)])
    }
  }

  report = timed("statements that overlap", ledger, daily_totals())
  if report.needed.size != 2 { panic("expected the last day, and the list of branches") }
}

// Each branch has a table of its own.
fn long_union() {
  var ledger = Ledger.new(), query = rows_of(branch(0))
  for at in 0..branches {
    ledger.add_table(branch(at), [number("day", 1, days)])
    ledger.record(branch(at), branch(at), [at_most("day", at % (days - 1) + 1)])
    if at > 0 { query = query.union(rows_of(branch(at))) }
  }

  report = timed("a union of a table for each branch", ledger, query)
  if report.needed.size != branches { panic("expected one delivery for each table") }
}

fn main() {
  one_statement_a_day()
  running_statements()
  long_union()
}
