// Times ledgers of over a million statements, and checks their answers.
import completeness {
  Ledger, Query, Report, at_most, equals, exactly, number, open_category, rows_of,
}
import ./timing { assessed, daily_files, numbered, record_files, timed }

const branches = 3000
const days = 365

fn empty_ledger() -> Ledger {
  var ledger = Ledger.new()
  branch = numbered("branch", branches)
  ledger.add_table("sales", [branch, number("day", 1, days)])
  ledger.add_table("branches", [branch, open_category("manager")])
  ledger
}

fn daily_totals() -> Query {
  rows_of("sales").join(rows_of("branches"), on: ["branch"]).group(["branch", "day"], ["total"])
}

// Each branch sends each day by itself, and loses one of them.
fn one_statement_a_day() {
  var ledger = empty_ledger()
  ledger.record("branches", "branches", [])
  arrived = daily_files(branches, days).filter(file => file.day != file.branch % days + 1)
  record_files(edit ledger, arrived)

  report = assessed("a statement for each branch and day", ledger, daily_totals())
  if report.needed.size != days { panic("expected one delivery for each lost day") }

  incomplete = timed("the status of each branch and day", () => count_incomplete(report))
  if incomplete != branches { panic("expected one incomplete day for each branch") }
}

fn count_incomplete(report: Report) -> Int {
  var count = 0
  for at in 0..branches {
    for day in 1..=days {
      status = report.status_of([equals("branch", "{at}"), exactly("day", day)])
      if status == :incomplete { count += 1 }
    }
  }

  count
}

// Each statement takes in the branch's earlier ones.
fn running_statements() {
  var ledger = empty_ledger()
  for day in 1..days {
    for at in 0..branches {
      ledger.record("{at}/{day}", "sales", [equals("branch", "{at}"), at_most("day", day)])
    }
  }

  report = assessed("statements that overlap", ledger, daily_totals())
  if report.needed.size != 2 { panic("expected the last day, and the list of branches") }
}

// Each branch has a table of its own.
fn long_union() {
  var ledger = Ledger.new(), query = rows_of("0")
  for at in 0..branches {
    ledger.add_table("{at}", [number("day", 1, days)])
    ledger.record("{at}", "{at}", [at_most("day", at % (days - 1) + 1)])
    if at > 0 { query = query.union(rows_of("{at}")) }
  }

  report = assessed("a union of a table for each branch", ledger, query)
  if report.needed.size != branches { panic("expected one delivery for each table") }
}

fn main() {
  one_statement_a_day()
  running_statements()
  long_union()
}
