// Times roll-ups of over a million statements, with a fact for each branch and for each day.
import completeness { Field, Ledger, Query, category, equals, exactly, number, rows_of }
import ./timing { daily_files, numbered, record_files, texts, timed }

const branches = 3000
const regions = 12
const month_ends: List<Int> = [31, 59, 90, 120, 151, 181, 212, 243, 273, 304, 334, 365]

// Branch 7's file for day 45 is lost.
fn with_lost_file(fields: [Field]) -> Ledger {
  var ledger = Ledger.new()
  ledger.add_table("sales", fields)
  arrived = daily_files(branches, days: 365).filter(file => (file.branch, file.day) != (7, 45))
  record_files(edit ledger, arrived)
  ledger
}

fn monthly(rows: Query) -> Query { rows.group(["region", "month"], totals: ["total"]) }

fn record_facts(edit ledger: Ledger, regions_in: Str, months_in: Str) {
  for at in 0..branches {
    ledger.record_fact(
      "branch {at}",
      regions_in,
      [equals("branch", "{at}")],
      "region",
      :category("{at % regions}"),
    )
  }

  for day in 1..=365 {
    month = month_ends.count(end => end < day) + 1
    ledger.record_fact("day {day}", months_in, [exactly("day", day)], "month", :category("{month}"))
  }
}

fn roll_up(title: Str, take ledger: Ledger, regions_in: Str, months_in: Str, rows: Query) {
  report = timed(title, () => {
    record_facts(edit ledger, regions_in, months_in)
    ledger.assess(monthly(rows))
  })

  if texts(report.incomplete) != ["region = 7 and month = 2"] {
    panic("expected only region 7 in month 2 to be incomplete")
  }

  if texts(report.needed) != ["sales: branch = 7 and day = 45"] {
    panic("expected one delivery, by branch and day")
  }
}

fn nothing_has_arrived(fields: [Field]) {
  var ledger = Ledger.new()
  ledger.add_table("sales", fields)
  record_facts(edit ledger, "sales", "sales")
  report = ledger.assess(monthly(rows_of("sales")))
  if texts(report.needed) != ["sales: everything"] {
    panic("expected one delivery, for the whole table")
  }
}

fn main() {
  (branch, region) = (numbered("branch", branches), numbered("region", regions))
  (day, month) = (number("day", 1, 365), category("month", List.filled_by(12, at => "{at + 1}")))

  nothing_has_arrived([branch, region, month, day])
  nothing_has_arrived([region, month, branch, day])

  var ledger = with_lost_file([branch, day])
  ledger.add_table("branches", [branch, region])
  ledger.add_table("calendar", [month, day])
  ledger.record("branches", "branches", [])
  ledger.record("calendar", "calendar", [])
  sales = rows_of("sales")
  joined = sales.join(rows_of("branches"), on: ["branch"]).join(rows_of("calendar"), on: ["day"])
  roll_up("with lookup tables", ledger, "branches", "calendar", joined)

  roll_up(
    "with facts about sales",
    with_lost_file([branch, region, month, day]),
    "sales",
    "sales",
    sales,
  )
  roll_up(
    "with region and month first",
    with_lost_file([region, month, branch, day]),
    "sales",
    "sales",
    sales,
  )
}
