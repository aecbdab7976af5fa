// A calendar has a row for each day, so it should be quick however many fields follow from the day.
import completeness { Field, Ledger, Query, at_least, at_most, exactly, number, rows_of }
import random
import ./timing { assessed, files, numbered, record_files, texts }

const date_fields: List<Text> = ["year", "quarter", "month", "week", "weekday", "day of month"]

// The values of those fields for each day from 2026 to 2030, which starts on a Thursday.
fn dates() -> List<List<Int>> {
  var all = List<List<Int>>(), week = 1
  for year in 2026..=2030 {
    for at, length in [31, 28 + Int(year == 2028), 31, 30, 31, 30, 31, 31, 30, 31, 30, 31] {
      for day in 1..=length {
        weekday = (all.size + 3) % 7 + 1
        is_new_year = (at == 11 and day >= 29) or (at == 0 and day <= 4)
        if weekday == 1 {
          week = if is_new_year { 1 } else { week + 1 }
        }

        all.push([year, at / 3 + 1, at + 1, week, weekday, day])
      }
    }
  }

  all
}

fn calendar_fields() -> List<Field> {
  bounds = [(2026, 2030), (1, 4), (1, 12), (1, 53), (1, 7), (1, 31)]
  List.filled_by(6, at => number(date_fields[at], bounds[at].0, bounds[at].1))
    + [number("day", 1, 1826)]
}

// Facts give the other fields for the first `days`.
fn calendar(fields: [Field], days: Size = 1826) -> Ledger {
  var ledger = Ledger.new()
  ledger.add_table("calendar", fields)
  for at, date in dates()[..days] {
    for index, field in date_fields {
      day = exactly("day", at + 1)
      ledger.record_fact("{field} {at}", "calendar", [day], field, :number(date[index]))
    }
  }

  ledger
}

fn totals_by(keys: [Text]) -> Query { rows_of("calendar").group(keys, totals: ["total"]) }

fn check<T: Shown>(found: [T], expected: [Text]) {
  if texts(found) != expected { panic("expected {expected.join("; ")}") }
}

fn with_the_day_last() {
  var ledger = calendar(calendar_fields())
  check(assessed("by month", ledger, totals_by(["month"])).needed, ["calendar: everything"])

  ledger.record("so far", "calendar", [at_most("day", 1800)])
  report = assessed("by year and month", ledger, totals_by(["year", "month"]))
  check(report.incomplete, ["year = 2030 and month = 12"])
  check(report.needed, ["calendar: day from 1801 to 1826"])
}

// The order of the other fields makes no difference to the deliveries.
fn in_order(fields: [Field], days_with_facts: Size) {
  var ledger = calendar(fields, days_with_facts)
  ledger.record("early", "calendar", [at_most("day", 99)])
  ledger.record("late", "calendar", [at_least("day", 101)])
  queries: List<(Text, Query)> = [
    ("rows", rows_of("calendar")),
    ("by week", totals_by(["year", "week"])),
    ("by date", totals_by(date_fields)),
  ]

  for (title, query) in queries {
    report = assessed("{title}, with facts for {days_with_facts} days", ledger, query)
    check(report.needed, ["calendar: day = 100"])
  }

  ledger.add_table("sales", [numbered("branch", 200), number("day", 1, 1826)])
  record_files(edit ledger, files(branches: 200, days: 1826, lost: 0.01))
  monthly = rows_of("calendar").join(rows_of("sales"), on: ["day"]).group(["year", "month"])
  lost = texts(ledger.assess(rows_of("sales")).needed)
  check(assessed("joined to sales", ledger, monthly).needed[1..], lost)
}

fn main() {
  var fields = calendar_fields(), rng = random.new(1)
  for days_with_facts in [1826, 1461] {
    in_order(calendar_fields(), days_with_facts)
    in_order(calendar_fields().reversed(), days_with_facts)
    rng.shuffle(edit fields)
    in_order(fields, days_with_facts)
  }

  with_the_day_last()
}
