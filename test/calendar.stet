// A calendar has a row for each day, so it should be quick however many fields follow from the day.
import completeness { Field, Ledger, Query, at_most, exactly, number, rows_of }
import ./timing { assessed, texts }

const date_fields: List<Text> = ["year", "quarter", "month", "week", "weekday", "day of month"]

// The values of those fields for each day from 2026 to 2030, which starts on a Thursday.
fn dates() -> List<List<Int>> {
  var all = List<List<Int>>(), week = 1
  for year in 2026..=2030 {
    for at, length in [31, 28 + Int(year == 2028), 31, 30, 31, 30, 31, 31, 30, 31, 30, 31] {
      for day in 1..=length {
        weekday = (all.size + 3) % 7 + 1
        is_new_year = (at == 11 and day >= 29) or (at == 0 and day <= 4)
        if weekday == 1 {
          week = if is_new_year { 1 } else { week + 1 }
        }

        all.push([year, at / 3 + 1, at + 1, week, weekday, day])
      }
    }
  }

  all
}

fn calendar_fields() -> List<Field> {
  bounds = [(2026, 2030), (1, 4), (1, 12), (1, 53), (1, 7), (1, 31)]
  List.filled_by(6, at => number(date_fields[at], bounds[at].0, bounds[at].1))
    + [number("day", 1, 1826)]
}

// Facts give the other fields for the first `days`.
fn calendar(fields: [Field], days: Size = 1826) -> Ledger {
  var ledger = Ledger.new()
  ledger.add_table("calendar", fields)
  for at, date in dates()[..days] {
    for index, field in date_fields {
      day = exactly("day", at + 1)
      ledger.record_fact("{field} {at}", "calendar", [day], field, :number(date[index]))
    }
  }

  ledger
}

fn totals_by(keys: [Text]) -> Query { rows_of("calendar").group(keys, totals: ["total"]) }

fn check<T: Shown>(found: [T], expected: [Text]) {
  if texts(found) != expected { panic("expected {expected.join("; ")}") }
}

fn with_the_day_last() {
  var ledger = calendar(calendar_fields())
  check(assessed("by month", ledger, totals_by(["month"])).needed, ["calendar: everything"])

  ledger.record("so far", "calendar", [at_most("day", 1800)])
  report = assessed("by year and month", ledger, totals_by(["year", "month"]))
  check(report.incomplete, ["year = 2030 and month = 12"])
  check(report.needed, ["calendar: day from 1801 to 1826"])
}

fn main() { with_the_day_last() }
