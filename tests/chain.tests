// A chain of three branches, which reports by region and month. Branch c's file for day 45 is lost.
import completeness {
  Field, Ledger, between, category, equals, none_of, number, one_of, at_least, at_most,
}

pub fn branch() -> Field { category("branch", ["a", "b", "c"]) }

pub fn region() -> Field { category("region", ["north", "south"]) }

pub fn day() -> Field { number("day", 1, 90) }

pub fn month() -> Field { number("month", 1, 3) }

pub fn chain() -> Ledger {
  var ledger = chain_tables()
  ledger.record("branches", "branches", [])
  ledger.record("calendar", "calendar", [])
  ledger.record("a and b", "orders", [none_of("branch", ["c"])])
  ledger.record("early", "orders", [at_most("day", 44)])
  ledger.record("late", "orders", [at_least("day", 46)])
  record_regions(edit ledger, "branches", prefix: "")
  record_months(edit ledger, "calendar", prefix: "")
  ledger
}

pub fn chain_tables() -> Ledger {
  var ledger = Ledger.new()
  ledger.add_table("orders", [branch(), day()])
  ledger.add_table("branches", [branch(), region()])
  ledger.add_table("calendar", [month(), day()])
  ledger
}

pub fn record_regions(edit ledger: Ledger, table: Str, prefix: Str) {
  ledger.record_fact(
    "{prefix}n",
    table,
    [one_of("branch", ["a", "b"])],
    "region",
    :category("north"),
  )
  ledger.record_fact("{prefix}s", table, [equals("branch", "c")], "region", :category("south"))
}

pub fn record_months(edit ledger: Ledger, table: Str, prefix: Str) {
  ledger.record_fact("{prefix}jan", table, [between("day", 1, 31)], "month", :number(1))
  ledger.record_fact("{prefix}feb", table, [between("day", 32, 59)], "month", :number(2))
  ledger.record_fact("{prefix}mar", table, [between("day", 60, 90)], "month", :number(3))
}
