// A ledger is saved, and loaded into one whose tables are declared afresh.
import completeness { Field, Ledger, Query, at_most, category, equals, none_of, number, rows_of }
import ./shop { complete, needed }

fn branches(names: [Text]) -> Field { category("branch", names) }

fn days(last: Int) -> Field { number("day", 1, last) }

fn by_branch() -> Query { rows_of("sales").group(["branch"], totals: ["total"]) }

fn sales(fields: [Field]) -> Ledger {
  var ledger = Ledger.new()
  ledger.add_table("sales", fields)
  ledger
}

// Branch c has arrived, and then so has the delivery that was asked for.
fn january(is_through_100: Bool = false) -> Ledger {
  var ledger = sales([branches(["a", "b", "c"]), days(31)])
  c = equals("branch", "c")
  ledger.record("c", "sales", if is_through_100 { [c, at_most("day", 100)] } else { [c] })
  ledger.record("rest", "sales", [none_of("branch", ["c"])])
  ledger
}

fn reloaded(earlier: Ledger, fields: [Field]) -> Ledger {
  var ledger = sales(fields)
  ledger.load(earlier.save())
  ledger
}

test "an unchanged table's statements load as they were recorded" {
  ledger = reloaded(january(), [branches(["a", "b", "c"]), days(31)])
  expect ledger.statements() == january().statements()
  expect ledger.assess(by_branch()).is_complete()
}

test "a branch that opens later is asked for" {
  with_d = reloaded(january(), [branches(["a", "b", "c", "d"]), days(31)])
  expect complete(with_d.assess(by_branch())) == ["branch != d"]
  expect needed(with_d.assess(by_branch())) == ["sales: branch = d"]

  var with_e = reloaded(with_d, [branches(["a", "b", "c", "d", "e"]), days(31)])
  expect needed(with_e.assess(by_branch())) == ["sales: branch in (d, e)"]
  with_e.withdraw("rest")
  expect needed(with_e.assess(by_branch())) == ["sales: branch != c"]
}

test "days that are declared later are asked for" {
  earlier = january(is_through_100: each(false, true))
  longer = reloaded(earlier, [branches(["a", "b", "c"]), days(59)]).assess(by_branch())
  expect longer.complete.is_empty() and needed(longer) == ["sales: day from 32 to 59"]

  both = reloaded(earlier, [branches(["a", "b", "c", "d"]), days(59)]).assess(by_branch())
  expect needed(both) == ["sales: branch = d", "sales: branch != d and day from 32 to 59"]
}
