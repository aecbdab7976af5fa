// Recording, refusing and withdrawing facts.
import completeness { Fact, Interval, Ledger, at_least, equals, exactly }
import ./chain { chain }

fn fact_ids(ledger: Ledger) -> List<Text> { ledger.facts().map(fact => fact.id) }

test "a fact stands until it's withdrawn, and isn't a statement" {
  var ledger = chain()
  expect fact_ids(ledger) == ["feb", "jan", "mar", "n", "s"]
  expect ledger.statements().map(each => each.id)
    == ["a and b", "branches", "calendar", "early", "late"]
  expect ledger.facts()[4] == Fact {
    id: "s",
    table: "branches",
    conditions: [equals("branch", "c")],
    field: "region",
    value: :category("south"),
  }

  ledger.withdraw("jan")
  expect fact_ids(ledger) == ["feb", "mar", "n", "s"]
    and ledger.statements() == chain().statements()
  expect ledger.withdraw("jan") fails :unknown_statement("jan")
}

test "facts and statements share one set of ids" {
  var ledger = chain()
  c = [equals("branch", "c")]
  ledger.record_fact("s", "branches", c, "region", :category("south"))
  expect ledger.record_fact(
    "s",
    "branches",
    c,
    "region",
    :category("north"),
  ) fails :id_in_use_by_fact("s")
  expect ledger.record_fact(
    "n",
    "branches",
    c,
    "region",
    :category("south"),
  ) fails :id_in_use_by_fact("n")
  expect ledger.record("n", "orders", []) fails :id_in_use_by_fact("n")
  expect ledger.record_fact("late", "branches", c, "region", :category("south")) fails :id_in_use(
    "late"
  )
  expect ledger.facts() == chain().facts() and ledger.statements() == chain().statements()

  ledger.withdraw("n")
  ledger.withdraw("late")
  expect ledger.record("n", "orders", []) succeeds
  expect ledger.record_fact("late", "branches", c, "region", :category("south")) succeeds
}

test "a fact that doesn't fit its table is refused" {
  var ledger = chain()
  expect ledger.record_fact("x", "days", [], "month", :number(1)) fails :unknown_table("days")
  expect ledger.record_fact("x", "orders", [], "month", :number(1)) fails :unknown_field("month")
  expect ledger.record_fact(
    "x",
    "orders",
    [exactly("month", 1)],
    "day",
    :number(1),
  ) fails :unknown_field("month")
  expect ledger.record_fact(
    "x",
    "calendar",
    [at_least("day", 91)],
    "month",
    :number(3),
  ) fails :empty_range("day", _)
  expect ledger.record_fact("x", "orders", [], "day", :category("1")) fails :wrong_kind("day")
  expect ledger.record_fact("x", "orders", [], "branch", :number(1)) fails :wrong_kind("branch")
  expect ledger.record_fact("x", "orders", [], "branch", :category("d")) fails :unknown_value(
    "branch",
    "d",
  )
  expect ledger.record_fact(
    "x",
    "calendar",
    [exactly("day", 1)],
    "month",
    :number(4),
  ) fails :empty_range("month", Interval { low: 4, high: 4 })
  expect ledger.facts() == chain().facts()
}
