import completeness {
  Interval, Problem, Statement, at_least, at_most, between, category, equals, exactly, none_of,
  number,
}
import ./shop { shop }

test "a statement stands until it's withdrawn" {
  var ledger = shop()
  conditions = [equals("region", "north"), at_most("month", 3)]
  ledger.record("b", "orders", conditions)
  ledger.record("a", "orders", [])
  expect ledger.statements().map(statement => statement.id) == ["a", "b"]

  ledger.withdraw("a")
  expect ledger.statements() == [Statement { id: "b", table: "orders", conditions }]
  expect ledger.withdraw("a") fails :unknown_statement("a")
}

test "a statement can be repeated, but its id can't be given to another" {
  var ledger = shop()
  ledger.record("q1", "orders", [at_most("month", 3)])
  before = ledger.statements()
  ledger.record("q1", "orders", [at_most("month", 3)])
  expect ledger.record("q1", "orders", [at_most("month", 4)]) fails :id_in_use("q1")
  expect ledger.statements() == before
}

test "a statement that doesn't fit its table is refused" {
  var ledger = shop()
  expect ledger.record("a", "order", []) fails :unknown_table("order")
  expect ledger.record("a", "orders", [exactly("day", 1)]) fails :unknown_field("day")
  expect ledger.record("a", "orders", [exactly("region", 1)]) fails :wrong_kind("region")
  expect ledger.record("a", "orders", [equals("month", "May")]) fails :wrong_kind("month")
  expect ledger.record("a", "orders", [none_of("region", ["nroth"])]) fails :unknown_value(
    "region",
    "nroth",
  )
  expect ledger.record("a", "orders", [between("month", 4, 3)]) fails :empty_range(
    "month",
    Interval { low: 4, high: 3 },
  )
  expect ledger.record("a", "orders", [at_least("month", 13)]) fails :empty_range("month", _)
  expect ledger.statements().is_empty()
}

test "a table needs a new name, and distinct fields that have values" {
  var ledger = shop()
  expect ledger.add_table("orders", []) fails :duplicate_table("orders")
  expect ledger.add_table("t", [number("a"), category("a", ["x"])]) fails :duplicate_field("a")
  expect ledger.add_table("t", [category("a", [])]) fails :no_values("a")
  expect ledger.add_table("t", [number("a", 2, 1)]) fails :no_values("a")
  expect ledger.record("a", "t", []) fails :unknown_table("t")
}

test "a refusal says what was wrong" {
  var ledger = shop(), message = ""
  ledger.record("a", "orders", [equals("region", "nroth")]) catch e { message = "{e}" }
  expect message == "nroth isn't a value of region"
}

fn message_of(problem: Problem) -> Text { "{problem}" }

test message_of {
  :duplicate_table("t")                           => "there is already a table named t"
  :unknown_table("t")                             => "there is no table named t"
  :duplicate_field("f")                           => "two fields are named f"
  :unknown_field("f")                             => "there is no field named f"
  :no_values("f")                                 => "f is declared with no possible values"
  :wrong_kind("f")                                => "f is used both as a category and as a number"
  :empty_range("f", Interval { low: 4, high: 3 }) => "f has no value from 4 to 3"
  :id_in_use("a")                                 => "a different statement already has the id a"
  :id_in_use_by_fact("a")                         => "a fact already has the id a"
  :unknown_statement("a")                         => "no statement has the id a"
  :contradicts_fact("a")                          => "the fact a gives some of these rows a different value"
  :circular_field("f")                            => "f would depend on itself"
  :changed_table("t")                             => "t has changed other than by gaining values"
  :unreadable("it's empty")                       => "this isn't a saved ledger: it's empty"
}
