// Recording, refusing and withdrawing facts.
import completeness {
  Fact, Field, Interval, Condition, Ledger, Value, at_least, at_most, between, equals, exactly,
  none_of, number, one_of, open_category,
}
import ./chain { branch, chain, day, region }
import ./sales { sales }

fn fact_ids(ledger: Ledger) -> List<Text> { ledger.facts().map(fact => fact.id) }

test "a fact stands until it's withdrawn, and isn't a statement" {
  var ledger = chain()
  expect fact_ids(ledger) == ["feb", "jan", "mar", "n", "s"]
  expect ledger.statements().map(each => each.id)
    == ["a and b", "branches", "calendar", "early", "late"]
  expect ledger.facts()[4] == Fact {
    id: "s",
    table: "branches",
    conditions: [equals("branch", "c")],
    field: "region",
    value: :category("south"),
  }

  ledger.withdraw("jan")
  expect fact_ids(ledger) == ["feb", "mar", "n", "s"]
    and ledger.statements() == chain().statements()
  expect ledger.withdraw("jan") fails :unknown_statement("jan")
}

test "facts and statements share one set of ids" {
  var ledger = chain()
  c = [equals("branch", "c")]
  ledger.record_fact("s", "branches", c, "region", :category("south"))
  expect ledger.record_fact(
    "s",
    "branches",
    c,
    "region",
    :category("north"),
  ) fails :id_in_use_by_fact("s")
  expect ledger.record_fact(
    "n",
    "branches",
    c,
    "region",
    :category("south"),
  ) fails :id_in_use_by_fact("n")
  expect ledger.record("n", "orders", []) fails :id_in_use_by_fact("n")
  expect ledger.record_fact("late", "branches", c, "region", :category("south")) fails :id_in_use(
    "late"
  )
  expect ledger.facts() == chain().facts() and ledger.statements() == chain().statements()

  ledger.withdraw("n")
  ledger.withdraw("late")
  expect ledger.record("n", "orders", []) succeeds
  expect ledger.record_fact("late", "branches", c, "region", :category("south")) succeeds
}

test "a fact that doesn't fit its table is refused" {
  var ledger = chain()
  expect ledger.record_fact("x", "days", [], "month", :number(1)) fails :unknown_table("days")
  expect ledger.record_fact("x", "orders", [], "month", :number(1)) fails :unknown_field("month")
  expect ledger.record_fact(
    "x",
    "orders",
    [exactly("month", 1)],
    "day",
    :number(1),
  ) fails :unknown_field("month")
  expect ledger.record_fact(
    "x",
    "calendar",
    [at_least("day", 91)],
    "month",
    :number(3),
  ) fails :empty_range("day", _)
  expect ledger.record_fact("x", "orders", [], "day", :category("1")) fails :wrong_kind("day")
  expect ledger.record_fact("x", "orders", [], "branch", :number(1)) fails :wrong_kind("branch")
  expect ledger.record_fact("x", "orders", [], "branch", :category("d")) fails :unknown_value(
    "branch",
    "d",
  )
  expect ledger.record_fact(
    "x",
    "calendar",
    [exactly("day", 1)],
    "month",
    :number(4),
  ) fails :empty_range("month", Interval { low: 4, high: 4 })
  expect ledger.facts() == chain().facts()
}

test "a fact that contradicts others is refused, naming the first" {
  var ledger = chain()
  (north, south) = (Value.category("north"), Value.category("south"))
  expect ledger.record_fact(
    "x",
    "branches",
    [one_of("branch", ["b", "c"])],
    "region",
    north,
  ) fails :contradicts_fact("s")
  expect ledger.record_fact("x", "branches", [], "region", south) fails :contradicts_fact("n")

  // "jan" was recorded before "feb".
  expect ledger.record_fact("x", "calendar", [], "month", :number(3)) fails :contradicts_fact("feb")
  expect ledger.facts() == chain().facts()

  expect ledger.record_fact("x", "branches", [equals("branch", "a")], "region", north) succeeds
  ledger.withdraw("s")
  expect ledger.record_fact("y", "branches", [], "region", north) succeeds
}

fn every_kind_of_field() -> List<Field> {
  [branch(), region(), day(), open_category("product"), number("id")]
}

// Whether it's a contradiction to put the first rows in the north, and the second in the south.
fn clash(first: [Condition], second: [Condition]) -> Bool {
  var ledger = sales(every_kind_of_field())
  ledger.record_fact("first", "sales", first, "region", :category("north"))
  ledger.record_fact(
    "second",
    "sales",
    second,
    "region",
    :category("south"),
  ) catch :contradicts_fact(_) {
    return true
  }

  false
}

test "facts contradict each other just if a row of declared values meets both" {
  expect not clash([none_of("branch", ["a"])], [none_of("branch", ["b", "c"])])
  expect clash([none_of("branch", ["a"])], [none_of("branch", ["b"])])
  expect clash([none_of("product", ["tea"])], [none_of("product", ["jam"])])
  expect not clash([equals("product", "tea")], [none_of("product", ["tea"])])
  expect clash([equals("product", "tea")], [equals("branch", "a")])
  expect clash([at_most("day", 45)], [at_least("day", 45)])
  expect not clash([at_most("day", 45)], [at_least("day", 46)])
  expect clash([at_least("id", 0)], [exactly("id", Int.max_value())])
  expect clash([at_most("id", 0)], [exactly("id", Int.min_value())])
}

test "a fact that matches no row contradicts nothing" {
  expect not clash([], [one_of("product", [])])
  expect not clash([], [Condition { field: "day", allowed: :within([]) }])
  expect not clash([], [equals("branch", "a"), equals("branch", "b")])
  expect not clash([between("day", 1, 5), between("day", 6, 9)], [])
}

test "a contradiction is refused even if other facts rule out its rows" {
  var ledger = sales(every_kind_of_field())
  ledger.record_fact("only a", "sales", [], "branch", :category("a"))
  ledger.record_fact("b", "sales", [equals("branch", "b")], "region", :category("north"))
  expect ledger.record_fact("x", "sales", [], "region", :category("south")) fails :contradicts_fact(
    "b"
  )
}

test "a field can't depend on itself" {
  var ledger = chain()
  north = [equals("region", "north")]
  expect ledger.record_fact("x", "branches", north, "branch", :category("a")) fails :circular_field(
    "branch"
  )
  expect ledger.record_fact(
    "x",
    "orders",
    [exactly("day", 2)],
    "day",
    :number(2),
  ) fails :circular_field("day")

  // This is circular too, but a contradiction is reported first.
  expect ledger.record_fact(
    "x",
    "calendar",
    [exactly("month", 2)],
    "month",
    :number(2),
  ) fails :contradicts_fact("jan")

  // A condition names its field even if it matches every row, or none.
  idle = [each(one_of("region", []), none_of("region", []))]
  expect ledger.record_fact("x", "branches", idle, "branch", :category("a")) fails :circular_field(
    "branch"
  )
  expect ledger.facts() == chain().facts()
}

test "a field depends on others only through its table's standing facts" {
  var ledger = chain()
  north = [equals("region", "north")]
  ledger.add_table("sales", [branch(), region()])
  expect ledger.record_fact("x", "sales", north, "branch", :category("a")) succeeds

  ledger.withdraw("n")
  expect ledger.record_fact("y", "branches", north, "branch", :category("a")) fails :circular_field(
    "branch"
  )
  ledger.withdraw("s")
  expect ledger.record_fact("y", "branches", north, "branch", :category("a")) succeeds
}

test "a long circle is refused, whichever fact closes it" {
  fields = List<Text>.filled_by(6, at => "field {at}")
  (start, step) = (each(0..6), each(1, 5))
  var ledger = Ledger.new()
  ledger.add_table("t", fields.map(field => number(field)))
  for count in 1..=6 {
    at = (start + count * step) % 6
    (given, field) = ([exactly(fields[at], 0)], fields[(at + 1) % 6])
    if count < 6 {
      ledger.record_fact(field, "t", given, field, :number(1))
    } else {
      expect ledger.record_fact(field, "t", given, field, :number(1)) fails :circular_field(field)
    }
  }
}
