// Small inputs that would take far too long if the same work were done for each value of a field.
import completeness {
  Condition, Ledger, at_most, between, category, equals, exactly, none_of, number, one_of,
  open_category, rows_of,
}
import random
import ./report_texts { complete, needed }

test "a filter can pick scattered values from several categories" {
  values = List<Text>.filled_by(400, at => "{at}")
  picked = List<Text>.filled_by(200, at => "{at * 2}").sorted()
  fields: List<Text> = ["branch", "product", "customer", "carrier", "channel"]
  var ledger = Ledger.new()
  ledger.add_table("orders", fields.map(field => category(field, values)))

  conditions = fields.map(field => one_of(field, picked))
  report = ledger.assess(rows_of("orders").filter(conditions))
  expect report.needed.map(delivery => delivery.conditions) == [conditions]
}

test "statements can each be about a different field of a wide table" {
  fields = List<Text>.filled_by(25, at => "field {at}")
  var ledger = Ledger.new()
  ledger.add_table("orders", fields.map(field => open_category(field)) + [number("month", 1, 3)])
  for field in fields {
    for value in ["a", "b", "c"] {
      ledger.record("{field} {value}", "orders", [equals(field, value), at_most("month", 2)])
    }
  }

  report = ledger.assess(rows_of("orders").filter([at_most("month", 2)]))
  others = fields.map(field => none_of(field, ["a", "b", "c"]))
  expect report.needed.map(delivery => delivery.conditions) == [others + [between("month", 1, 2)]]
}

test "many statements can each take in the ones before" {
  var ledger = Ledger.new()
  ledger.add_table("events", [number("second", 0, 50_000), number("sensor")])
  for second in 0..50_000 {
    ledger.record("{second}", "events", [at_most("second", second), at_most("sensor", 9)])
  }

  report = ledger.assess(rows_of("events").filter([between("sensor", 1, 9)]))
  expect needed(report) == ["events: second = 50000 and sensor from 1 to 9"]
}

test "a long union is quick however it's put together" {
  (at_a_time, in_front) = (each(1, 3), each(0.0, 0.5, 1.0))
  tables = List<Text>.filled_by(10_000, at => "{at}")
  var ledger = Ledger.new(), query = rows_of(tables[0]), rng = random.new(1)
  for at, table in tables {
    ledger.add_table(table, [number("day", 1, 365)])
    ledger.record(table, table, [at_most("day", at % 364 + 1)])
  }

  for batch in tables[1..].chunks(at_a_time) {
    var more = rows_of(batch[0])
    for table in batch[1..] { more = more.union(rows_of(table)) }
    query = if rng.chance(in_front) { more.union(query) } else { query.union(more) }
  }

  report = ledger.assess(query)
  expect report.needed.size == tables.size
  expect complete(report) == ["day = 1"]
}

test "statements can advance along several numbers at once" {
  var ledger = Ledger.new()
  ledger.add_table("events", [number("hour", 1), number("id", 1), number("version", 1)])
  for hour in 1..=4000 {
    marks = [at_most("hour", hour), at_most("id", hour * 10), at_most("version", hour)]
    ledger.record("{hour}", "events", marks)
  }

  expect complete(ledger.assess(rows_of("events")))
    == ["hour from 1 to 4000 and id from 1 to 40000 and version from 1 to 4000"]
}

test "statements that others take in cost little, in any order and whichever way they grow" {
  fields = List<Text>.filled_by(each(2, 3, 5), at => "field {at}")
  var rng = random.new(each(1, 2, 3))
  ways = fields.map(field => (field, rng.between(0, 1), rng.between(1, 3)))
  var steps = List<Int>.filled_by(10_000, at => at + 1)
  if each(false, true) { rng.shuffle(edit steps) }

  var ledger = Ledger.new()
  ledger.add_table("events", fields.map(field => number(field)))
  for at, step in steps {
    // A few statements have nothing to do with the others.
    if at % 2500 == 0 {
      ledger.record("stray {at}", "events", [exactly(fields[1], 50_001 + at)])
    }

    ledger.record("{step}", "events", grown(ways, step))
  }

  report = ledger.assess(rows_of("events").filter([at_most(fields[1], 50_000)]))
  expect report.complete.map(done => done.conditions) == [grown(ways, steps.size)]
}

// Each field's range grows down and up from 0, at speeds of its own.
fn grown(ways: [(Text, Int, Int)], step: Int) -> List<Condition> {
  ways.map(((field, down, up)) => between(field, -down * step, up * step))
}
