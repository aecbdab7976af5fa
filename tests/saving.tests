// A program that imports the package saves its statements, and passes on what a report says.
import completeness { Delivery, Part, Statement, at_most, equals, rows_of }
import json { Json }
import ./shop { needed, shop }

data Saved is Json { statements: List<Statement> }

test "statements can be saved as JSON and recorded again" {
  var ledger = shop()
  ledger.record("q1", "orders", [equals("region", "north"), at_most("month", 3)])
  text = json.encode(Saved { statements: ledger.statements() })

  var restored = shop()
  for each in json.decode<Saved>(text).statements {
    restored.record(each.id, each.table, each.conditions)
  }

  expect needed(restored.assess(rows_of("orders")))
    == ["orders: region = north and month from 4 to 12", "orders: region != north"]
}

test "a statement's JSON keeps its form, since programs will have saved it" {
  conditions = [equals("region", "north"), at_most("month", 3)]
  expect json.encode(Statement { id: "q1", table: "orders", conditions })
    == `{"id":"q1","table":"orders","conditions":[`
      + `{"field":"region","allowed":{"one_of":["north"]}},`
      + `{"field":"month","allowed":{"within":[{"low":-9223372036854775808,"high":3}]}}]}`
}

// With no conditions, it would cover the whole table.
test "a saved statement that has lost its conditions is refused" {
  expect json.try_decode<Statement>(`{"id":"q1","table":"orders"}`) is none
  expect json.try_decode<Statement>(`{"id":"q1","table":"orders","conditions":null}`) is none
}

data Everything is Json { statement: Statement, delivery: Delivery, done: Part }

test "any statement, delivery or part reads back as it was" (value: Everything) {
  expect json.decode<Everything>(json.encode(value)) == value
}
