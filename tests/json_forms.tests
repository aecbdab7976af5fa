// The JSON of a statement, a fact, a delivery or a part by itself. loading.tests has a whole
// ledger's.
import completeness { Delivery, Fact, Part, Statement, at_most, equals, rows_of }
import json { Json }
import ./report_texts { needed }
import ./shop { shop }

data Message is Json { statements: List<Statement> }

test "statements can be written as JSON and recorded again" {
  var ledger = shop()
  ledger.record("q1", "orders", [equals("region", "north"), at_most("month", 3)])
  text = json.encode(Message { statements: ledger.statements() })

  var restored = shop()
  for each in json.decode<Message>(text).statements {
    restored.record(each.id, each.table, each.conditions)
  }

  expect needed(restored.assess(rows_of("orders")))
    == ["orders: region = north and month from 4 to 12", "orders: region != north"]
}

test "a statement's JSON keeps its form, since programs will have saved it" {
  conditions = [equals("region", "north"), at_most("month", 3)]
  expect json.encode(Statement { id: "q1", table: "orders", conditions })
    == `{"id":"q1","table":"orders","conditions":[`
      + `{"field":"region","allowed":{"one_of":["north"]}},`
      + `{"field":"month","allowed":{"within":[{"low":-9223372036854775808,"high":3}]}}]}`
}

// With no conditions, it would cover the whole table.
test "a statement's JSON that has lost its conditions is refused" {
  expect json.try_decode<Statement>(`{"id":"q1","table":"orders"}`) is none
  expect json.try_decode<Statement>(`{"id":"q1","table":"orders","conditions":null}`) is none
}

test "a fact's JSON keeps its form too" {
  conditions = [equals("product", "tea")]
  fact = Fact { id: "f", table: "catalog", conditions, field: "kind", value: :category("drink") }
  expect json.encode(fact)
    == `{"id":"f","table":"catalog","conditions":[{"field":"product","allowed":{"one_of":["tea"]}}],`
      + `"field":"kind","value":{"category":"drink"}}`
  expect json.encode(Fact { ..fact, value: :number(2) }).ends_with(`"value":{"number":2}}`)
}

// With no conditions, it would be about every row.
test "a fact's JSON that has lost its conditions is refused" {
  rest = `"id":"f","table":"orders","field":"month","value":{"number":2}}`
  expect json.try_decode<Fact>(`{"conditions":[],` + rest) is not none
  expect json.try_decode<Fact>(`{` + rest) is none
  expect json.try_decode<Fact>(`{"conditions":null,` + rest) is none
}

data Everything is Json { statement: Statement, fact: Fact, delivery: Delivery, done: Part }

test "any statement, fact, delivery or part reads back as it was" (value: Everything) {
  expect json.decode<Everything>(json.encode(value)) == value
}
