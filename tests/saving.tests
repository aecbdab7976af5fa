// A program that imports the package saves its statements, and passes on what a report says.
import completeness { Statement, at_most, equals, rows_of }
import json { Json }
import ./shop { needed, shop }

data Saved is Json { statements: List<Statement> }

test "statements can be saved as JSON and recorded again" {
  var ledger = shop()
  ledger.record("q1", "orders", [equals("region", "north"), at_most("month", 3)])
  text = json.encode(Saved { statements: ledger.statements() })

  var restored = shop()
  for each in json.decode<Saved>(text).statements {
    restored.record(each.id, each.table, each.conditions)
  }

  expect needed(restored.assess(rows_of("orders")))
    == ["orders: region = north and month from 4 to 12", "orders: region != north"]
}
