import completeness {
  Condition, Delivery, Interval, Ledger, at_least, at_most, between, equals, none_of, one_of,
  open_category, rows_of,
}
import ./report_texts { needed }
import ./shop { shop }

fn asked_for(cities: [Text]) -> List<Text> {
  var ledger = Ledger.new()
  ledger.add_table("orders", [open_category("city")])
  needed(ledger.assess(rows_of("orders").filter([one_of("city", cities)])))
}

test "a name is quoted if it could be misread" {
  expect asked_for(["Portland, Maine", "Salem"]) == [`orders: city in ("Portland, Maine", Salem)`]
  expect asked_for(["Brighton and Hove"]) == [`orders: city = "Brighton and Hove"`]
  expect asked_for(["Salem "]) == [`orders: city = "Salem "`]
  expect asked_for([""]) == [`orders: city = ""`]
  expect asked_for(["Salem\nBoston"]) == [`orders: city = "Salem\nBoston"`]
}

test "other names are printed as they are" {
  expect asked_for(["Coeur d'Alene", "St. Louis", "Winston-Salem", "Zürich"])
    == ["orders: city in (Coeur d'Alene, St. Louis, Winston-Salem, Zürich)"]
}

test "a refusal shows a stray space" {
  var ledger = shop(), message = ""
  ledger.record("a", "orders", [equals("region", "north ")]) catch e { message = "{e}" }
  expect message == `"north " isn't a value of region`
}

// One condition of each form that's printed.
fn each_form(field: Str, value: Str) -> List<Condition> {
  [
    equals(field, value),
    one_of(field, [value, "a"]),
    one_of(field, [value, "a", "a"]),
    none_of(field, [value]),
    none_of(field, [value, "a"]),
    at_most(field, 1),
    at_least(field, 1),
    between(field, 1, 2),
    Condition {
      field,
      allowed: :within([Interval { low: 1, high: 1 }, Interval { low: 3, high: 3 }]),
    },
    Condition { field, allowed: :within([]) },
  ]
}

// The names that are likeliest to be misread are pieces of what's printed for other deliveries.
test "different deliveries never print the same" {
  var deliveries: List<Delivery> = [Delivery { table: "a", conditions: [] }]
  for first in each_form("a", "a") + [equals("a", "a, a")] {
    deliveries.push(Delivery { table: "a", conditions: [first] })
    deliveries.push(Delivery { table: "a", conditions: [first, equals("a", "a")] })
  }

  var names = Set<Text>()
  for text in deliveries.map(delivery => "{delivery}") {
    for end in 0..=text.size {
      for start in 0..=end { names.add(text[start..end]) }
    }
  }

  for name in names {
    deliveries.push(Delivery { table: name, conditions: [equals("a", "a")] })
    for condition in each_form(name, "a") + each_form("a", name) {
      deliveries.push(Delivery { table: "a", conditions: [condition] })
    }
  }

  var printed = Map<Text, Delivery>()
  for delivery in deliveries {
    expect printed.get_or_insert("{delivery}", delivery) == delivery
  }
}
