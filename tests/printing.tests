import completeness { Ledger, equals, one_of, open_category, rows_of }
import ./shop { needed, shop }

fn asked_for(cities: [Text]) -> List<Text> {
  var ledger = Ledger.new()
  ledger.add_table("orders", [open_category("city")])
  needed(ledger.assess(rows_of("orders").filter([one_of("city", cities)])))
}

test "a name is quoted if it could be misread" {
  expect asked_for(["Portland, Maine", "Salem"]) == [`orders: city in ("Portland, Maine", Salem)`]
  expect asked_for(["Brighton and Hove"]) == [`orders: city = "Brighton and Hove"`]
  expect asked_for(["Salem "]) == [`orders: city = "Salem "`]
  expect asked_for([""]) == [`orders: city = ""`]
  expect asked_for(["Salem\nBoston"]) == [`orders: city = "Salem\nBoston"`]
}

test "other names are printed as they are" {
  expect asked_for(["Coeur d'Alene", "St. Louis", "Winston-Salem", "Zürich"])
    == ["orders: city in (Coeur d'Alene, St. Louis, Winston-Salem, Zürich)"]
}

test "a refusal shows a stray space" {
  var ledger = shop(), message = ""
  ledger.record("a", "orders", [equals("region", "north ")]) catch e { message = "{e}" }
  expect message == `"north " isn't a value of region`
}
