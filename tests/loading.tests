// A ledger is saved, and loaded into one whose tables are declared afresh.
import completeness {
  Condition, Field, Ledger, Query, at_most, between, category, equals, exactly, none_of, number,
  one_of, open_category, rows_of,
}
import json
import ./chain { record_regions, region }
import ./report_texts { complete, incomplete, needed }
import ./sales { sales }

fn branches(names: [Text]) -> Field { category("branch", names) }

fn days(last: Int) -> Field { number("day", 1, last) }

fn by_branch() -> Query { rows_of("sales").group(["branch"], totals: ["total"]) }

fn by_region(rows: Query) -> Query { rows.group(["region"], totals: ["total"]) }

// Branch c has arrived, and then so has the delivery that was asked for.
fn january(is_through_100: Bool = false) -> Ledger {
  var ledger = sales([branches(["a", "b", "c"]), days(31)])
  c = equals("branch", "c")
  ledger.record("c", "sales", if is_through_100 { [c, at_most("day", 100)] } else { [c] })
  ledger.record("rest", "sales", [none_of("branch", ["c"])])
  ledger
}

fn reloaded(earlier: Ledger, fields: [Field]) -> Ledger {
  var ledger = sales(fields)
  ledger.load(earlier.save())
  ledger
}

test "an unchanged table's statements load as they were recorded" {
  ledger = reloaded(january(), [branches(["a", "b", "c"]), days(31)])
  expect ledger.statements() == january().statements()
  expect ledger.assess(by_branch()).is_complete()
}

test "a branch that opens later is asked for" {
  with_d = reloaded(january(), [branches(["a", "b", "c", "d"]), days(31)])
  expect complete(with_d.assess(by_branch())) == ["branch != d"]
  expect needed(with_d.assess(by_branch())) == ["sales: branch = d"]

  var with_e = reloaded(with_d, [branches(["a", "b", "c", "d", "e"]), days(31)])
  expect needed(with_e.assess(by_branch())) == ["sales: branch in (d, e)"]
  with_e.withdraw("rest")
  expect needed(with_e.assess(by_branch())) == ["sales: branch != c"]
}

test "days that are declared later are asked for" {
  earlier = january(is_through_100: each(false, true))
  longer = reloaded(earlier, [branches(["a", "b", "c"]), days(59)]).assess(by_branch())
  expect longer.complete.is_empty() and needed(longer) == ["sales: day from 32 to 59"]

  both = reloaded(earlier, [branches(["a", "b", "c", "d"]), days(59)]).assess(by_branch())
  expect needed(both) == ["sales: branch = d", "sales: branch != d and day from 32 to 59"]
}

test "a loaded statement works together with one that the ledger already has" {
  var earlier = sales([branches(["a", "b", "c"]), days(31)])
  earlier.record("all", "sales", [])

  var ledger = sales([branches(["a", "b", "c", "d"]), days(31)])
  ledger.record("d", "sales", [equals("branch", "d"), at_most("day", 20)])
  ledger.load(earlier.save())
  expect ledger.statements().map(each => each.id) == ["all", "d"]

  report = ledger.assess(by_branch())
  expect complete(report) == ["branch != d"]
  expect needed(report) == ["sales: branch = d and day from 21 to 31"]

  ledger.withdraw("all")
  expect needed(ledger.assess(by_branch()))
    == ["sales: branch = d and day from 21 to 31", "sales: branch != d"]
}

test "a statement gets one condition for each field, however often that has grown" {
  var first = sales([category("zone", ["x", "y"]), number("day", 10, 31)])
  first.record("all", "sales", [])
  second = reloaded(first, [category("zone", ["x", "y", "z"]), number("day", 10, 59)])
  third = reloaded(second, [category("zone", ["x", "y", "z", "w"]), days(90)])

  expect third.statements().map(each => each.conditions)
    == [[between("day", 10, 31), none_of("zone", ["w", "z"])]]
  expect needed(third.assess(rows_of("sales")))
    == ["sales: zone in (w, z)", "sales: zone in (x, y) and (day from 1 to 9 or day from 32 to 90)"]
}

test "an open category's other names stay covered, but only for the earlier days" {
  var earlier = sales([open_category("branch"), days(31)])
  earlier.record("rest", "sales", [none_of("branch", ["c"])])

  report = reloaded(earlier, [open_category("branch"), days(59)]).assess(rows_of("sales"))
  expect needed(report) == ["sales: branch = c", "sales: branch != c and day from 32 to 59"]
  expect report.status_of([equals("branch", "z"), exactly("day", 31)]) == :complete
  expect report.status_of([equals("branch", "z"), exactly("day", 32)]) == :incomplete
}

test "fields and values may be in another order, and there may be new tables" {
  var ledger = sales([days(31), branches(["c", "a", "b"])])
  ledger.add_table("returns", [days(59)])
  ledger.load(january().save())
  expect ledger.statements() == january().statements()
}

test "any other change to a table is refused" {
  abc = branches(["a", "b", "c"])
  changes: List<List<Field>> = [
    [branches(["b", "c"]), days(31)],
    [branches(["b", "c", "d"]), days(31)],
    [abc, number("day", 2, 59)],
    [abc, days(30)],
    [open_category("branch"), days(31)],
    [abc, category("day", ["1"])],
    [abc, number("date", 1, 31)],
    [abc, days(31), open_category("product")],
    [abc],
  ]

  var ledger = sales(changes[each(0..changes.size)])
  expect ledger.load(january().save()) fails :changed_table("sales")
  expect ledger.statements().is_empty()
}

test "a missing table is refused, and so is an open category that's now listed" {
  var empty = Ledger.new(), open = sales([open_category("branch")])
  expect empty.load(january().save()) fails :unknown_table("sales")

  open.record("a", "sales", [equals("branch", "a")])
  expect reloaded(open, [branches(["a"])]) fails :changed_table("sales")
}

test "a table can change in any way if nothing about it stands" {
  var earlier = january()
  earlier.add_table("returns", [days(31)])
  earlier.record("mistake", "returns", [])
  earlier.withdraw("mistake")
  expect earlier.save() == january().save()

  earlier.record_fact("fact", "returns", [], "day", :number(1))
  var ledger = january()
  ledger.add_table("returns", [days(30)])
  expect ledger.load(earlier.save()) fails :changed_table("returns")
}

test "an id that's in use is refused, and nothing else is loaded" {
  var ledger = sales([branches(["a", "b", "c"]), days(31)])
  ledger.record("rest", "sales", [equals("branch", "a")])
  before = ledger.statements()
  expect ledger.load(january().save()) fails :id_in_use("rest")
  expect ledger.statements() == before

  ledger.withdraw("rest")
  ledger.record_fact("rest", "sales", [], "day", :number(1))
  expect ledger.load(january().save()) fails :id_in_use_by_fact("rest")
  expect ledger.statements().is_empty()
}

test "a loaded statement can be recorded or loaded again, but not with more rows" {
  var ledger = reloaded(january(), [branches(["e", "a", "b", "c", "d"]), days(31)])
  rest = [none_of("branch", ["c"]), none_of("branch", ["d", "e"])]
  listed = ledger.statements()
  expect listed.map(each => each.conditions) == [[equals("branch", "c")], rest]

  ledger.record("c", "sales", [equals("branch", "c")])
  ledger.record("rest", "sales", rest)
  ledger.load(january().save())
  ledger.load(reloaded(january(), [branches(["a", "b", "c", "e"]), days(31)]).save())
  expect ledger.record("rest", "sales", rest[..1]) fails :id_in_use("rest")
  expect ledger.statements() == listed
}

fn with_regions(names: [Text]) -> List<Field> { [branches(names), region(), days(31)] }

fn regions(north: Condition, south: Condition) -> Ledger {
  var ledger = sales(with_regions(["a", "b", "c"]))
  ledger.record_fact("n", "sales", [north], "region", :category("north"))
  ledger.record_fact("s", "sales", [south], "region", :category("south"))
  ledger.record("all", "sales", [])
  ledger
}

test "facts load as they were written" {
  earlier = regions(one_of("branch", ["a", "b"]), equals("branch", "c"))
  ledger = reloaded(earlier, with_regions(["a", "b", "c", "d"]))
  expect ledger.facts() == earlier.facts()

  report = ledger.assess(by_region(rows_of("sales")))
  expect report.complete.is_empty() and needed(report) == ["sales: branch = d"]
}

test "facts that contradict each other on a new branch are refused" {
  earlier = regions(none_of("branch", ["c"]), none_of("branch", ["a", "b"]))
  var ledger = sales(with_regions(["a", "b", "c", "d"]))
  expect ledger.load(earlier.save()) fails :contradicts_fact("n")
  expect ledger.statements().is_empty() and ledger.facts().is_empty()
}

test "a fact about all other branches gives a new one its region" {
  var earlier = sales([branches(["a", "b", "c"]), region()])
  earlier.record_fact("n", "sales", [none_of("branch", ["c"])], "region", :category("north"))
  earlier.record_fact("s", "sales", [equals("branch", "c")], "region", :category("south"))
  earlier.record("all", "sales", [])

  ledger = reloaded(earlier, [branches(["a", "b", "c", "d"]), region()])
  report = ledger.assess(by_region(rows_of("sales")))
  expect complete(report) == ["region = south"] and incomplete(report) == ["region = north"]
  expect needed(report) == ["sales: branch = d"]
}

// Its statement and its fact both clash with those that the next test loads.
fn southern(names: [Text]) -> Ledger {
  var ledger = sales([branches(names), region()])
  ledger.record("z", "sales", [equals("branch", "a")])
  ledger.record_fact("mine", "sales", [], "region", :category("south"))
  ledger
}

test "a load checks the tables, then the statements and then the facts" {
  var earlier = sales([branches(["a", "b", "c"]), region()])
  earlier.record_fact("a", "sales", [equals("branch", "a")], "region", :category("north"))
  earlier.record("z", "sales", [])

  var fewer = southern(["a", "b"]), ledger = southern(["a", "b", "c"])
  expect fewer.load(earlier.save()) fails :changed_table("sales")
  expect ledger.load(earlier.save()) fails :id_in_use("z")

  ledger.withdraw("z")
  expect ledger.load(earlier.save()) fails :contradicts_fact("mine")
  expect ledger.statements().is_empty() and ledger.facts().map(fact => fact.id) == ["mine"]
}

fn with_lookup_table(names: [Text]) -> Ledger {
  var ledger = Ledger.new()
  ledger.add_table("orders", [branches(names)])
  ledger.add_table("branches", [branches(names), region()])
  ledger
}

test "a new branch holds up every region, until a fact says which it's in" {
  var earlier = with_lookup_table(["a", "b", "c"])
  record_regions(edit earlier, "branches", prefix: "")
  for table in ["orders", "branches"] { earlier.record(table, table, []) }

  var ledger = with_lookup_table(["a", "b", "c", "d"])
  ledger.load(earlier.save())
  query = by_region(rows_of("orders").join(rows_of("branches"), on: ["branch"]))
  before = ledger.assess(query)
  expect before.complete.is_empty()
  expect needed(before) == ["branches: branch = d", "orders: branch = d"]

  ledger.record_fact("d", "branches", [equals("branch", "d")], "region", :category("south"))
  after = ledger.assess(query)
  expect complete(after) == ["region = north"] and after.needed == before.needed
}

test "what's saved doesn't repeat values for each statement, even after its table has grown" {
  names = List<Text>.filled_by(3000, at => "branch {at}")
  var ledger = sales([branches(names[..1000]), days(365)])
  for day in 1..=365 { ledger.record("{day}", "sales", [exactly("day", day)]) }
  expect ledger.save().count(`"branch 7"`) == 1

  for count in [2000, 3000] {
    ledger = reloaded(ledger, [branches(names[..count]), days(365)])
  }

  text = ledger.save()
  expect names.all(name => text.count(`"` + name + `"`) <= 2)
}

// Programs will have saved this, so it has to keep loading.
const saved_with_d = `{"tables":{"sales":[{"name":"branch","domain":{"listed":["a","b","c","d"]}},`
  + `{"name":"day","domain":{"numbers":{"low":1,"high":31}}}]},"batches":[`
  + `{"table":"sales","limits":[],"statements":[`
  + `{"id":"c","conditions":[{"field":"branch","allowed":{"one_of":["c"]}}]}]},`
  + `{"table":"sales","limits":[{"field":"branch","allowed":{"none_of":["d"]}}],"statements":[`
  + `{"id":"rest","conditions":[{"field":"branch","allowed":{"none_of":["c"]}}]}]}],"facts":[]}`

test "what's saved keeps its form" {
  expect reloaded(january(), [branches(["a", "b", "c", "d"]), days(31)]).save() == saved_with_d
}

test "text that's cut short, has lost a part or is a bare list is refused" {
  var ledger = sales([branches(["a", "b", "c", "d"]), days(31)])
  limits = `"limits":[{"field":"branch","allowed":{"none_of":["d"]}}],`
  damaged: List<Text> = [
    saved_with_d.replace(limits, ""),
    saved_with_d.replace(limits, `"limits":null,`),
    `{"tables":{},` + saved_with_d[saved_with_d.find_bytes(`"batches"`) else 0..],
    json.encode(january().statements()),
  ]

  for text in damaged + List.filled_by(saved_with_d.size, end => copy saved_with_d[..end]) {
    expect ledger.load(text) fails :unreadable(_)
  }

  expect ledger.load(saved_with_d.replace(`["d"]`, `["x"]`)) fails :unknown_value("branch", "x")
  expect ledger.load(saved_with_d.replace(`["c"]`, `["x"]`)) fails :unknown_value("branch", "x")
  expect ledger.statements().is_empty()
}
