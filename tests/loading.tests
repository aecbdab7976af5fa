// A ledger is saved, and loaded into one whose tables are declared afresh.
import completeness {
  Condition, Field, Ledger, Query, at_most, category, equals, exactly, none_of, number, one_of,
  open_category, rows_of,
}
import json
import ./report_texts { complete, needed }
import ./sales { sales }

fn branches(names: [Text]) -> Field { category("branch", names) }

fn days(last: Int) -> Field { number("day", 1, last) }

fn by_branch() -> Query { rows_of("sales").group(["branch"], totals: ["total"]) }

// Branch c has arrived, and then so has the delivery that was asked for.
fn january(is_through_100: Bool = false) -> Ledger {
  var ledger = sales([branches(["a", "b", "c"]), days(31)])
  c = equals("branch", "c")
  ledger.record("c", "sales", if is_through_100 { [c, at_most("day", 100)] } else { [c] })
  ledger.record("rest", "sales", [none_of("branch", ["c"])])
  ledger
}

fn reloaded(earlier: Ledger, fields: [Field]) -> Ledger {
  var ledger = sales(fields)
  ledger.load(earlier.save())
  ledger
}

test "an unchanged table's statements load as they were recorded" {
  ledger = reloaded(january(), [branches(["a", "b", "c"]), days(31)])
  expect ledger.statements() == january().statements()
  expect ledger.assess(by_branch()).is_complete()
}

test "a branch that opens later is asked for" {
  with_d = reloaded(january(), [branches(["a", "b", "c", "d"]), days(31)])
  expect complete(with_d.assess(by_branch())) == ["branch != d"]
  expect needed(with_d.assess(by_branch())) == ["sales: branch = d"]

  var with_e = reloaded(with_d, [branches(["a", "b", "c", "d", "e"]), days(31)])
  expect needed(with_e.assess(by_branch())) == ["sales: branch in (d, e)"]
  with_e.withdraw("rest")
  expect needed(with_e.assess(by_branch())) == ["sales: branch != c"]
}

test "days that are declared later are asked for" {
  earlier = january(is_through_100: each(false, true))
  longer = reloaded(earlier, [branches(["a", "b", "c"]), days(59)]).assess(by_branch())
  expect longer.complete.is_empty() and needed(longer) == ["sales: day from 32 to 59"]

  both = reloaded(earlier, [branches(["a", "b", "c", "d"]), days(59)]).assess(by_branch())
  expect needed(both) == ["sales: branch = d", "sales: branch != d and day from 32 to 59"]
}

test "fields and values may be in another order, and there may be new tables" {
  var ledger = sales([days(31), branches(["c", "a", "b"])])
  ledger.add_table("returns", [days(59)])
  ledger.load(january().save())
  expect ledger.statements() == january().statements()
}

test "any other change to a table is refused" {
  abc = branches(["a", "b", "c"])
  changes: List<List<Field>> = [
    [branches(["b", "c"]), days(31)],
    [branches(["b", "c", "d"]), days(31)],
    [abc, number("day", 2, 59)],
    [abc, days(30)],
    [open_category("branch"), days(31)],
    [abc, category("day", ["1"])],
    [abc, number("date", 1, 31)],
    [abc, days(31), open_category("product")],
    [abc],
  ]

  var ledger = sales(changes[each(0..changes.size)])
  expect ledger.load(january().save()) fails :changed_table("sales")
  expect ledger.statements().is_empty()
}

test "a missing table is refused, and so is an open category that's now listed" {
  var empty = Ledger.new(), open = sales([open_category("branch")])
  expect empty.load(january().save()) fails :unknown_table("sales")

  open.record("a", "sales", [equals("branch", "a")])
  expect reloaded(open, [branches(["a"])]) fails :changed_table("sales")
}

test "a table can change in any way if nothing about it stands" {
  var earlier = january()
  earlier.add_table("returns", [days(31)])
  earlier.record("mistake", "returns", [])
  earlier.withdraw("mistake")
  expect earlier.save() == january().save()

  earlier.record_fact("fact", "returns", [], "day", :number(1))
  var ledger = january()
  ledger.add_table("returns", [days(30)])
  expect ledger.load(earlier.save()) fails :changed_table("returns")
}

test "an id that's in use is refused, and nothing else is loaded" {
  var ledger = sales([branches(["a", "b", "c"]), days(31)])
  ledger.record("rest", "sales", [equals("branch", "a")])
  before = ledger.statements()
  expect ledger.load(january().save()) fails :id_in_use("rest")
  expect ledger.statements() == before

  ledger.withdraw("rest")
  ledger.record_fact("rest", "sales", [], "day", :number(1))
  expect ledger.load(january().save()) fails :id_in_use_by_fact("rest")
  expect ledger.statements().is_empty()
}

test "a loaded statement can be recorded or loaded again, but not with more rows" {
  var ledger = reloaded(january(), [branches(["e", "a", "b", "c", "d"]), days(31)])
  rest = [none_of("branch", ["c"]), none_of("branch", ["d", "e"])]
  listed = ledger.statements()
  expect listed.map(each => each.conditions) == [[equals("branch", "c")], rest]

  ledger.record("c", "sales", [equals("branch", "c")])
  ledger.record("rest", "sales", rest)
  ledger.load(january().save())
  ledger.load(reloaded(january(), [branches(["a", "b", "c", "e"]), days(31)]).save())
  expect ledger.record("rest", "sales", rest[..1]) fails :id_in_use("rest")
  expect ledger.statements() == listed
}

fn with_regions(names: [Text]) -> List<Field> {
  [branches(names), category("region", ["north", "south"]), days(31)]
}

fn regions(north: Condition, south: Condition) -> Ledger {
  var ledger = sales(with_regions(["a", "b", "c"]))
  ledger.record_fact("n", "sales", [north], "region", :category("north"))
  ledger.record_fact("s", "sales", [south], "region", :category("south"))
  ledger.record("all", "sales", [])
  ledger
}

test "facts load as they were written" {
  earlier = regions(one_of("branch", ["a", "b"]), equals("branch", "c"))
  ledger = reloaded(earlier, with_regions(["a", "b", "c", "d"]))
  expect ledger.facts() == earlier.facts()

  report = ledger.assess(rows_of("sales").group(["region"], totals: ["total"]))
  expect report.complete.is_empty() and needed(report) == ["sales: branch = d"]
}

test "facts that contradict each other on a new branch are refused" {
  earlier = regions(none_of("branch", ["c"]), none_of("branch", ["a", "b"]))
  var ledger = sales(with_regions(["a", "b", "c", "d"]))
  expect ledger.load(earlier.save()) fails :contradicts_fact("n")
  expect ledger.statements().is_empty() and ledger.facts().is_empty()
}

test "what's saved doesn't repeat values for each statement, even after its table has grown" {
  names = List<Text>.filled_by(3000, at => "branch {at}")
  var ledger = sales([branches(names[..1000]), days(365)])
  for day in 1..=365 { ledger.record("{day}", "sales", [exactly("day", day)]) }
  expect ledger.save().count(`"branch 7"`) == 1

  for count in [2000, 3000] {
    ledger = reloaded(ledger, [branches(names[..count]), days(365)])
  }

  text = ledger.save()
  expect names.all(name => text.count(`"` + name + `"`) <= 2)
}

// Programs will have saved this, so it has to keep loading.
const saved_with_d = `{"tables":{"sales":[{"name":"branch","domain":{"listed":["a","b","c","d"]}},`
  + `{"name":"day","domain":{"numbers":{"low":1,"high":31}}}]},"batches":[`
  + `{"table":"sales","limits":[],"statements":[`
  + `{"id":"c","conditions":[{"field":"branch","allowed":{"one_of":["c"]}}]}]},`
  + `{"table":"sales","limits":[{"field":"branch","allowed":{"none_of":["d"]}}],"statements":[`
  + `{"id":"rest","conditions":[{"field":"branch","allowed":{"none_of":["c"]}}]}]}],"facts":[]}`

test "what's saved keeps its form" {
  expect reloaded(january(), [branches(["a", "b", "c", "d"]), days(31)]).save() == saved_with_d
}

test "text that's cut short, has lost a part or is a bare list is refused" {
  var ledger = sales([branches(["a", "b", "c", "d"]), days(31)])
  limits = `"limits":[{"field":"branch","allowed":{"none_of":["d"]}}],`
  damaged: List<Text> = [
    saved_with_d.replace(limits, ""),
    saved_with_d.replace(limits, `"limits":null,`),
    `{"tables":{},` + saved_with_d[saved_with_d.find_bytes(`"batches"`) else 0..],
    json.encode(january().statements()),
  ]

  for text in damaged + List.filled_by(saved_with_d.size, end => copy saved_with_d[..end]) {
    expect ledger.load(text) fails :unreadable(_)
  }

  expect ledger.load(saved_with_d.replace(`["d"]`, `["x"]`)) fails :unknown_value("branch", "x")
  expect ledger.load(saved_with_d.replace(`["c"]`, `["x"]`)) fails :unknown_value("branch", "x")
  expect ledger.statements().is_empty()
}
