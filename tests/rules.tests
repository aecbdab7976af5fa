// The rules in NOTES.md, tried on random statements and queries.
import completeness { Condition, Ledger, Part, Report, Statement, Status }
import random { Rng }
import ./model { Row, Rows, TableRow, meets }
import ./samples { Sample, all_rows, draw_conditions, draw_query, draw_statements, ledger_with }

type Case { statements: List<Statement>, sample: Sample, report: Report }

fn draw_case(edit rng: Rng) -> Case {
  statements = draw_statements(edit rng)
  sample = draw_query(edit rng, rng.between(1, 4))
  Case { report: ledger_with(statements).assess(sample.query), statements, sample }
}

fn Case.covers(self, each: TableRow) -> Bool {
  @statements.any(
    statement => statement.table == each.table and meets(each.row, statement.conditions)
  )
}

fn times_in(parts: [Part], row: Row) -> Int { parts.count(each => meets(row, each.conditions)) }

fn same_answers(a: Report, b: Report) -> Bool {
  a.complete == b.complete and a.incomplete == b.incomplete and a.needed == b.needed
}

test "rows that no statement covers never change a complete part" (seed: u32) {
  var rng = random.new(seed)
  case = draw_case(edit rng)
  arrived = all_rows.filter(each => case.covers(each) and rng.chance(0.7))
  late = all_rows.filter(each => not case.covers(each) and rng.chance(0.7))

  before = model.run(case.sample.expression, arrived, :counted)
  after = model.run(case.sample.expression, arrived + late, :counted)
  for row in before.keys() + after.keys() {
    if before.get(row)?.copies != after.get(row)?.copies {
      expect times_in(case.report.complete, row) == 0 and not case.report.is_complete()
    }
  }
}

test "a report is exactly what tracing every possible row gives" (seed: u32) {
  var rng = random.new(seed)
  case = draw_case(edit rng)
  asked = draw_conditions(edit rng, case.sample)

  var matters = Set<Size>(), status = Status.outside
  for row, origin in model.run(case.sample.expression, all_rows, :every_value) {
    is_complete = origin.sources.all(at => case.covers(all_rows[at]))
    expect times_in(case.report.complete, row) == Int(is_complete)
    expect times_in(case.report.incomplete, row) == Int(not is_complete)

    matters.add_all(origin.sources)
    if meets(row, asked) and status != :incomplete {
      status = if is_complete { :complete } else { :incomplete }
    }
  }

  expect case.report.status_of(asked) == status
  expect case.report.is_complete() == matters.all(at => case.covers(all_rows[at]))
  for at, each in all_rows {
    times_needed = case.report.needed.count(delivery => {
      delivery.table == each.table and meets(each.row, delivery.conditions)
    })

    expect times_needed == Int(matters.has(at) and not case.covers(each))
  }
}

test "the needed deliveries complete a result, and none can be spared" (seed: u32) {
  var rng = random.new(seed)
  case = draw_case(edit rng)
  var ledger = ledger_with(case.statements)
  for at, delivery in case.report.needed {
    ledger.record("delivery {at}", delivery.table, delivery.conditions)
  }

  report = ledger.assess(case.sample.query)
  expect report.is_complete() and report.incomplete.is_empty()
  if case.report.needed.is_empty() { return }

  spared = rng.below(case.report.needed.size)
  ledger.withdraw("delivery {spared}")
  expect ledger.assess(case.sample.query).needed == [case.report.needed[spared]]
}

test "withdrawn statements leave no trace, and nor does the order of the others" (seed: u32) {
  var rng = random.new(seed)
  case = draw_case(edit rng)
  mistakes = draw_statements(edit rng).map(each => Statement { ..each, id: "mistake {each.id}" })
  var statements = case.statements + mistakes
  rng.shuffle(edit statements)

  var ledger = ledger_with(statements)
  _ = ledger.assess(case.sample.query)
  for mistake in mistakes { ledger.withdraw(mistake.id) }
  expect same_answers(ledger.assess(case.sample.query), case.report)
}

test "the random cases include every kind of answer" {
  var complete = 0, mixed = 0, incomplete = 0
  for seed in 0..200 {
    var rng = random.new(seed)
    report = draw_case(edit rng).report
    match (report.complete.is_empty(), report.incomplete.is_empty()) {
      (false, true) => complete += 1
      (false, false) => mixed += 1
      (true, false) => incomplete += 1
      (true, true) => {}
    }
  }

  expect complete >= 20 and mixed >= 20 and incomplete >= 20
}
