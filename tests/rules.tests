// The rules in NOTES.md, tried on random tables, statements, facts and queries.
import completeness {
  Allowed, Condition, Delivery, Fact, Ledger, Part, Problem, Report, Statement, Status, equals,
  rows_of,
}
import random { Rng }
import ./model { Row, TableRow, field_names, is_category, meets, words }
import ./samples {
  Sample, draw_conditions, draw_fact, draw_query, draw_statements, with_drawn_facts,
}
import ./worlds { World, WorldKind, draw_world, record_fact }

type Case { world: World, statements: List<Statement>, sample: Sample, report: Report }

fn draw_case(edit rng: Rng, kind: WorldKind, has_facts: Bool) -> Case {
  var world = draw_world(edit rng, kind)
  if has_facts { world = with_drawn_facts(edit rng, world) }

  statements = draw_statements(edit rng, world)
  sample = draw_query(edit rng, world, rng.between(1, 4))
  Case { report: world.ledger_with(statements).assess(sample.query), world, statements, sample }
}

fn Case.covers(self, each: TableRow) -> Bool {
  @statements.any(
    statement => statement.table == each.table and meets(each.row, statement.conditions)
  )
}

fn Case.times_needed(self, each: TableRow) -> Int { times_asked(@report.needed, each) }

fn times_asked(deliveries: [Delivery], each: TableRow) -> Int {
  deliveries.count(
    delivery => delivery.table == each.table and meets(each.row, delivery.conditions)
  )
}

fn Case.names_set_field(self, delivery: Delivery) -> Bool {
  delivery.conditions.any(condition => @world.sets(delivery.table, condition.field))
}

fn times_in(parts: [Part], row: Row) -> Int { parts.count(each => meets(row, each.conditions)) }

fn same_answers(a: Report, b: Report) -> Bool {
  a.complete == b.complete and a.incomplete == b.incomplete and a.needed == b.needed
}

test "rows that no statement covers never change a complete part" (seed: u32) {
  var rng = random.new(seed)
  case = draw_case(edit rng, each(WorldKind.all), has_facts: each(false, true))
  arrived = case.world.rows.filter(each => case.covers(each) and rng.chance(0.7))
  late = case.world.rows.filter(each => not case.covers(each) and rng.chance(0.7))

  before = model.run(case.sample.expression, arrived, :counted)
  after = model.run(case.sample.expression, arrived + late, :counted)
  for row in before.keys() + after.keys() {
    if before.get(row)?.copies != after.get(row)?.copies {
      expect times_in(case.report.complete, row) == 0 and not case.report.is_complete()
    }
  }
}

test "a report is exactly what tracing every possible row gives" (seed: u32) {
  check_by_tracing(seed, each(WorldKind.all), has_facts: each(false, true))
}

// A slip that needs a long list or a wide table shows in only a few cases out of a hundred.
test "the same holds for many more cases" {
  set_time_limit(120s)
  (kind, has_facts) = (each(WorldKind.all), each(false, true))
  for seed in 0..500 { check_by_tracing(u32(seed), kind, has_facts) }
}

fn check_by_tracing(seed: u32, kind: WorldKind, has_facts: Bool) {
  var rng = random.new(seed)
  case = draw_case(edit rng, kind, has_facts)
  asked = draw_conditions(edit rng, case.world, case.sample)

  var matters = Set<Size>(), status = Status.outside
  possible = model.run(case.sample.expression, case.world.rows, :every_value)
  for row, origin in possible {
    is_complete = origin.sources.all(at => case.covers(case.world.rows[at]))
    expect times_in(case.report.complete, row) == Int(is_complete)
    expect times_in(case.report.incomplete, row) == Int(not is_complete)

    matters.add_all(origin.sources)
    if meets(row, asked) and status != :incomplete {
      status = if is_complete { :complete } else { :incomplete }
    }
  }

  expect case.report.status_of(asked) == status
  expect case.report.is_complete() == matters.all(at => case.covers(case.world.rows[at]))
  for at, each in case.world.rows {
    expect case.times_needed(each) == Int(matters.has(at) and not case.covers(each))
  }

  if not has_facts { return }

  // Deliveries may match a row that breaks a fact, but still don't overlap.
  expect case.world.ruled_out.all(each => case.times_needed(each) <= 1)

  // No part has a row that only such rows could give.
  parts = case.report.complete + case.report.incomplete
  for row, _ in model.run(case.sample.expression, case.world.declared_rows(), :every_value) {
    expect times_in(parts, row) == Int(possible.has(row))
  }
}

test "deliveries leave out the fields that facts set, wherever they can" (seed: u32) {
  _ = check_short_form(seed, each(WorldKind.all))
}

test "the same holds for many more cases, some of which have to keep a field" {
  set_time_limit(120s)
  kind = each(WorldKind.all)
  var short = 0, long = 0
  for seed in 0..500 {
    counts = check_short_form(u32(seed), kind)
    short += Int(counts.0 > 0)
    long += Int(counts.1 > 0)
  }

  expect short >= 50 and long >= 10
}

// Returns how many deliveries of tables with facts name no field that facts set, and how many do.
fn check_short_form(seed: u32, kind: WorldKind) -> (Int, Int) {
  var rng = random.new(seed), matters = Set<Size>()
  case = draw_case(edit rng, kind, has_facts: true)

  // A fact can tell 0 from the numbers below it, which the model's rows can't, so none are
  // declared.
  world = World { ..case.world, has_open_ends: false }
  report = world.ledger_with(case.statements).assess(case.sample.query)
  for _, origin in model.run(case.sample.expression, world.rows, :every_value) {
    matters.add_all(origin.sources)
  }

  var needed = Set<TableRow>(), unwanted = List<TableRow>()
  for at, each in world.rows {
    if matters.has(at) and not case.covers(each) {
      needed.add(world.combination(each))
    } else {
      unwanted.push(each)
    }
  }

  // The combinations whose rows are all needed are asked for as if there were no other fields.
  clashing = needed.intersection(Set.of(unwanted.map(each => world.combination(each))))
  short = report.needed.filter(delivery => not case.names_set_field(delivery))
  expect short == world.deliveries_without_set_fields(needed.difference(clashing).keys())

  // The other deliveries are for the other needed combinations.
  long = report.needed.filter(delivery => case.names_set_field(delivery))
  asked = world.declared_rows().filter(each => times_asked(long, each) > 0)
  expect Set.of(asked.map(each => world.combination(each))) == clashing

  // Each of those keeps a field only if it would otherwise ask for a row that isn't needed.
  for combination in clashing {
    rows = asked.filter(each => world.combination(each) == combination)
    deliveries = long.filter(delivery => rows.any(each => times_asked([delivery], each) > 0))
    for kept in deliveries.flat_map(delivery => delivery.conditions) {
      if not world.sets(combination.table, kept.field) { continue }

      wider = deliveries.map(delivery => Delivery {
        ..delivery,
        conditions: delivery.conditions.filter(condition => condition.field != kept.field),
      })

      expect unwanted.any(
        each => world.combination(each) == combination and times_asked(wider, each) > 0
      )
    }
  }

  (short.count(delivery => world.facts.any(fact => fact.table == delivery.table)), long.size)
}

test "a result accepts just the fields and values that it should" (seed: u32) {
  var rng = random.new(seed)
  case = draw_case(edit rng, each(WorldKind.all), has_facts: each(false, true))
  for field, name in field_names {
    for value, word in words {
      text = equals(name, word)
      number = Condition { field: name, allowed: :within([samples.interval(value, value)]) }
      (condition, other_kind) = if is_category(field) { (text, number) } else { (number, text) }
      column = case.sample.column(field) else {
        expect case.report.status_of([condition]) fails :unknown_field(name)
        continue
      }

      expect case.report.status_of([other_kind]) fails :wrong_kind(name)
      if column.values.has(value) {
        expect case.report.status_of([condition]) succeeds
      } else if is_category(field) {
        expect case.report.status_of([condition]) fails :unknown_value(name, word)
      } else {
        expect case.report.status_of([condition]) fails :empty_range(name, _)
      }
    }
  }
}

test "the needed deliveries complete a result, and none can be spared" (seed: u32) {
  var rng = random.new(seed)
  check_sparing(draw_case(edit rng, each(WorldKind.all), has_facts: each(false, true)))
}

test "that holds for a delivery that gets shorter once the others have arrived" {
  var rng = random.new(329)
  check_sparing(draw_case(edit rng, :shop, has_facts: true))
}

fn check_sparing(case: Case) {
  var ledger = case.world.ledger_with(case.statements)
  for at, delivery in case.report.needed {
    ledger.record("delivery {at}", delivery.table, delivery.conditions)
  }

  report = ledger.assess(case.sample.query)
  expect report.is_complete() and report.incomplete.is_empty()

  for at, spared in case.report.needed {
    ledger.withdraw("delivery {at}")
    again = ledger.assess(case.sample.query).needed
    ledger.record("delivery {at}", spared.table, spared.conditions)

    // It may have kept a field for the sake of another delivery with the same combination.
    if case.names_set_field(spared) {
      expect not again.is_empty()
      expect case.world.rows.all(each => times_asked(again, each) == times_asked([spared], each))
    } else {
      expect again == [spared]
    }
  }
}

test "withdrawn statements leave no trace, and nor does the order of the others" (seed: u32) {
  var rng = random.new(seed)
  case = draw_case(edit rng, each(WorldKind.all), has_facts: each(false, true))
  mistakes =
    draw_statements(edit rng, case.world).map(each => Statement { ..each, id: "mistake {each.id}" })
  var statements = case.statements + mistakes
  rng.shuffle(edit statements)

  var ledger = case.world.ledger_with(statements)
  _ = ledger.assess(case.sample.query)
  for mistake in mistakes { ledger.withdraw(mistake.id) }
  expect same_answers(ledger.assess(case.sample.query), case.report)
}

test "after any series of changes, a report is that of the statements that stand" (seed: u32) {
  var rng = random.new(seed)
  case = draw_case(edit rng, each(WorldKind.all), has_facts: each(false, true))
  var ledger = case.world.ledger_with([]), standing = List<Statement>()

  // With so few ids, most are used again for a different statement.
  for drawn in case.statements + case.statements {
    statement = Statement { ..drawn, id: "{rng.below(4)}" }
    if standing.any(each => each.id == statement.id) {
      ledger.withdraw(statement.id)
      standing.retain(each => each.id != statement.id)
    }

    if rng.chance(0.7) {
      ledger.record(statement.id, statement.table, statement.conditions)
      standing.push(statement)
    }

    expect ledger.statements() == standing.sorted_by(each => each.id[..])
    expect same_answers(
      ledger.assess(case.sample.query),
      case.world.ledger_with(standing).assess(case.sample.query),
    )
  }
}

fn refusal_of(edit ledger: Ledger, fact: Fact) -> Problem? {
  record_fact(edit ledger, fact) catch problem { return problem }
  none
}

// Records and withdraws facts at random, and returns the ledger's answer to each one.
fn change_facts(edit rng: Rng, world: World, edit ledger: Ledger) -> List<Problem?> {
  var standing = List<Fact>(), answers = List<Problem?>()
  for _ in 0..30 {
    fact = draw_fact(edit rng, world, "fact {rng.below(12)}") else continue
    if standing.any(each => each.id == fact.id) {
      ledger.withdraw(fact.id)
      standing.retain(each => each.id != fact.id)
    }

    answer = refusal_of(edit ledger, fact)
    expect answer == model.refusal(fact, standing, world.rows)
    if answer is none { standing.push(fact) }
    expect ledger.facts() == standing.sorted_by(each => each.id[..])
    answers.push(answer)
  }

  answers
}

test "a fact is refused just when it should be, whatever has been withdrawn" {
  kind = each(WorldKind.all)
  var answers = List<Problem?>()
  for seed in 0..200 {
    var rng = random.new(seed)
    world = draw_world(edit rng, kind)
    var ledger = world.ledger_with([])
    answers.append(change_facts(edit rng, world, edit ledger))
  }

  expect answers.count(answer => answer is none) >= 200
  expect answers.count(answer => answer is some(:contradicts_fact(_))) >= 200
  expect answers.count(answer => answer is some(:circular_field(_))) >= 200
}

test "a table can hold a row with any values of the fields that no fact sets" (seed: u32) {
  var rng = random.new(seed)
  world = draw_world(edit rng, each(WorldKind.all))
  var ledger = world.ledger_with([])
  _ = change_facts(edit rng, world, edit ledger)

  // With no statements, every possible row is in an incomplete part.
  for table in world.tables {
    is_set = field_names.map(
      name => ledger.facts().any(fact => fact.table == table.name and fact.field == name)
    )
    rows = world.rows.filter(each => each.table == table.name).map(each => each.row)
    report = ledger.assess(rows_of(table.name))
    possible = rows.filter(row => times_in(report.incomplete, row) == 1)
    for picked in rows {
      expect possible.any(row => model.all_fields.all(at => is_set[at] or row[at] == picked[at]))
    }
  }
}

test "withdrawn facts leave no trace, and nor does the order of the others" (seed: u32) {
  var rng = random.new(seed)
  case = draw_case(edit rng, each(WorldKind.all), has_facts: false)
  var ledger = case.world.ledger_with(case.statements)
  _ = change_facts(edit rng, case.world, edit ledger)

  var facts = ledger.facts()
  rng.shuffle(edit facts)
  fresh = World { ..case.world, facts }.ledger_with(case.statements)
  expect same_answers(ledger.assess(case.sample.query), fresh.assess(case.sample.query))

  for fact in facts { ledger.withdraw(fact.id) }
  expect same_answers(ledger.assess(case.sample.query), case.report)
}

test "it makes no difference how facts are split" (seed: u32) {
  var rng = random.new(seed)
  case = draw_case(edit rng, each(WorldKind.all), has_facts: true)
  facts = case.world.facts.flat_map(fact => split(fact))
  ledger = World { ..case.world, facts }.ledger_with(case.statements)
  expect same_answers(ledger.assess(case.sample.query), case.report)
}

// Returns a fact for each value or range in the first condition.
fn split(fact: Fact) -> List<Fact> {
  first = fact.conditions.first() else return [fact]
  pieces: List<Allowed> = match first.allowed {
    :one_of(names) => names.map(name => Allowed.one_of([name]))
    :within(intervals) => intervals.map(interval => Allowed.within([interval]))
    :none_of(_) => return [fact]
  }

  // A fact about no rows still sets its field, so dropping it wouldn't be a split.
  if pieces.is_empty() { return [fact] }

  List.filled_by(pieces.size, at => Fact {
    ..fact,
    id: "{fact.id}/{at}",
    conditions: [Condition { field: first.field, allowed: pieces[at] }] + fact.conditions[1..],
  })
}

test "the random cases include every kind of answer" {
  (kind, has_facts) = (each(WorldKind.all), each(false, true))
  var complete = 0, mixed = 0, incomplete = 0
  for seed in 0..200 {
    var rng = random.new(seed)
    report = draw_case(edit rng, kind, has_facts).report
    match (report.complete.is_empty(), report.incomplete.is_empty()) {
      (false, true) => complete += 1
      (false, false) => mixed += 1
      (true, false) => incomplete += 1
      (true, true) => {}
    }
  }

  expect complete >= 20 and mixed >= 20 and incomplete >= 20
}
