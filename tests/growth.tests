// Random ledgers are saved and loaded again and again, while their tables grow.
import completeness { Ledger, Statement, rows_of }
import random
import ./model { TableRow, meets }
import ./samples { draw_statements, with_drawn_facts }
import ./worlds { World, WorldKind, draw_world }

fn reloaded(earlier: Ledger, world: World) -> Ledger {
  var ledger = world.ledger_with([])
  ledger.load(earlier.save())
  ledger
}

fn rows_under(statement: Statement, world: World) -> Set<TableRow> {
  Set.of(
    world.rows.filter(
      each => each.table == statement.table and meets(each.row, statement.conditions)
    )
  )
}

// `covered` has the rows that each statement covered when it was first recorded.
fn check_coverage(ledger: Ledger, world: World, covered: Map<Text, Set<TableRow>>) {
  expect Map.of(ledger.statements(), each => (each.id, rows_under(each, world))) == covered
  for table in world.tables {
    report = ledger.assess(rows_of(table.name))
    for each in world.rows.filter(each => each.table == table.name) {
      expect report.complete.any(done => meets(each.row, done.conditions))
        == covered.any((_, rows) => rows.has(each))
    }
  }
}

test "a statement covers just the rows that it first did, however its table grows" (seed: u32) {
  var rng = random.new(seed), covered = Map<Text, Set<TableRow>>()
  var world = draw_world(edit rng, each(WorldKind.all))
  var ledger = world.ledger_with([])
  for round in 0..3 {
    for drawn in draw_statements(edit rng, world).first_items(4) {
      id = "{round}/{drawn.id}"
      ledger.record(id, drawn.table, drawn.conditions)
      covered[id] = rows_under(drawn, world)
    }

    world = world.grown(edit rng)
    ledger = reloaded(ledger, world)
    check_coverage(ledger, world, covered)
  }
}

test "a ledger whose tables are unchanged loads exactly as it was" (seed: u32) {
  var rng = random.new(seed)
  bare = draw_world(edit rng, each(WorldKind.all))
  earlier = with_drawn_facts(edit rng, bare).ledger_with(draw_statements(edit rng, bare))
  ledger = reloaded(earlier, bare)
  expect ledger.statements() == earlier.statements() and ledger.facts() == earlier.facts()
}
