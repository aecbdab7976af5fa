// Lemmas for the claims in report.stet. They put what's known of a plan in its query's terms.

part of completeness

// What `assess` knows once it has the outcome of a plan.
spec data Facts {
  ledger: Ledger,
  step: Step,
  planned: Planned,
  covered: Map<Text, Region>,
  outcome: Outcome,
}

spec fn Facts.hold_for(self, words: [Text]) -> Bool {
  @planned.means(@step, @ledger.tables, words)
    and @outcome.is_exact(@planned.plan, @covered)
    and every table: Text, source: Row {
      if @step.reads(table) and @ledger.tables.get(table) is some(fields) {
        lists(@covered, table, source.values(fields)) == @ledger.covers(table, source, words)
      }
    }
}

proof fn in_query_terms(facts: Facts, names: List<Text>) {
  spec ledger = facts.ledger
  spec planned = facts.planned
  spec missing = facts.outcome.missing

  require extends(names, names) and every words: List<Text> {
    if extends(words, names) { facts.hold_for(words) }
  }

  claim every words: List<Text>, row: Row {
    if extends(words, names) {
      has(facts.outcome.incomplete, row.values(planned.fields))
          == ledger.waits(facts.step, row, words)
        and planned.can_hold(row) == facts.step.can_give(row, ledger.tables, words)
        and if planned.can_hold(row) { row.fits(planned.fields, words) }
    }
  } by {
    incomplete_rows_wait(facts, row, words)
  }

  claim every words: List<Text>, table: Text, source: Row {
    if extends(words, names) and ledger.tables.get(table) is some(fields) {
      lists(missing, table, source.values(fields)) == ledger.lacks(facts.step, table, source, words)
    }
  } by {
    missing_rows_are_lacked(facts, table, source, words)
  }

  claim every table: Text, block: Block {
    if missing.get(table) is some(blocks) and blocks.has(block) {
      ledger.tables.get(table) is some(fields) and is_within(block, fields, names)
    }
  } by {
    missing_blocks_are_lacked(facts, table, block, names)
  }

  claim every words: List<Text> {
    if extends(words, names) and any _, blocks in missing { not blocks.is_empty() } {
      any row: Row { ledger.waits(facts.step, row, words) }
    }
  } by {
    something_waits(facts, words)
  }
}

proof fn source_by_name(facts: Facts, row: Row, table: Text, values: List<Int>, words: List<Text>) {
  require facts.hold_for(words) and facts.planned.draws_on(row, table, values)
  claim facts.ledger.tables.get(table) is some(fields) and any source: Row {
    source.values(fields) == values
      and facts.step.depends_on(row, table, source, facts.ledger.tables, words)
  }

  if facts.ledger.tables.get(table) is some(fields) { names_for(values, fields) }
}

proof fn row_by_name(facts: Facts, values: List<Int>, table: Text, source: List<Int>) {
  require draws_on(facts.planned.plan, values, table, source)
  claim any row: Row { facts.planned.draws_on(row, table, source) }

  names_for(values, facts.planned.fields)
}

proof fn incomplete_rows_wait(facts: Facts, row: Row, words: List<Text>) {
  require facts.hold_for(words)
  claim has(facts.outcome.incomplete, row.values(facts.planned.fields))
    == facts.ledger.waits(facts.step, row, words)

  prove every table: Text, values: List<Int> {
    if facts.planned.draws_on(row, table, values) and not lists(facts.covered, table, values) {
      facts.ledger.waits(facts.step, row, words)
    }
  } by {
    source_by_name(facts, row, table, values, words)
  }
}

proof fn missing_rows_are_lacked(facts: Facts, table: Text, source: Row, words: List<Text>) {
  require facts.hold_for(words)
  claim if facts.ledger.tables.get(table) is some(fields) {
    lists(facts.outcome.missing, table, source.values(fields))
      == facts.ledger.lacks(facts.step, table, source, words)
  }

  unfold facts.planned.means(facts.step, facts.ledger.tables, words)
  if facts.ledger.tables.get(table) is some(fields) {
    prove every values: List<Int> {
      if draws_on(facts.planned.plan, values, table, source.values(fields)) {
        any row: Row {
          facts.step.depends_on(row, table, source, facts.ledger.tables, words)
        }
      }
    } by {
      row_by_name(facts, values, table, source.values(fields))
    }
  }
}

proof fn missing_rows_have_names(facts: Facts, table: Text, values: List<Int>, words: List<Text>) {
  require facts.hold_for(words) and lists(facts.outcome.missing, table, values)
  claim facts.ledger.tables.get(table) is some(fields) and any source: Row {
    source.values(fields) == values
      and source.fits(fields, words)
      and facts.ledger.lacks(facts.step, table, source, words)
  }

  prove any row: Row { facts.planned.draws_on(row, table, values) } by {
    prove every coded: List<Int> {
      if draws_on(facts.planned.plan, coded, table, values) {
        any row: Row { facts.planned.draws_on(row, table, values) }
      }
    } by {
      row_by_name(facts, coded, table, values)
    }
  }

  prove every row: Row {
    if facts.planned.draws_on(row, table, values) {
      facts.ledger.tables.get(table) is some(fields) and any source: Row {
        source.values(fields) == values
          and source.fits(fields, words)
          and facts.ledger.lacks(facts.step, table, source, words)
      }
    }
  } by {
    source_by_name(facts, row, table, values, words)
  }
}

proof fn missing_blocks_are_lacked(facts: Facts, table: Text, block: Block, words: List<Text>) {
  require facts.hold_for(words)
    and facts.outcome.missing.get(table) is some(blocks)
    and blocks.has(block)
  claim facts.ledger.tables.get(table) is some(fields) and is_within(block, fields, words)
  claim any row: Row { facts.ledger.waits(facts.step, row, words) }

  missing_rows_have_names(facts, table, corner(block), words)
  if facts.ledger.tables.get(table) is some(fields) {
    prove every at: Size, value: Int {
      if at < fields.size and allows(block[at], value) { fields[at].domain.admits(value, words) }
    } by {
      missing_rows_have_names(facts, table, corner(block).with_item_at(at, value), words)
    }
  }
}

proof fn something_waits(facts: Facts, words: List<Text>) {
  require facts.hold_for(words) and any _, blocks in facts.outcome.missing { not blocks.is_empty() }
  claim any row: Row { facts.ledger.waits(facts.step, row, words) }

  prove every table, blocks in facts.outcome.missing {
    if not blocks.is_empty() {
      any row: Row { facts.ledger.waits(facts.step, row, words) }
    }
  } by {
    missing_blocks_are_lacked(facts, table, blocks[0], words)
  }
}

proof fn overlaps_by_name(report: Report, asked: Block, conditions: [Condition]) {
  spec fields = report.fields
  spec names = report.codebook.names
  claim every words: List<Text> {
    if extends(words, names) and selects(asked, conditions, fields, words) {
      region.share_a_row(report.incomplete_rows, asked)
          == has_such_row(report.incomplete, conditions, fields, words)
        and region.share_a_row(report.complete_rows, asked)
          == has_such_row(report.complete, conditions, fields, words)
    }
  } by {
    shared_row_by_name(
      report.incomplete, report.incomplete_rows, asked, conditions, fields, names, words,
    )
    shared_row_by_name(
      report.complete, report.complete_rows, asked, conditions, fields, names, words,
    )
  }
}

proof fn shared_row_by_name(
  parts: [Part],
  blocks: [Block],
  asked: Block,
  conditions: [Condition],
  fields: [Field],
  names: [Text],
  words: List<Text>,
) {
  require are_distinct(fields) and describes(parts, blocks, fields, names)
  require extends(words, names) and selects(asked, conditions, fields, words)
  claim region.share_a_row(blocks, asked) == has_such_row(parts, conditions, fields, words)

  prove every values: List<Int> {
    if has(blocks, values) and holds(asked, values) {
      has_such_row(parts, conditions, fields, words)
    }
  } by {
    names_for(values, fields)
  }
}
