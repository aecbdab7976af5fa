// Lemmas for the claims in report.stet. They put what's known of a plan in its query's terms.

part of completeness

// What `assess` knows once it has the outcome of a plan.
spec data Assessment {
  ledger: Ledger,
  step: Step,
  planned: Planned,
  covered: Map<Text, Region>,
  outcome: Outcome,
}

spec fn Assessment.hold_for(self, words: [Text]) -> Bool {
  @planned.means(@step, @ledger, words)
    and @outcome.is_exact(@planned.plan, @covered)
    and every table: Text, source: Row {
      if @step.reads(table) and @ledger.tables.get(table) is some(fields) {
        lists(@covered, table, source.values(fields)) == @ledger.covers(table, source, words)
      }
    }
}

proof fn in_query_terms(known: Assessment, names: List<Text>) {
  spec ledger = known.ledger
  spec planned = known.planned
  spec missing = known.outcome.missing

  require extends(names, names) and every words: List<Text> {
    if extends(words, names) { known.hold_for(words) }
  }

  require every _, blocks in missing {
    every values: List<Int> { times(blocks, values) <= 1 }
  }

  claim every words: List<Text>, row: Row {
    if extends(words, names) {
      has(known.outcome.incomplete, row.values(planned.fields))
          == ledger.waits(known.step, row, words)
        and planned.can_hold(row) == known.step.can_give(row, ledger, words)
        and if planned.can_hold(row) { row.fits(planned.fields, words) }
    }
  } by {
    incomplete_rows_wait(known, row, words)
  }

  claim every words: List<Text>, table: Text, source: Row {
    if extends(words, names) and ledger.tables.get(table) is some(fields) {
      lists(missing, table, source.values(fields)) == ledger.lacks(known.step, table, source, words)
    }
  } by {
    missing_rows_are_lacked(known, table, source, words)
  }

  claim every table, blocks in missing { ledger.can_have_all(table, blocks, names) } by {
    missing_rows_can_exist(known, table, blocks, names)
  }

  claim every words: List<Text> {
    if extends(words, names) and any _, blocks in missing { not blocks.is_empty() } {
      any row: Row { ledger.waits(known.step, row, words) }
    }
  } by {
    something_waits(known, words)
  }
}

proof fn missing_rows_can_exist(known: Assessment, table: Text, blocks: Region, names: List<Text>) {
  require extends(names, names) and every words: List<Text> {
    if extends(words, names) { known.hold_for(words) }
  }

  require known.outcome.missing.get(table) == blocks
    and every values: List<Int> { times(blocks, values) <= 1 }
  claim known.ledger.can_have_all(table, blocks, names)

  prove every block in blocks {
    known.ledger.tables.get(table) is some(fields) and block.size == fields.size
  } by {
    missing_rows_have_names(known, table, corner(block), names)
  }

  prove every words: List<Text>, row: Row {
    if extends(words, names)
        and known.ledger.tables.get(table) is some(fields)
        and has(blocks, row.values(fields)) {
      known.ledger.can_have(table, row, words)
    }
  } by {
    missing_rows_are_lacked(known, table, row, words)
  }
}

proof fn slices_in_query_terms(
  ledger: Ledger,
  step: Step,
  missing: Map<Text, Region>,
  slices: Map<Text, Region>,
  names: List<Text>,
) {
  require every table: Text { slices.has(table) == missing.has(table) }
  require every table, blocks in slices {
    ledger.are_slices_for(table, blocks, missing[table], names)
  }

  require every words: List<Text>, table: Text, source: Row {
    if extends(words, names) and ledger.tables.get(table) is some(fields) {
      lists(missing, table, source.values(fields)) == ledger.lacks(step, table, source, words)
    }
  }

  claim every words: List<Text>, table: Text, source: Row {
    if extends(words, names)
        and ledger.tables.get(table) is some(fields)
        and source.fits(fields, words) {
      ledger.is_asked_rightly(
        step,
        table,
        source,
        times(slices.get(table) else [], source.values(fields)),
        words,
      )
    }
  } by {
    if ledger.tables.get(table) is some(fields) and slices.get(table) is some(blocks) {
      unfold ledger.may_ask(
        table,
        source,
        times(blocks, source.values(fields)),
        missing[table],
        words,
      )
    }
  }
}

// Sums up what `assess` claims of a row that's in this many deliveries.
spec fn Ledger.is_asked_rightly(
  self,
  step: Step,
  table: Text,
  source: Row,
  count: Int,
  words: [Text],
) -> Bool {
  0 <= count <= Int(@lacks_one_like(step, table, source, words))
    and (if @lacks_all_like(step, table, source, words) {
      count == Int(@lacks_one_like(step, table, source, words))
    })
    and if @can_have(table, source, words) { count == Int(@lacks(step, table, source, words)) }
}

proof fn source_by_name(
  known: Assessment,
  row: Row,
  table: Text,
  values: List<Int>,
  words: List<Text>,
) {
  require known.hold_for(words) and known.planned.draws_on(row, table, values)
  claim known.ledger.tables.get(table) is some(fields) and any source: Row {
    source.values(fields) == values
      and known.step.depends_on(row, table, source, known.ledger, words)
  }

  if known.ledger.tables.get(table) is some(fields) { names_for(values, fields) }
}

proof fn row_by_name(known: Assessment, values: List<Int>, table: Text, source: List<Int>) {
  require draws_on(known.planned.plan, values, table, source)
  claim any row: Row { known.planned.draws_on(row, table, source) }

  names_for(values, known.planned.fields)
}

proof fn incomplete_rows_wait(known: Assessment, row: Row, words: List<Text>) {
  require known.hold_for(words)
  claim has(known.outcome.incomplete, row.values(known.planned.fields))
    == known.ledger.waits(known.step, row, words)

  prove every table: Text, values: List<Int> {
    if known.planned.draws_on(row, table, values) and not lists(known.covered, table, values) {
      known.ledger.waits(known.step, row, words)
    }
  } by {
    source_by_name(known, row, table, values, words)
  }
}

proof fn missing_rows_are_lacked(known: Assessment, table: Text, source: Row, words: List<Text>) {
  require known.hold_for(words)
  claim if known.ledger.tables.get(table) is some(fields) {
    lists(known.outcome.missing, table, source.values(fields))
      == known.ledger.lacks(known.step, table, source, words)
  }

  unfold known.planned.means(known.step, known.ledger, words)
  if known.ledger.tables.get(table) is some(fields) {
    prove every values: List<Int> {
      if draws_on(known.planned.plan, values, table, source.values(fields)) {
        any row: Row {
          known.step.depends_on(row, table, source, known.ledger, words)
        }
      }
    } by {
      row_by_name(known, values, table, source.values(fields))
    }
  }
}

proof fn missing_rows_have_names(
  known: Assessment,
  table: Text,
  values: List<Int>,
  words: List<Text>,
) {
  require known.hold_for(words) and lists(known.outcome.missing, table, values)
  claim known.ledger.tables.get(table) is some(fields) and any source: Row {
    source.values(fields) == values
      and source.fits(fields, words)
      and known.ledger.lacks(known.step, table, source, words)
  }

  prove any row: Row { known.planned.draws_on(row, table, values) } by {
    prove every coded: List<Int> {
      if draws_on(known.planned.plan, coded, table, values) {
        any row: Row { known.planned.draws_on(row, table, values) }
      }
    } by {
      row_by_name(known, coded, table, values)
    }
  }

  prove every row: Row {
    if known.planned.draws_on(row, table, values) {
      known.ledger.tables.get(table) is some(fields) and any source: Row {
        source.values(fields) == values
          and source.fits(fields, words)
          and known.ledger.lacks(known.step, table, source, words)
      }
    }
  } by {
    source_by_name(known, row, table, values, words)
  }
}

proof fn missing_blocks_are_lacked(
  known: Assessment,
  table: Text,
  block: Block,
  words: List<Text>,
) {
  require known.hold_for(words)
    and known.outcome.missing.get(table) is some(blocks)
    and blocks.has(block)
  claim any row: Row { known.ledger.waits(known.step, row, words) }

  missing_rows_have_names(known, table, corner(block), words)
}

proof fn something_waits(known: Assessment, words: List<Text>) {
  require known.hold_for(words) and any _, blocks in known.outcome.missing { not blocks.is_empty() }
  claim any row: Row { known.ledger.waits(known.step, row, words) }

  prove every table, blocks in known.outcome.missing {
    if not blocks.is_empty() {
      any row: Row { known.ledger.waits(known.step, row, words) }
    }
  } by {
    missing_blocks_are_lacked(known, table, blocks[0], words)
  }
}

proof fn overlaps_by_name(report: Report, asked: Block, conditions: [Condition]) {
  spec fields = report.fields
  spec names = report.codebook.names

  claim every words: List<Text> {
    if extends(words, names) and selects(asked, conditions, fields, words) {
      region.share_a_row(report.incomplete_rows.blocks, asked)
          == has_such_row(report.incomplete, conditions, fields, words)
        and region.share_a_row(report.complete_rows.blocks, asked)
          == has_such_row(report.complete, conditions, fields, words)
    }
  } by {
    shared_row_by_name(
      report.incomplete, report.incomplete_rows, asked, conditions, fields, names, words,
    )
    shared_row_by_name(
      report.complete, report.complete_rows, asked, conditions, fields, names, words,
    )
  }
}

proof fn shared_row_by_name(
  parts: [Part],
  index: Index,
  asked: Block,
  conditions: [Condition],
  fields: [Field],
  names: [Text],
  words: List<Text>,
) {
  spec blocks = index.blocks

  require are_distinct(fields) and describes(parts, blocks, fields, names)
  require extends(words, names) and selects(asked, conditions, fields, words)

  claim region.share_a_row(blocks, asked) == has_such_row(parts, conditions, fields, words)

  prove every values: List<Int> {
    if has(blocks, values) and holds(asked, values) {
      has_such_row(parts, conditions, fields, words)
    }
  } by {
    names_for(values, fields)
  }
}
