// What the statements and facts say about one result.

part of completeness

// The rows of a result that meet all the conditions.
pub data Part is Json { conditions: List<Condition> }

// The rows of a table that meet all the conditions. It can be recorded as it is, once they arrive.
// It names a field that facts set only where it would otherwise ask for rows that aren't needed.
pub data Delivery is Json { table: Text, conditions: List<Condition> }

// Each row that the result could hold is in exactly one part, which is complete or incomplete. No
// two deliveries overlap. A report doesn't follow later changes to the ledger.
pub type Report {
  pub readonly complete: List<Part>,
  pub readonly incomplete: List<Part>,
  pub readonly needed: List<Delivery>,
  fields: List<Field>,
  codebook: Codebook,
  complete_rows: Index,
  incomplete_rows: Index,
}
  claim are_distinct(@fields)
  // `status_of` reads the same rows that the parts describe.
  claim describes(@complete, @complete_rows.blocks, @fields, @codebook.names)
  claim describes(@incomplete, @incomplete_rows.blocks, @fields, @codebook.names)

// `outside` means that the result can never hold such rows, as when a filter or a fact rules them
// out. So their absence says nothing about what happened.
pub type Status = complete | incomplete | outside

// Whether the whole result can be trusted.
pub fn Report.is_complete(self) -> Bool { @needed.is_empty() }

// Says whether the result's rows that meet all the conditions can be trusted. If they're complete
// and there are none, then nothing happened there.
pub fn Report.status_of(self, conditions: [Condition]) -> Status fails Problem {
  claim succeeds == can_ask(conditions, @fields)

  // It's incomplete if any such row is in an incomplete part, and outside if none is in any part.
  claim if succeeds {
    any start: List<Text> {
      extends(start, @codebook.names) and every words: List<Text> {
        if extends(words, start) { @has_status(result, conditions, words) }
      }
    }
  }

  check_conditions(conditions, @fields)

  asked = @codebook.look_up_block(conditions, @fields)
  proof overlaps_by_name(self, asked, conditions)
  if @incomplete_rows.overlaps(asked) { return :incomplete }
  if @complete_rows.overlaps(asked) { :complete } else { :outside }
}

// Works out which parts of a query's result are complete, and which deliveries the others need.
pub fn Ledger.assess(self, query: Query) -> Report fails Problem {
  // Nobody is told to trust a row that a late one could change, or left unaware of the late one.
  claim every words: List<Text>, row: Row, table: Text, late: Row {
    if succeeds
        and extends(words, result.codebook.names)
        and query.step.depends_on(row, table, late, self, words)
        and not @covers(table, late, words) {
      not result.is_complete()
        and times_in(result.complete, row, words) == 0
        and times_needed(result.needed, table, late, words) > 0
    }
  }

  // A row that the query could give is in one part, which is incomplete just if the row waits for
  // one that no statement covers. No other row is in any part.
  claim every words: List<Text>, row: Row {
    if succeeds and extends(words, result.codebook.names) and row.fits(result.fields, words) {
      times_in(result.incomplete, row, words) == Int(@waits(query.step, row, words))
        and times_in(result.complete, row, words) + times_in(result.incomplete, row, words)
          == Int(query.step.can_give(row, self, words))
    }
  }

  claim every words: List<Text>, row: Row {
    if succeeds
        and extends(words, result.codebook.names)
        and query.step.can_give(row, self, words) {
      row.fits(result.fields, words)
    }
  }

  // A row that a table can have is in one delivery if it's uncovered and could change the result,
  // or else in none.
  claim every words: List<Text>, table: Text, source: Row {
    if succeeds and extends(words, result.codebook.names) and @can_have(table, source, words) {
      times_needed(result.needed, table, source, words)
        == Int(@lacks(query.step, table, source, words))
    }
  }

  // Even a row that breaks a fact is in one delivery at most, and only if a row with its
  // combination is needed. Whatever it has in the fields that facts set, it is in one if all are.
  claim every words: List<Text>, table: Text, source: Row {
    if succeeds
        and extends(words, result.codebook.names)
        and @tables.get(table) is some(fields)
        and source.fits(fields, words) {
      times_needed(result.needed, table, source, words)
          <= Int(@lacks_one_like(query.step, table, source, words))
        and if @lacks_all_like(query.step, table, source, words) {
          times_needed(result.needed, table, source, words)
            == Int(@lacks_one_like(query.step, table, source, words))
        }
    }
  }

  // Each delivery can be recorded as it is.
  claim if succeeds {
    every delivery in result.needed { can_state(@tables, delivery.table, delivery.conditions) }
  }

  // The whole result is complete just if none of its rows waits.
  claim every words: List<Text> {
    if succeeds and extends(words, result.codebook.names) {
      result.is_complete() == every row: Row { not @waits(query.step, row, words) }
    }
  }

  var tables = Set<Text>()
  query.step.add_tables(edit tables)
  var planner = Planner { ledger: self, codebook: Codebook.for_tables(self, tables) }
  planned = planner.plan(query.step)

  var codebook = take planner.codebook
  covered = @prepared_for_cutting(codebook.covered_rows(self, tables))
  outcome = flow.outcome(planned.plan, covered)
  proof in_query_terms(
    Assessment { ledger: self, step: query.step, planned, covered, outcome },
    codebook.names,
  )

  fields = take planned.fields
  Outcome { complete, incomplete, missing } = take outcome
  spec lacked = missing
  slices = codebook.slices_by_table(self, missing)
  proof slices_in_query_terms(self, query.step, lacked, slices, codebook.names)
  Report {
    complete: codebook.parts(complete, fields),
    incomplete: codebook.parts(incomplete, fields),
    needed: @deliveries(slices, codebook),
    complete_rows: Index.of(complete, fields.size),
    incomplete_rows: Index.of(incomplete, fields.size),
    fields,
    codebook,
  }
}

fn Codebook.parts(self, blocks: [Block], fields: [Field]) -> List<Part> {
  proved require have_width(blocks, fields.size)
  claim every words: List<Text>, row: Row {
    if extends(words, @names) and row.fits(fields, words) {
      times_in(result, row, words) == times(blocks, row.values(fields))
    }
  }

  @describe(blocks, fields).map(conditions => Part { conditions })
}

Part is Shown {
  fn text(self) -> Text { conditions_text(@conditions) }
}

Delivery is Shown {
  fn text(self) -> Text { "{name_text(@table)}: {conditions_text(@conditions)}" }
}

// The claims above are written in these terms, and those of meaning.stet.

// Whether the parts and the blocks have the same rows.
spec fn describes(parts: [Part], blocks: [Block], fields: [Field], names: [Text]) -> Bool {
  have_width(blocks, fields.size) and every words: List<Text>, row: Row {
    if extends(words, names) {
      has(blocks, row.values(fields))
        == (row.fits(fields, words) and times_in(parts, row, words) > 0)
    }
  }
}
