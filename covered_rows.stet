// Works out which rows of each table the statements cover.

part of completeness

// Returns the rows that statements cover, for each of these tables.
fn Codebook.covered_rows(edit self, ledger: Ledger, tables: Set<Text>) -> Map<Text, Region> {
  claim extends(@names, old @names)
  claim every words: List<Text>, table: Text, source: Row {
    if extends(words, @names) and tables.has(table) and ledger.tables.get(table) is some(fields) {
      lists(result, table, source.values(fields)) == ledger.covers(table, source, words)
    }
  }

  var covered = Map<Text, Region>()
  for table in tables { covered[table] = [] }

  var batches = @blocks_by_limits(ledger, tables)
  spec all = batches
  spec names = @names
  for key, edit blocks in batches {
    invariant extends(@names, old @names)
      and extends(@names, names)
      and every table: Text { covered.has(table) == tables.has(table) }
    invariant every words: List<Text>, table: Text, source: Row {
      if extends(words, @names) and tables.has(table) and ledger.tables.get(table) is some(fields) {
        lists(covered, table, source.values(fields)) == any done, rows in all {
          not _rest.has(done)
            and done.0 == table
            and has(rows, source.values(fields))
            and source.meets(limits_at(ledger.limits, done.1), words)
        }
      }
    }

    (table, position) = key
    limits = limits_in(ledger.limits, position)
    covered[table].append(@limited(replace(edit blocks, []), limits, ledger.tables[table]))
  }

  // Each statement is in the batch for its table and limits.
  prove every words: List<Text>, table: Text, source: Row {
    if extends(words, names) and tables.has(table) and ledger.tables.get(table) is some(fields) {
      ledger.covers(table, source, words) == any key, rows in all {
        key.0 == table
          and has(rows, source.values(fields))
          and source.meets(limits_at(ledger.limits, key.1), words)
      }
    }
  }

  covered
}

// Returns the rows that meet statements' own conditions, for each table and position of limits.
fn Codebook.blocks_by_limits(
  edit self,
  ledger: Ledger,
  tables: Set<Text>,
) -> Map<(Text, Size?), Region> {
  claim extends(@names, old @names)
  claim every key, _ in result { tables.has(key.0) and ledger.has_limits_for(key.0, key.1) }

  claim every words: List<Text>, table: Text, position: Size?, source: Row {
    if extends(words, @names) and tables.has(table) and ledger.tables.get(table) is some(fields) {
      (result.get((table, position)) is some(blocks) and has(blocks, source.values(fields)))
        == any _, statement in ledger.standing {
          statement.table == table
            and statement.limits_at == position
            and source.meets(statement.conditions, words)
        }
    }
  }

  var batches = Map<(Text, Size?), Region>()
  for _, statement in ledger.standing {
    invariant extends(@names, old @names)
      and every key, _ in batches { tables.has(key.0) and ledger.has_limits_for(key.0, key.1) }

    invariant every words: List<Text>, table: Text, position: Size?, source: Row {
      if extends(words, @names) and tables.has(table) and ledger.tables.get(table) is some(fields) {
        (batches.get((table, position)) is some(blocks) and has(blocks, source.values(fields)))
          == any id, earlier in ledger.standing {
            not _rest.has(id)
              and earlier.table == table
              and earlier.limits_at == position
              and source.meets(earlier.conditions, words)
          }
      }
    }

    if not tables.has(statement.table) { continue }

    block = @block(statement.conditions, ledger.tables[statement.table])
    batches.get_or_insert((statement.table, statement.limits_at), []).push(block)
  }

  batches
}

// Returns the rows that also meet the limits. Those can be long, so blocks are joined first.
fn Codebook.limited(
  edit self,
  take blocks: Region,
  limits: [Condition],
  fields: [Field],
) -> Region {
  proved require can_ask(limits, fields)
  claim extends(@names, old @names)
  claim every words: List<Text>, row: Row {
    if extends(words, @names) {
      has(result, row.values(fields))
        == (has(old blocks, row.values(fields)) and row.meets(limits, words))
    }
  }

  if limits.is_empty() { return blocks }

  region.cropped(region.compacted(blocks, fields.size), @block(limits, fields))
}

// Joins the covered blocks before they're cut, if that's likely to pay. It changes no row.
//
// Facts cut a table, and any that's joined to it, along fields that its statements may not mention,
// and each piece would have to go through all of those statements. But joining takes a pass for
// each field, which in a wide table costs far more than cutting once. So a ledger with no facts
// skips it.
fn Ledger.prepared_for_cutting(self, take covered: Map<Text, Region>) -> Map<Text, Region> {
  claim every table: Text, row: List<Int> {
    lists(result, table, row) == lists(old covered, table, row)
  }

  if @standing_facts.is_empty() { return covered }

  for table, edit blocks in covered {
    blocks = region.compacted(replace(edit blocks, []), @tables[table].size)
  }

  covered
}
