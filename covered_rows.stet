// Works out which rows of each table the statements cover.

part of completeness

// Returns the rows that statements cover, for each of these tables.
fn Codebook.covered_rows(edit self, ledger: Ledger, tables: Set<Text>) -> Map<Text, Region> {
  claim extends(@names, old @names)
  claim every words: List<Text>, table: Text, source: Row {
    if extends(words, @names) and tables.has(table) and ledger.tables.get(table) is some(fields) {
      lists(result, table, source.values(fields)) == ledger.covers(table, source, words)
    }
  }

  var covered = Map<Text, Region>()
  for table in tables {
    invariant every _, blocks in covered { blocks.is_empty() }

    covered[table] = []
  }

  var by_scope = @blocks_by_scope(ledger, tables)
  spec all = by_scope
  spec names = @names
  for scope, edit blocks in by_scope {
    invariant extends(@names, old @names)
      and extends(@names, names)
      and every table: Text { covered.has(table) == tables.has(table) }
    invariant every words: List<Text>, table: Text, source: Row {
      if extends(words, @names) and tables.has(table) and ledger.tables.get(table) is some(fields) {
        lists(covered, table, source.values(fields)) == any done, rows in all {
          not _rest.has(done)
            and done.table == table
            and has(rows, source.values(fields))
            and source.meets(done.limits(ledger.limits), words)
        }
      }
    }

    prove all.get(scope) == blocks
    spec before = covered
    limits = ledger.limits.get(scope)
    rows = @limited(replace(edit blocks, []), limits, ledger.tables[scope.table])
    spec added = rows
    covered[scope.table].append(rows)
    prove every table: Text, row: List<Int> {
      lists(covered, table, row)
        == (lists(before, table, row) or (table == scope.table and has(added, row)))
    }
  }

  proof covered_by_scope(ledger, all, tables, names)
  covered
}

// Returns the rows that meet the statements' own conditions, for each scope in these tables.
fn Codebook.blocks_by_scope(edit self, ledger: Ledger, tables: Set<Text>) -> Map<Scope, Region> {
  claim extends(@names, old @names)
  claim every scope, _ in result {
    tables.has(scope.table) and scope.suits(ledger.tables, ledger.limits)
  }

  claim every words: List<Text> {
    if extends(words, @names) { ledger.has_blocks(result, tables, words) }
  }

  var by_scope = Map<Scope, Region>()
  for _, statement in ledger.standing {
    invariant extends(@names, old @names) and every scope, _ in by_scope {
      tables.has(scope.table) and scope.suits(ledger.tables, ledger.limits)
    }

    invariant every words: List<Text>, scope: Scope, source: Row {
      if extends(words, @names)
          and tables.has(scope.table)
          and ledger.tables.get(scope.table) is some(fields) {
        (by_scope.get(scope) is some(blocks) and has(blocks, source.values(fields)))
          == any id, earlier in ledger.standing {
            not _rest.has(id) and earlier.scope == scope and source.meets(earlier.conditions, words)
          }
      }
    }

    if not tables.has(statement.scope.table) { continue }

    block = @block(statement.conditions, ledger.tables[statement.scope.table])
    by_scope.get_or_insert(statement.scope, []).push(block)
  }

  by_scope
}

// Returns the rows that also meet the limits. Those can be long, so blocks are joined first.
fn Codebook.limited(
  edit self,
  take blocks: Region,
  limits: [Condition],
  fields: [Field],
) -> Region {
  proved require can_ask(limits, fields)
  claim extends(@names, old @names)
  claim every words: List<Text>, row: Row {
    if extends(words, @names) {
      has(result, row.values(fields))
        == (has(old blocks, row.values(fields)) and row.meets(limits, words))
    }
  }

  if limits.is_empty() { return blocks }

  region.cropped(region.compacted(blocks, fields.size), @block(limits, fields))
}

// Joins the covered blocks before they're cut, if that's likely to pay. It changes no row.
//
// Facts cut a table, and any that's joined to it, along fields that its statements may not mention,
// and each piece would have to go through all of those statements. But joining takes a pass for
// each field, which in a wide table costs far more than cutting once. So a ledger with no facts
// skips it.
fn Ledger.prepared_for_cutting(self, take covered: Map<Text, Region>) -> Map<Text, Region> {
  claim every table: Text, row: List<Int> {
    lists(result, table, row) == lists(old covered, table, row)
  }

  if @standing_facts.is_empty() { return covered }

  for table, edit blocks in covered {
    blocks = region.compacted(replace(edit blocks, []), @tables[table].size)
  }

  covered
}
