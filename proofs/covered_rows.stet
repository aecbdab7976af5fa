// Terms and lemmas for the claims in covered_rows.stet.

part of completeness

// Whether each scope in these tables has just the rows that meet its statements' own conditions.
spec fn Ledger.has_blocks(
  self,
  by_scope: Map<Scope, Region>,
  tables: Set<Text>,
  words: [Text],
) -> Bool {
  every scope: Scope, source: Row {
    if tables.has(scope.table) and @tables.get(scope.table) is some(fields) {
      (by_scope.get(scope) is some(blocks) and has(blocks, source.values(fields)))
        == any _, statement in @standing {
          statement.scope == scope and source.meets(statement.conditions, words)
        }
    }
  }
}

proof fn covered_by_scope(
  ledger: Ledger,
  by_scope: Map<Scope, Region>,
  tables: Set<Text>,
  names: List<Text>,
) {
  require every words: List<Text> {
    if extends(words, names) { ledger.has_blocks(by_scope, tables, words) }
  }

  claim every words: List<Text>, table: Text, source: Row {
    if extends(words, names) and tables.has(table) and ledger.tables.get(table) is some(fields) {
      ledger.covers(table, source, words) == any scope, rows in by_scope {
        scope.table == table
          and has(rows, source.values(fields))
          and source.meets(scope.limits(ledger.limits), words)
      }
    }
  } by {
    // Each statement's block is under its scope.
    prove every _, statement in ledger.standing {
      if statement.scope.table == table and source.meets(statement.conditions, words) {
        by_scope.get(statement.scope) is some(rows)
          and has(rows, source.values(ledger.tables[table]))
      }
    }
  }
}
