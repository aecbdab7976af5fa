// Terms and lemmas for the claims in saving.stet.

part of completeness

spec fn Saved.is_of(self, ledger: Ledger) -> Bool {
  (every id: Text, table: Text, row: Row, words: List<Text> {
    @says(id, table, row, words) == ledger.says(id, table, row, words)
  }) and every fact: Fact { @facts.has(fact) == ledger.has_fact(fact) }
}

spec fn Saved.says(self, id: Text, table: Text, row: Row, words: [Text]) -> Bool {
  @fits(table, row, words) and any batch in @batches { batch.says(id, table, row, words) }
}

spec fn Saved.fits(self, table: Text, row: Row, words: [Text]) -> Bool {
  @tables.get(table) is some(fields) and row.fits(fields, words)
}

spec fn Batch.says(self, id: Text, table: Text, row: Row, words: [Text]) -> Bool {
  @table == table and row.meets(@limits, words) and any_says(@statements, id, row, words)
}

spec fn any_says(entries: [Entry], id: Text, row: Row, words: [Text]) -> Bool {
  any entry in entries { entry.id == id and row.meets(entry.conditions, words) }
}

spec fn Ledger.differs_only_in_statements(self, other: Ledger) -> Bool {
  identical(@tables, other.tables) and identical(@standing_facts, other.standing_facts)
}

// Whether each field was there before, with no other values, and so the rows from then still fit.
spec fn grew_from(fields: [Field], before: [Field]) -> Bool {
  (every field in fields { has_field(before, field.name) }) and every was in before {
    any field in fields {
      field.name == was.name and field.domain.grew_from(was.domain)
    }
  }
}

spec fn Domain.grew_from(self, before: Domain) -> Bool {
  match before {
    :listed(earlier) => self is :listed(values) and every name in earlier { values.has(name) }
    :any_text => self is :any_text
    :numbers(earlier) =>
      self is :numbers(bounds) and bounds.low <= earlier.low and earlier.high <= bounds.high
  }
}

// Whether the batches have just the statements that stand, each with its limits.
spec fn Ledger.has_batches(self, batches: [Batch]) -> Bool {
  (every id, statement in @standing {
    any batch in batches {
      any entry in batch.statements {
        entry.id == id and statement.is_kept_as(entry, batch, @limits)
      }
    }
  })
    and every batch in batches {
      every entry in batch.statements {
        @standing.get(entry.id) is some(statement) and statement.is_kept_as(entry, batch, @limits)
      }
    }
}

spec fn Standing.is_kept_as(self, entry: Entry, batch: Batch, limits: SharedLimits) -> Bool {
  batch.table == @scope.table
    and batch.limits == @scope.limits(limits)
    and entry.conditions == @conditions
}

proof fn says_the_same(saved: Saved, ledger: Ledger) {
  require ledger.has_batches(saved.batches) and every batch in saved.batches {
    identical(saved.tables.get(batch.table), ledger.tables.get(batch.table))
  }

  claim every id: Text, table: Text, row: Row, words: List<Text> {
    saved.says(id, table, row, words) == ledger.says(id, table, row, words)
  }
}

// `saved` is what a reader made of the text.
proof fn read_as_written(text: Text, saved: Saved) {
  require every written: Saved {
    if json.spells(text, written) { json.is_copy(saved, written) }
  }

  claim every ledger: Ledger {
    if ledger.is_saved_in(text) { saved.is_of(ledger) }
  } by {
    prove every written: Saved {
      if json.spells(text, written) and written.is_of(ledger) { saved.is_of(ledger) }
    } by {
      copies_say_the_same(saved, written)
    }
  }
}

proof fn copies_say_the_same(a: Saved, b: Saved) {
  require json.is_copy(a, b)
  claim a.facts == b.facts
  claim every id: Text, table: Text, row: Row, words: List<Text> {
    a.says(id, table, row, words) == b.says(id, table, row, words)
  } by {
    prove a.batches == b.batches
    prove a.tables == b.tables
    prove a.fits(table, row, words) == b.fits(table, row, words)
  }
}

// With the limits that they need, the entries cover just the rows that they did `before`.
proof fn limited_to_saved_rows(
  earlier: [Condition],
  limits: [Condition],
  entries: [Entry],
  growths: [Growth],
  needed: [Size],
  before: [Field],
  fields: [Field],
) {
  require are_distinct(fields) and grew_from(fields, before)
  require every row: Row, words: List<Text> {
    row.meets(limits, words) == (row.meets(earlier, words) and row.keeps_to(growths, needed, words))
  }

  require every row: Row, words: List<Text> {
    if row.fits(fields, words) and row.meets(earlier, words) {
      (every growth in growths { growth.is_exact_for(row, words) })
        and row.fits(before, words) == every growth in growths { row.meets([growth.limit], words) }
    }
  }

  require every entry in entries {
    every at, growth in growths { needed.has(at) or growth.is_avoided_by(entry.conditions) }
  }

  claim every id: Text, row: Row, words: List<Text> {
    if any_says(entries, id, row, words) {
      (row.fits(fields, words) and row.meets(limits, words))
        == (row.fits(before, words) and row.meets(earlier, words))
    }
  }
}
