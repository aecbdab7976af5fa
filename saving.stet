// Saves a ledger with what its tables declared, so that it can be loaded after they have grown.

part of completeness

// `tables` has those that the statements and facts are about.
data Saved { tables: Tables, batches: List<Batch>, facts: List<Fact> }

Saved is Json { is_saved = true }
Field is Json

// The statements that share a scope, as they're saved.
data Batch { table: Text, limits: List<Condition>, statements: List<Entry> }

data Entry { id: Text, conditions: List<Condition> }

// Returns the statements and facts that stand as JSON, with the declarations of their tables.
pub fn Ledger.save(self) -> Text {
  claim @is_saved_in(result)

  json.encode(@saved())
}

// Adds the statements and facts that `save` wrote. Their tables have to be declared first, and may
// have gained values. Each statement covers just the rows that it did when it was saved.
pub fn Ledger.load(edit self, text: Str) fails Problem {
  // Each statement covers the rows that it did in either ledger, and no others.
  claim every earlier: Ledger, id: Text, table: Text, row: Row, words: List<Text> {
    if succeeds and earlier.is_saved_in(text) {
      @says(id, table, row, words)
        == ((old self).says(id, table, row, words) or earlier.says(id, table, row, words))
    }
  }

  // The facts are those of both, as they were written.
  claim every earlier: Ledger, fact: Fact {
    if succeeds and earlier.is_saved_in(text) {
      @has_fact(fact) == ((old self).has_fact(fact) or earlier.has_fact(fact))
    }
  }

  claim identical(@tables, old @tables) and if fails { identical(self, old self) }

  saved = json.decode_saved<Saved>(text) catch e { fail :unreadable("{e}") }
  proof read_as_written(text, saved)
  self = @with_saved(saved)
}

fn Ledger.saved(self) -> Saved {
  claim result.is_of(self)

  (batches, facts) = (@batches(), @facts())
  in_use = Set.of(batches.map(batch => batch.table) + facts.map(fact => fact.table))
  var tables = copy @tables
  tables.retain((name, _) => in_use.has(name))

  saved = Saved { tables, batches, facts }
  proof says_the_same(saved, self)
  saved
}

// They go in order of their ids, so that what's saved doesn't show what was withdrawn.
fn Ledger.batches(self) -> List<Batch> {
  claim @has_batches(result)

  var by_scope = Map<Scope, List<Entry>>()
  ids = @standing.keys().sorted()
  for at, id in ids {
    invariant every scope, entries in by_scope {
      every entry in entries {
        @standing.get(entry.id) is some(found)
          and found.scope == scope
          and found.conditions == entry.conditions
      }
    }

    invariant every done in ids[..at] {
      by_scope.get(@standing[done].scope) is some(entries)
        and any entry in entries { entry.id == done }
    }

    each = @standing[id]
    by_scope.get_or_insert(each.scope, []).push(Entry { id, conditions: each.conditions })
  }

  batches = by_scope.map((scope, statements) => {
    Batch { table: scope.table, limits: @limits.get(scope), statements }
  })

  prove every scope, entries in by_scope {
    any batch in batches {
      batch.table == scope.table
        and batch.limits == scope.limits(@limits)
        and identical(batch.statements, entries)
    }
  }

  prove every id, statement in @standing {
    ids.has(id)
      and by_scope.get(statement.scope) is some(entries)
      and any entry in entries { entry.id == id and entry.conditions == statement.conditions }
  }

  batches
}

// This works on a copy, so that a refusal changes nothing.
fn Ledger.with_saved(self, saved: Saved) -> Ledger fails Problem {
  claim if succeeds { identical(result.tables, @tables) }
  claim every id: Text, table: Text, row: Row, words: List<Text> {
    if succeeds {
      result.says(id, table, row, words)
        == (@says(id, table, row, words) or saved.says(id, table, row, words))
    }
  }

  claim every fact: Fact {
    if succeeds {
      result.has_fact(fact) == (@has_fact(fact) or saved.facts.has(fact))
    }
  }

  for table, before in saved.tables {
    invariant every name, was in saved.tables {
      _rest.has(name) or (@tables.get(name) is some(fields) and grew_from(fields, was))
    }

    if not have_grown(@fields_of(table), before) { fail :changed_table(table) }
  }

  var ledger = copy self
  for at, batch in saved.batches {
    invariant every id: Text, table: Text, row: Row, words: List<Text> {
      ledger.says(id, table, row, words)
        == (@says(id, table, row, words) or any done in saved.batches[..at] {
          saved.fits(table, row, words) and done.says(id, table, row, words)
        })
    }

    ledger.load_batch(batch, saved.fields_of(batch.table))
  }

  ledger.load_facts(saved)
  ledger
}

fn Ledger.load_facts(edit self, saved: Saved) fails Problem {
  claim identical(self, Ledger { ..old self, standing_facts: @standing_facts })
  claim every fact: Fact {
    if succeeds {
      @has_fact(fact) == ((old self).has_fact(fact) or saved.facts.has(fact))
    }
  }

  for at, fact in saved.facts {
    invariant every each: Fact {
      @has_fact(each) == ((old self).has_fact(each) or saved.facts[..at].has(each))
    }

    // Without its table's fields, a change to that table would have gone unnoticed.
    _ = saved.fields_of(fact.table)
    @record_fact(fact.id, fact.table, fact.conditions, fact.field, fact.value)
  }
}

fn Saved.fields_of(self, table: Str) -> [Field] fails Problem {
  claim if succeeds {
    @tables.get(table) is some(fields) and identical(result, fields)
  }

  @tables.get(table) else fail :unreadable("it lacks the fields of {name_text(table)}")
}

// Whether the fields are those from `before`, and have at least the same values.
fn have_grown(fields: [Field], before: [Field]) -> Bool {
  claim result == grew_from(fields, before)

  fields.all(field => position_of(before, field.name) is not none)
    and before.all(
      was => fields.any(field => field.name == was.name and field.domain.has_grown_from(was.domain))
    )
}

fn Domain.has_grown_from(self, before: Domain) -> Bool {
  claim result == @grew_from(before)

  match (self, before) {
    (:listed(values), :listed(earlier)) => values.has_all(earlier)
    (:any_text, :any_text) => true
    (:numbers(bounds), :numbers(earlier)) => bounds.spans(earlier)
    else => false
  }
}

// Records a batch whose table had the fields `before`. Its statements may need different limits
// now, so it's split into groups that need the same.
fn Ledger.load_batch(edit self, batch: Batch, before: [Field]) fails Problem {
  proved require @tables.get(batch.table) is some(fields) and grew_from(fields, before)
  claim @differs_only_in_statements(old self)
  claim every id: Text, table: Text, row: Row, words: List<Text> {
    if succeeds {
      @says(id, table, row, words)
        == ((old self).says(id, table, row, words)
          or (row.fits(before, words) and batch.says(id, table, row, words)))
    }
  }

  spec fields = (old @tables)[batch.table]
  growths = growths_since(before, @fields_of(batch.table))
    .filter(growth => not growth.is_left_out_by(batch.limits))
  groups = batch.statements.group_by(entry => needing_limits(growths, entry.conditions))
  for needed, entries in groups {
    invariant @differs_only_in_statements(old self)
    invariant every id: Text, table: Text, row: Row, words: List<Text> {
      @says(id, table, row, words)
        == ((old self).says(id, table, row, words)
          or (table == batch.table
            and row.fits(before, words)
            and row.meets(batch.limits, words)
            and any key, done in groups { not _rest.has(key) and any_says(done, id, row, words) }))
    }

    prove every entry in entries { needed == needing_limits(growths, entry.conditions) }
    limits = with_limits(batch.limits, growths, needed)
    proof limited_to_saved_rows(batch.limits, limits, entries, growths, needed, before, fields)
    @record_all(batch.table, entries, limits)
  }
}

// Records statements that share these limits.
fn Ledger.record_all(edit self, table: Str, entries: [Entry], take limits: List<Condition>)
    fails Problem {
  spec given = old limits
  claim @differs_only_in_statements(old self)
  claim every id: Text, name: Text, row: Row, words: List<Text> {
    if succeeds {
      @says(id, name, row, words)
        == ((old self).says(id, name, row, words)
          or (name == table
            and row.fits(@tables[table], words)
            and row.meets(given, words)
            and any_says(entries, id, row, words)))
    }
  }

  check_conditions(limits, @fields_of(table))

  scope = @limits.add(table, limits)
  for at, entry in entries {
    invariant every id: Text, name: Text, row: Row, words: List<Text> {
      @says(id, name, row, words)
        == ((old self).says(id, name, row, words)
          or (name == table
            and row.fits(@tables[table], words)
            and row.meets(given, words)
            and any_says(entries[..at], id, row, words)))
    }

    @add_statement(entry.id, Standing { scope, conditions: entry.conditions })
  }
}
