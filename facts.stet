// Facts, which say what rows a table can't have.

part of completeness

// Says that every row of `table` that meets all the conditions has `value` in `field`, whether or
// not it has arrived. With no conditions, it's about every row.
pub data Fact is Json {
  id: Text,
  table: Text,
  conditions: List<Condition>,
  field: Text,
  value: Value,
}

pub type Value = category(Text) | number(Int)

// Records that every row of `table` that meets all the conditions has `value` in `field`. It's
// taken on trust. You choose the id, which no statement may have, and withdraw the fact by it.
// Recording the same fact again changes nothing.
pub fn Ledger.record_fact(
  edit self,
  id: Str,
  table: Str,
  conditions: [Condition],
  field: Str,
  value: Value,
) fails Problem {
  spec given = Fact { id, table, conditions, field, value }
  claim succeeds == (old self).accepts(given)
  claim if succeeds { @standing_facts.get(id) == given } else { identical(self, old self) }
  claim @differs_only_at(id, old self) and identical(@standing, old @standing)

  fact = Fact { id, table, conditions, field, value }
  fields = @fields_of(table)
  check_conditions(conditions, fields)
  check_condition(fact.conclusion(), field_named(fields, field))

  if @standing.has(id) { fail :id_in_use(id) }
  if @standing_facts.get(id) is some(earlier) and earlier != fact { fail :id_in_use_by_fact(id) }
  if @first_contradicted_by(fact) is some(other) { fail :contradicts_fact(other) }

  behind = @fields_behind(fact)
  if behind.has(field) { fail :circular_field(field) }

  @standing_facts[id] = fact
  proof no_new_circle(old @standing_facts, @standing_facts, given, behind)
}

// Returns the facts that stand, in order of their ids.
pub fn Ledger.facts(self) -> List<Fact> {
  claim is_permutation(result, @standing_facts.values()) and result.is_sorted_by(fact => fact.id)

  @standing_facts.values().sorted_by(fact => fact.id[..])
}

// Facts never contradict each other and hide a late branch. Whatever declared values are `picked`
// for the fields that no fact sets, the table can have a row with them.
pub proof fn facts_leave_a_row(ledger: Ledger, table: Text, picked: Row, words: List<Text>) {
  require ledger.tables.get(table) is some(fields) and picked.fits(fields, words)
  require ledger.has_words_in(words)
  claim any row: Row {
    ledger.can_have(table, row, words) and every field in ledger.tables[table] {
      ledger.sets(table, field.name) or row.value(field.name) == picked.value(field.name)
    }
  }

  spec names = ledger.tables[table].map(field => field.name)
  settle(ledger, table, picked, names.filter(name => ledger.sets(table, name)), words)
}

// The condition that the fact's rows are said to meet.
fn Fact.conclusion(self) -> Condition {
  claim result.field == @field
  claim every domain: Domain { result.allowed.suits(domain) == domain.has(@value) }
  claim every n: Int, words: List<Text> {
    result.allowed.permits(n, words) == @value.is_coded_as(n, words)
  }

  match @value {
    :category(name) => equals(@field, name)
    :number(n) => exactly(@field, n)
  }
}

// Returns the fields that the fact's conditions name, and whatever those depend on.
fn Ledger.fields_behind(self, fact: Fact) -> List<Text> {
  claim has_fields_behind(result, fact, @standing_facts)
  claim every names: List<Text> {
    if has_fields_behind(names, fact, @standing_facts) {
      every name in result { names.has(name) }
    }
  }

  var found = List<Text>(), done = 0
  add_fields(edit found, fact.conditions)
  while done < found.size {
    invariant 0 <= done <= found.size and fact.names_only(found)
    invariant every _, other in @standing_facts {
      if other.table == fact.table and found[..done].has(other.field) { other.names_only(found) }
    }

    spec before = found
    for _, other in @standing_facts {
      invariant every id, earlier in @standing_facts {
        if not _rest.has(id) and earlier.table == fact.table and earlier.field == before[done] {
          earlier.names_only(found)
        }
      }

      invariant every names: List<Text> {
        if has_fields_behind(names, fact, @standing_facts) {
          every name in found { names.has(name) }
        }
      }

      if other.table == fact.table and other.field == found[done] {
        add_fields(edit found, other.conditions)
      }
    }

    done += 1
  }

  found
}

fn add_fields(edit names: List<Text>, conditions: [Condition]) {
  claim (old names).is_prefix_of(names)
  claim every name: Text {
    names.has(name)
      == ((old names).has(name) or any condition in conditions { condition.field == name })
  }

  for condition in conditions {
    if not names.has(condition.field) { names.push(condition.field) }
  }
}
