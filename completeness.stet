// Tracks which slices of a dataset have fully arrived, and works out which results can be trusted.

pub module

import json { Json }
import ./flow { Input, Outcome, Plan, Source, agrees, draws_on, lists }
import ./region {
  Block, Index, Range, Region, Values, allows, corner, has, has_rows, have_width, holds,
  none_is_empty, times, whole_range,
}
import ./shortening

part codebook, combined_fields, conditions, contradictions, covered_rows, deliveries, facts, fields
part limits, meaning, planner, possible_rows, problem, query, report, saving
part proofs/covered_rows, proofs/deliveries, proofs/facts, proofs/planner, proofs/possible_rows
part proofs/report, proofs/saving

// Says that every row of `table` that meets all the conditions has arrived. With no conditions, it
// covers the whole table.
pub data Statement is Json { id: Text, table: Text, conditions: List<Condition> }

type Tables = Map<Text, List<Field>>
type Facts = Map<Text, Fact>

// A statement as the ledger keeps it. It covers the rows in its scope that meet its conditions.
data Standing { scope: Scope, conditions: List<Condition> }

// The tables, and the statements and facts that stand. It keeps no conclusions, so none can outlive
// a withdrawal.
pub type Ledger {
  tables: Tables,
  standing: Map<Text, Standing>,
  limits: SharedLimits,
  standing_facts: Facts,
}
  claim every _, fields in @tables { can_declare(fields) }
  claim every _, statement in @standing { statement.suits(@tables, @limits) }
  claim every id, fact in @standing_facts {
    fact.id == id and not @standing.has(id) and fact.suits(@tables)
  }
  claim every _, a in @standing_facts {
    every _, b in @standing_facts { not a.clashes_with(b, @tables) }
  }
  claim every table: Text, names: List<Text> { not is_circle(names, table, @standing_facts) }

pub fn Ledger.new() -> Ledger {
  claim result.tables.is_empty() and result.standing.is_empty() and result.standing_facts.is_empty()

  Ledger { tables: Map(), standing: Map(), limits: SharedLimits {}, standing_facts: Map() }
}

// Declares a table. It needs only the fields that statements and queries will mention.
pub fn Ledger.add_table(edit self, name: Str, fields: [Field]) fails Problem {
  claim fails == ((old @tables).has(name) or not can_declare(fields))
  claim if succeeds {
    @tables.get(name) is some(declared) and is_permutation(declared, fields)
  } else {
    identical(self, old self)
  }

  claim identical(self, Ledger { ..old self, tables: @tables })
  claim every other: Text {
    other == name or identical(@tables.get(other), (old @tables).get(other))
  }

  if @tables.has(name) { fail :duplicate_table(name) }
  check_distinct(fields)
  for field in fields {
    // Such a table could hold no rows, so it would be complete without any statement.
    if field.domain.is_empty() { fail :no_values(field.name) }
  }

  @tables[name] = categories_first(fields)
}

// Records that every row of `table` that meets all the conditions has arrived. You choose the id,
// and withdraw the statement by it. Recording the same statement again changes nothing.
pub fn Ledger.record(edit self, id: Str, table: Str, conditions: [Condition]) fails Problem {
  claim succeeds
    == (can_state(@tables, table, conditions)
      and not (old @standing_facts).has(id)
      and if (old @standing).get(id) is some(earlier) {
        earlier.scope.table == table and earlier.in_full(@limits) == conditions
      })

  claim if succeeds {
    @standing.get(id) is some(found)
      and found.scope.table == table
      and found.in_full(@limits) == conditions
  } else {
    identical(self, old self)
  }

  claim @differs_only_at(id, old self) and identical(@standing_facts, old @standing_facts)

  @add_statement(id, Standing { scope: Scope.unlimited(table), conditions })
}

fn Ledger.add_statement(edit self, id: Str, take statement: Standing) fails Problem {
  spec given = old statement
  proved require statement.scope == Scope.unlimited(statement.scope.table)
    or statement.scope.suits(@tables, @limits)

  claim succeeds
    == (can_state(@tables, given.scope.table, given.conditions)
      and not (old @standing_facts).has(id)
      and if (old @standing).get(id) is some(earlier) { earlier.is_same_as(given, @limits) })
  claim if succeeds {
    @standing.get(id) is some(found) and found.is_same_as(given, @limits)
  } else {
    identical(self, old self)
  }

  claim @differs_only_at(id, old self) and identical(@standing_facts, old @standing_facts)

  check_conditions(statement.conditions, @fields_of(statement.scope.table))

  if @standing_facts.has(id) { fail :id_in_use_by_fact(id) }
  if @standing.get(id) is some(earlier) {
    if earlier.listed(id, @limits) != statement.listed(id, @limits) { fail :id_in_use(id) }
  } else {
    @standing[id] = statement
  }
}

// Takes a statement or a fact back. An unknown id fails, since the one that was meant would still
// stand.
pub fn Ledger.withdraw(edit self, id: Str) fails Problem {
  claim succeeds == ((old @standing).has(id) or (old @standing_facts).has(id))
  claim not @standing.has(id) and not @standing_facts.has(id) and @differs_only_at(id, old self)

  if @standing.swap_remove(id) is none and @standing_facts.swap_remove(id) is none {
    fail :unknown_statement(id)
  }
}

// Returns the statements that stand, in order of their ids. One that was loaded after its table
// grew may have further conditions, which leave out the new values.
pub fn Ledger.statements(self) -> List<Statement> {
  claim result.size == @standing.size
    and result.all_distinct(statement => statement.id)
    and result.is_sorted_by(statement => statement.id)
  claim every statement in result {
    @standing.get(statement.id) is some(found)
      and found.scope.table == statement.table
      and found.in_full(@limits) == statement.conditions
  }

  var statements = @standing.map((id, statement) => statement.listed(id, @limits))
  statements.sort_by(statement => statement.id[..])
  statements
}

fn Standing.listed(self, id: Str, limits: SharedLimits) -> Statement {
  Statement { id, table: @scope.table, conditions: @conditions + limits.get(@scope) }
}

fn Ledger.fields_of(self, table: Str) -> [Field] fails Problem {
  @tables.get(table) else fail :unknown_table(table)
}

// The claims above are written in these terms, and those of meaning.stet.

spec fn Standing.is_same_as(self, other: Standing, limits: SharedLimits) -> Bool {
  @scope.table == other.scope.table and @in_full(limits) == other.in_full(limits)
}

spec fn Standing.suits(self, tables: Tables, limits: SharedLimits) -> Bool {
  @scope.suits(tables, limits) and can_state(tables, @scope.table, @conditions)
}
