// Facts, which say what rows a table can't have.

part of completeness

// Says that every row of `table` that meets all the conditions has `value` in `field`, whether or
// not it has arrived. With no conditions, it's about every row.
pub data Fact is Json {
  id: Text,
  table: Text,
  conditions: List<Condition>,
  field: Text,
  value: Value,
}

pub type Value = category(Text) | number(Int)

// Records that every row of `table` that meets all the conditions has `value` in `field`. It's
// taken on trust. You choose the id, which no statement may have, and withdraw the fact by it.
// Recording the same fact again changes nothing.
pub fn Ledger.record_fact(
  edit self,
  id: Str,
  table: Str,
  conditions: [Condition],
  field: Str,
  value: Value,
) fails Problem {
  fact = Fact { id, table, conditions, field, value }
  fields = @fields_of(table)
  check_conditions(conditions, fields)
  check_condition(fact.conclusion(), field_named(fields, field))

  if @standing.has(id) { fail :id_in_use(id) }
  if @standing_facts.get(id) is some(earlier) and earlier != fact { fail :id_in_use_by_fact(id) }
  if @first_contradicted_by(fact) is some(other) { fail :contradicts_fact(other) }
  if @fields_behind(fact).has(field) { fail :circular_field(field) }
  @standing_facts[id] = fact
}

// Returns the facts that stand, in order of their ids.
pub fn Ledger.facts(self) -> List<Fact> {
  claim is_permutation(result, @standing_facts.values()) and result.is_sorted_by(fact => fact.id)

  @standing_facts.values().sorted_by(fact => fact.id[..])
}

// The condition that the fact's rows are said to meet.
fn Fact.conclusion(self) -> Condition {
  claim result.field == @field
  claim every domain: Domain { result.allowed.suits(domain) == domain.has(@value) }
  claim every n: Int, words: List<Text> {
    result.allowed.permits(n, words) == @value.is_coded_as(n, words)
  }

  match @value {
    :category(name) => equals(@field, name)
    :number(n) => exactly(@field, n)
  }
}

// Returns the first id, in order, of the standing facts that this one contradicts.
fn Ledger.first_contradicted_by(self, fact: Fact) -> Text? {
  fields = @tables[fact.table]
  var first: Text? = none
  for id, other in @standing_facts {
    if first is some(found) and found < id { continue }
    if fact.contradicts(other, fields) { first = id }
  }

  first
}

// Other facts are ignored, even if they rule out every row that these two disagree about. They
// might be withdrawn.
fn Fact.contradicts(self, other: Fact, fields: [Field]) -> Bool {
  @table == other.table
    and @field == other.field
    and @value != other.value
    and not are_plainly_apart(@conditions, other.conditions)
    and can_be_met(@conditions + other.conditions, fields)
}

// Returns the fields that the fact's conditions name, and whatever those depend on.
fn Ledger.fields_behind(self, fact: Fact) -> List<Text> {
  var found = List<Text>(), done = 0
  add_fields(edit found, fact.conditions)
  while done < found.size {
    for _, other in @standing_facts {
      if other.table == fact.table and other.field == found[done] {
        add_fields(edit found, other.conditions)
      }
    }

    done += 1
  }

  found
}

fn add_fields(edit names: List<Text>, conditions: [Condition]) {
  for condition in conditions {
    if not names.has(condition.field) { names.push(condition.field) }
  }
}

// The claims above are written in these terms.

// Whether its table has its field and its value, and its conditions could be a statement's.
spec fn Fact.suits(self, tables: Tables) -> Bool {
  tables.get(@table) is some(fields) and @suits_fields(fields)
}

spec fn Fact.suits_fields(self, fields: [Field]) -> Bool {
  can_ask(@conditions, fields)
    and any field in fields { field.name == @field and field.domain.has(@value) }
}

spec fn Domain.has(self, value: Value) -> Bool {
  match value {
    :category(name) => self is :any_text or (self is :listed(known) and known.has(name))
    :number(n) => self is :numbers(bounds) and bounds.low <= n <= bounds.high
  }
}
