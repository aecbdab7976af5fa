// Saves a ledger with what its tables declared, so that it can be loaded after they have grown.

part of completeness

// `tables` has those that the statements and facts are about.
data Saved { tables: Tables, batches: List<Batch>, facts: List<Fact> }

Saved is Json { is_saved = true }
Field is Json

// Statements about one table that have the same limits.
data Batch { table: Text, limits: List<Condition>, statements: List<Entry> }

data Entry { id: Text, conditions: List<Condition> }

// Returns the statements and facts that stand as JSON, with the declarations of their tables.
pub fn Ledger.save(self) -> Text { json.encode(@saved()) }

// Adds the statements and facts that `save` wrote. Their tables have to be declared first, and may
// have gained values. Each statement covers just the rows that it did when it was saved.
pub fn Ledger.load(edit self, text: Str) fails Problem {
  saved = json.decode_saved<Saved>(text) catch e { fail :unreadable("{e}") }
  self = @with_saved(saved)
}

fn Ledger.saved(self) -> Saved {
  var groups = Map<(Text, Size?), List<Entry>>()
  for id in @standing.keys().sorted() {
    each = @standing[id]
    entry = Entry { id, conditions: each.conditions }
    groups.get_or_insert((each.table, each.limits_at), []).push(entry)
  }

  batches = groups.map(((table, at), statements) => {
    Batch { table, limits: limits_in(@limits, at), statements }
  })

  facts = @facts()
  var tables = copy @tables
  in_use = Set.of(batches.map(batch => batch.table) + facts.map(fact => fact.table))
  tables.retain((name, _) => in_use.has(name))
  Saved { tables, batches, facts }
}

// This works on a copy, so that a refusal changes nothing.
fn Ledger.with_saved(self, saved: Saved) -> Ledger fails Problem {
  for table, before in saved.tables {
    if not have_grown(@fields_of(table), before) { fail :changed_table(table) }
  }

  var ledger = copy self
  for batch in saved.batches { ledger.load_batch(batch, saved.fields_of(batch.table)) }
  for fact in saved.facts {
    _ = saved.fields_of(fact.table)
    ledger.record_fact(fact.id, fact.table, fact.conditions, fact.field, fact.value)
  }

  ledger
}

fn Saved.fields_of(self, table: Str) -> [Field] fails Problem {
  @tables.get(table) else fail :unreadable("it lacks the fields of {name_text(table)}")
}

// Whether the fields are those from `before`, and have at least the same values.
fn have_grown(fields: [Field], before: [Field]) -> Bool {
  fields.all(field => position_of(before, field.name) is not none)
    and before.all(
      was => fields.any(field => field.name == was.name and field.domain.has_grown_from(was.domain))
    )
}

fn Domain.has_grown_from(self, before: Domain) -> Bool {
  match (self, before) {
    (:listed(values), :listed(earlier)) => values.has_all(earlier)
    (:any_text, :any_text) => true
    (:numbers(bounds), :numbers(earlier)) => bounds.spans(earlier)
    else => false
  }
}

// A statement only gets a limit for a field whose new values it would otherwise cover.
fn Ledger.load_batch(edit self, batch: Batch, before: [Field]) fails Problem {
  fields = @fields_of(batch.table)
  growths = growths_since(before, fields).filter(growth => not growth.is_outside(batch.limits))
  groups = batch.statements.group_by(
    entry => growths.map(growth => not growth.is_outside(entry.conditions))
  )

  for is_needed, entries in groups {
    var limits = copy batch.limits
    for at, growth in growths {
      if is_needed[at] { add_limit(edit limits, growth.limit) }
    }

    @record_all(batch.table, entries, limits)
  }
}

fn Ledger.record_all(edit self, table: Str, entries: [Entry], take limits: List<Condition>)
    fails Problem {
  check_conditions(limits, @fields_of(table))

  limits_at: Size? = if limits.is_empty() { none } else { @limits.size }
  if not limits.is_empty() { @limits.push(limits) }
  for entry in entries {
    @add_statement(entry.id, Standing { table, conditions: entry.conditions, limits_at })
  }
}

// A field as it was `before` it gained values, and a condition that leaves those out.
type Growth { before: read Field, limit: Condition }

fn growths_since(before: [Field], fields: [Field]) -> List<Growth> fails Problem {
  from before

  var growths = List<Growth>()
  for was in before {
    if field_named(fields, was.name).domain.limit_to(was.domain) is some(allowed) {
      growths.push(Growth { before: was, limit: Condition { field: was.name, allowed } })
    }
  }

  growths
}

// Returns what leaves out the values that are new since `before`, or none if there are none.
fn Domain.limit_to(self, before: Domain) -> Allowed? {
  match (self, before) {
    (:listed(values), :listed(earlier)) => all_but(values.difference(earlier).keys().sorted())
    (:numbers(bounds), :numbers(earlier)) if bounds != earlier => :within([earlier])
    else => none
  }
}

// Whether one of the conditions plainly allows none of the new values.
fn Growth.is_outside(self, conditions: [Condition]) -> Bool {
  conditions.any(
    condition => condition.field == @before.name and match (condition.allowed, @before.domain) {
      (:one_of(names), :listed(earlier)) => names.all(name => earlier.has(name))
      (:within(intervals), :numbers(earlier)) => intervals.all(each => earlier.spans(each))
      else => false
    }
  )
}

// Keeps one limit for each field, so that they're the same however many loads they took.
fn add_limit(edit limits: List<Condition>, limit: Condition) {
  if limits.find_where(each => each.field == limit.field) is some(at)
      and edit limits[at].allowed is :none_of(names)
      and limit.allowed is :none_of(more) {
    names.extend(more)
    names.sort()
  } else {
    limits.push(limit)
    limits.sort_by(each => each.field[..])
  }
}
