// The definitions that the public calls' claims are written in, which a reader has to take on
// trust. Nothing here runs, or knows about plans and blocks. Other spec functions only serve the
// proofs.

part of completeness

// Rows, and the conditions, declarations and facts that they meet.

// A row has a number under each name. For a category, that's the position of its value in a list of
// `words`, and any other number stands for a value that isn't in the list.
data Row { names: List<Text>, numbers: List<Int> }

spec fn Row.value(self, name: Text) -> Int {
  opaque

  claim Int.min_value() <= result <= Int.max_value()

  @numbers.get(@names.find(name) else -1) else 0
}

// The same row, with two names exchanged.
spec fn Row.swapped(self, a: Text, b: Text) -> Row {
  opaque

  require every name in [a, b] { name.size <= Size.max_items() and is_utf8(name) }
  claim every name: Text {
    result.value(name) == @value(if name == a { b } else if name == b { a } else { name })
  }

  Row {
    names: @names.map(name => if name == a { b } else if name == b { a } else { name }),
    numbers: @numbers,
  }
}

spec fn Row.agrees_in(self, names: [Text], other: Row) -> Bool {
  every name in names { @value(name) == other.value(name) }
}

// Whether `words` begins with `start`, and has no word twice. A claim about every such list covers
// any values that rows could have, whether or not anyone has named them. A codebook's claims
// rule out repeats in its names, so there always are such lists.
spec fn extends(words: [Text], start: [Text]) -> Bool {
  start.is_prefix_of(words) and words.all_distinct(word => word)
}

spec fn Row.meets(self, conditions: [Condition], words: [Text]) -> Bool {
  every condition in conditions { condition.allowed.permits(@value(condition.field), words) }
}

spec fn Row.meets_any(self, alternatives: [List<Condition>], words: [Text]) -> Bool {
  any conditions in alternatives { @meets(conditions, words) }
}

spec fn Allowed.permits(self, value: Int, words: [Text]) -> Bool {
  match self {
    :one_of(names) => words.get(value) is some(word) and names.has(word)
    :none_of(names) => not (words.get(value) is some(word) and names.has(word))
    :within(intervals) => any interval in intervals { interval.low <= value <= interval.high }
  }
}

// Whether the row has a value that was declared for each of the fields.
spec fn Row.fits(self, fields: [Field], words: [Text]) -> Bool {
  every field in fields { field.domain.admits(@value(field.name), words) }
}

spec fn Domain.admits(self, value: Int, words: [Text]) -> Bool {
  match self {
    :listed(names) => words.get(value) is some(word) and names.has(word)
    :any_text => true
    :numbers(bounds) => bounds.low <= value <= bounds.high
  }
}

// Whether the row has the fact's value, or isn't one that the fact is about.
spec fn Row.obeys(self, fact: Fact, words: [Text]) -> Bool {
  not @meets(fact.conditions, words) or fact.value.is_coded_as(@value(fact.field), words)
}

spec fn Value.is_coded_as(self, code: Int, words: [Text]) -> Bool {
  match self {
    :category(name) => words.get(code) == name
    :number(n) => code == n
  }
}

// Whether the table could have this row. Its values are declared, and it breaks no standing fact.
spec fn Ledger.can_have(self, table: Text, row: Row, words: [Text]) -> Bool {
  @tables.get(table) is some(fields)
    and row.fits(fields, words)
    and every _, fact in @standing_facts {
      if fact.table == table { row.obeys(fact, words) }
    }
}

// What a query could give, and which rows of its tables could change that.

// Whether some contents of the tables would give the result this row. Only the names of the
// result's own fields count, and a total could have any value. The two sides of a join share
// just its keys, so a joined row is one that both could give.
spec fn Step.can_give(self, row: Row, ledger: Ledger, words: [Text]) -> Bool {
  match self {
    :table(name) => ledger.can_have(name, row, words)
    :filter(input, alternatives) =>
      input.can_give(row, ledger, words) and row.meets_any(alternatives, words)
    :group(input, keys, _) => keys.size == 0 or any member: Row {
      member.agrees_in(keys, row) and input.can_give(member, ledger, words)
    }
    :select(input, fields) => any member: Row {
      member.agrees_in(fields, row) and input.can_give(member, ledger, words)
    }
    :rename(input, field, new_name) => input.can_give(row.swapped(field, new_name), ledger, words)
    :union(first, others) => first.can_give(row, ledger, words)
      or any other in others { other.can_give(row, ledger, words) }
    :join(left, right, _) =>
      left.can_give(row, ledger, words) and right.can_give(row, ledger, words)
  }
}

// Whether the row `source` of a table could go into this row of the result, and so change it.
spec fn Step.depends_on(
  self,
  row: Row,
  table: Text,
  source: Row,
  ledger: Ledger,
  words: [Text],
) -> Bool {
  claim if result { @reads(table) and ledger.can_have(table, source, words) }

  match self {
    :table(name) => name == table
      and ledger.can_have(name, row, words)
      and ledger.tables.get(name) is some(fields)
      and every field in fields { source.value(field.name) == row.value(field.name) }
    :filter(input, alternatives) =>
      input.depends_on(row, table, source, ledger, words) and row.meets_any(alternatives, words)
    :group(input, keys, _) | :select(input, keys) => any member: Row {
      member.agrees_in(keys, row) and input.depends_on(member, table, source, ledger, words)
    }
    :rename(input, field, new_name) =>
      input.depends_on(row.swapped(field, new_name), table, source, ledger, words)
    :union(first, others) => first.depends_on(row, table, source, ledger, words)
      or any other in others { other.depends_on(row, table, source, ledger, words) }
    :join(left, right, _) => @can_give(row, ledger, words)
      and (left.depends_on(row, table, source, ledger, words)
        or right.depends_on(row, table, source, ledger, words))
  }
}

spec fn Step.reads(self, table: Text) -> Bool {
  match self {
    :table(name) => name == table
    :filter(input, _) | :group(input, _, _) | :select(input, _) | :rename(input, _, _) =>
      input.reads(table)
    :union(first, others) => first.reads(table) or any other in others { other.reads(table) }
    :join(left, right, _) => left.reads(table) or right.reads(table)
  }
}

// What statements cover, and what a result still needs.

// A statement's own conditions, and then its limits.
spec fn Standing.in_full(self, limits: SharedLimits) -> [Condition] {
  @conditions + @scope.limits(limits)
}

spec fn Scope.limits(self, shared: SharedLimits) -> [Condition] {
  if @list_at is some(at) and at < shared.lists.size { shared.lists[at] } else { [] }
}

// Whether a statement that stands says that this row of the table has arrived, if it exists.
spec fn Ledger.covers(self, table: Text, source: Row, words: [Text]) -> Bool {
  any _, statement in @standing {
    statement.scope.table == table and source.meets(statement.in_full(@limits), words)
  }
}

// Whether a table row that no statement covers could still change this row of the result.
spec fn Ledger.waits(self, step: Step, row: Row, words: [Text]) -> Bool {
  any table: Text, source: Row {
    step.depends_on(row, table, source, self, words) and not @covers(table, source, words)
  }
}

// Whether no statement covers this row of a table, though it could change the result.
spec fn Ledger.lacks(self, step: Step, table: Text, source: Row, words: [Text]) -> Bool {
  not @covers(table, source, words)
    and any row: Row { step.depends_on(row, table, source, self, words) }
}

// Whether two rows of a table are equal in each field that no standing fact sets.
spec fn Ledger.same_combination(self, table: Text, a: Row, b: Row) -> Bool {
  @tables.get(table) is some(fields) and every field in fields {
    @sets(table, field.name) or a.value(field.name) == b.value(field.name)
  }
}

// Whether the result lacks some row with this one's combination.
spec fn Ledger.lacks_one_like(self, step: Step, table: Text, source: Row, words: [Text]) -> Bool {
  any other: Row {
    @same_combination(table, source, other) and @lacks(step, table, other, words)
  }
}

// Whether it lacks every such row that can exist.
spec fn Ledger.lacks_all_like(self, step: Step, table: Text, source: Row, words: [Text]) -> Bool {
  every other: Row {
    if @same_combination(table, source, other) and @can_have(table, other, words) {
      @lacks(step, table, other, words)
    }
  }
}

// What a report says.

spec fn times_in(parts: [Part], row: Row, words: [Text]) -> Int {
  parts.count(each => row.meets(each.conditions, words))
}

spec fn times_needed(needed: [Delivery], table: Text, source: Row, words: [Text]) -> Int {
  needed.count(delivery => delivery.table == table and source.meets(delivery.conditions, words))
}

spec fn Report.has_status(self, status: Status, conditions: [Condition], words: [Text]) -> Bool {
  if has_such_row(@incomplete, conditions, @fields, words) { return status is :incomplete }
  if has_such_row(@complete, conditions, @fields, words) {
    status is :complete
  } else {
    status is :outside
  }
}

// Whether some row in these parts meets the conditions.
spec fn has_such_row(
  parts: [Part],
  conditions: [Condition],
  fields: [Field],
  words: [Text],
) -> Bool {
  any row: Row {
    row.fits(fields, words) and row.meets(conditions, words) and times_in(parts, row, words) > 0
  }
}

// Which tables and conditions are accepted.

spec fn can_declare(fields: [Field]) -> Bool {
  are_distinct(fields) and every field in fields { field.domain.has_values() }
}

spec fn are_distinct(fields: [Field]) -> Bool { fields.all_distinct(field => field.name) }

spec fn Domain.has_values(self) -> Bool {
  match self {
    :listed(values) => values.size > 0
    :any_text => true
    :numbers(bounds) => bounds.low <= bounds.high
  }
}

spec fn can_state(tables: Tables, table: Text, conditions: [Condition]) -> Bool {
  tables.get(table) is some(fields) and can_ask(conditions, fields)
}

// Whether each condition is about one of the fields, and suits it.
spec fn can_ask(conditions: [Condition], fields: [Field]) -> Bool {
  every condition in conditions {
    any field in fields {
      field.name == condition.field and condition.allowed.suits(field.domain)
    }
  }
}

spec fn Allowed.suits(self, domain: Domain) -> Bool {
  match self {
    :one_of(values) | :none_of(values) => domain is :any_text
      or (domain is :listed(known) and every value in values { known.has(value) })
    :within(intervals) => domain is :numbers(bounds) and every each in intervals {
      each.low <= each.high
        and each.low <= bounds.high
        and bounds.low <= each.high
        and bounds.low <= bounds.high
    }
  }
}

// Which facts are accepted.

spec fn Ledger.accepts(self, fact: Fact) -> Bool {
  fact.suits(@tables)
    and not @standing.has(fact.id)
    and (if @standing_facts.get(fact.id) is some(earlier) { earlier == fact })
    and (every _, other in @standing_facts { not fact.clashes_with(other, @tables) })
    and any names: List<Text> {
      has_fields_behind(names, fact, @standing_facts) and not names.has(fact.field)
    }
}

// Whether its table has its field and its value, and its conditions could be a statement's.
spec fn Fact.suits(self, tables: Tables) -> Bool {
  tables.get(@table) is some(fields) and @suits_fields(fields)
}

spec fn Fact.suits_fields(self, fields: [Field]) -> Bool {
  can_ask(@conditions, fields)
    and any field in fields { field.name == @field and field.domain.has(@value) }
}

spec fn Domain.has(self, value: Value) -> Bool {
  match value {
    :category(name) => @has_name(name)
    :number(n) => self is :numbers(bounds) and bounds.low <= n <= bounds.high
  }
}

spec fn Domain.has_name(self, name: Text) -> Bool {
  self is :any_text or (self is :listed(known) and known.has(name))
}

// Whether they give one field different values, and some row of declared values meets both.
spec fn Fact.clashes_with(self, other: Fact, tables: Tables) -> Bool {
  @table == other.table
    and @field == other.field
    and @value != other.value
    and tables.get(@table) is some(fields)
    and every field in fields { has_value_for(field, @conditions + other.conditions) }
}

// Whether a declared value of the field meets all the conditions on it. A value that nobody has
// named does, unless a condition lists those that it allows.
spec fn has_value_for(field: Field, conditions: [Condition]) -> Bool {
  if field.domain is :numbers(bounds) {
    return any n: Int {
      bounds.low <= n <= bounds.high and allows_number(conditions, field.name, n)
    }
  }

  (field.domain is :any_text and not lists_names(conditions, field.name)) or any name: Text {
    field.domain.has_name(name) and allows_name(conditions, field.name, name)
  }
}

spec fn allows_number(conditions: [Condition], field: Text, n: Int) -> Bool {
  every condition in conditions {
    if condition.field == field and condition.allowed is :within(intervals) {
      any each in intervals { each.low <= n <= each.high }
    }
  }
}

spec fn allows_name(conditions: [Condition], field: Text, name: Text) -> Bool {
  every condition in conditions {
    condition.field != field or match condition.allowed {
      :one_of(names) => names.has(name)
      :none_of(names) => not names.has(name)
      :within(_) => true
    }
  }
}

spec fn lists_names(conditions: [Condition], field: Text) -> Bool {
  any condition in conditions { condition.field == field and condition.allowed is :one_of(_) }
}

// Whether `names` has the fields that the fact's conditions name, and all that those depend on.
spec fn has_fields_behind(names: [Text], fact: Fact, facts: Facts) -> Bool {
  fact.names_only(names) and every _, other in facts {
    if other.table == fact.table and names.has(other.field) { other.names_only(names) }
  }
}

spec fn Fact.names_only(self, names: [Text]) -> Bool {
  every condition in @conditions { names.has(condition.field) }
}

// Whether each of these fields depends on one of them, so that some field depends on itself.
spec fn is_circle(names: [Text], table: Text, facts: Facts) -> Bool {
  names.size > 0 and every name in names {
    any _, fact in facts {
      fact.table == table and fact.field == name and fact.names_any(names)
    }
  }
}

spec fn Fact.names_any(self, names: [Text]) -> Bool {
  any condition in @conditions { names.has(condition.field) }
}

// What a ledger holds, and what a change or a load keeps.

spec fn Ledger.sets(self, table: Text, field: Text) -> Bool {
  any _, fact in @standing_facts { fact.table == table and fact.field == field }
}

// Whether `words` has no word twice, and has each one that a fact gives, so that rows can have it.
spec fn Ledger.has_words_in(self, words: [Text]) -> Bool {
  words.all_distinct(word => word) and every _, fact in @standing_facts {
    if fact.value is :category(name) { words.has(name) }
  }
}

// Whether the ledgers have the same tables, and the same statement or fact under every other id.
spec fn Ledger.differs_only_at(self, id: Str, other: Ledger) -> Bool {
  identical(@tables, other.tables) and identical(@limits, other.limits) and every each: Text {
    each == id
      or (@standing.get(each) == other.standing.get(each)
        and @standing_facts.get(each) == other.standing_facts.get(each))
  }
}

// Whether the statement with this id covers the row, which has values that the table declares.
spec fn Ledger.says(self, id: Text, table: Text, row: Row, words: [Text]) -> Bool {
  @standing.get(id) is some(statement)
    and statement.scope.table == table
    and @tables.get(table) is some(fields)
    and row.fits(fields, words)
    and row.meets(statement.in_full(@limits), words)
}

spec fn Ledger.has_fact(self, fact: Fact) -> Bool { @standing_facts.get(fact.id) == fact }

// Whether the text is JSON that says what this ledger does, and has its facts. It only links `save`
// to `load`, so `is_of` needn't be trusted.
spec fn Ledger.is_saved_in(self, text: [u8]) -> Bool {
  any saved: Saved { json.spells(text, saved) and saved.is_of(self) }
}
