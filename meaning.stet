// What conditions and queries mean, in the terms that a caller uses. The claims are written in
// these, and nothing here runs or knows about plans and blocks.

part of completeness

// A row has a number under each name. For a category, that's the position of its value in a list of
// `words`, and any other number stands for a value that isn't in the list.
data Row { names: List<Text>, numbers: List<Int> }

spec fn Row.value(self, name: Text) -> Int {
  opaque

  claim Int.min_value() <= result <= Int.max_value()

  @numbers.get(@names.find(name) else -1) else 0
}

// The same row, with two names exchanged.
spec fn Row.swapped(self, a: Text, b: Text) -> Row {
  opaque

  require every name in [a, b] { name.size <= Size.max_items() and is_utf8(name) }
  claim every name: Text {
    result.value(name) == @value(if name == a { b } else if name == b { a } else { name })
  }

  Row {
    names: @names.map(name => if name == a { b } else if name == b { a } else { name }),
    numbers: @numbers,
  }
}

spec fn Row.agrees_in(self, names: [Text], other: Row) -> Bool {
  every name in names { @value(name) == other.value(name) }
}

// Whether `words` begins with `start`, and has no word twice. A claim about every such list covers
// any values that rows could have, whether or not anyone has named them. A codebook's claims
// rule out repeats in its names, so there always are such lists.
spec fn extends(words: [Text], start: [Text]) -> Bool {
  start.is_prefix_of(words) and words.all_distinct(word => word)
}

spec fn Row.meets(self, conditions: [Condition], words: [Text]) -> Bool {
  every condition in conditions { condition.allowed.permits(@value(condition.field), words) }
}

spec fn Row.meets_any(self, alternatives: [List<Condition>], words: [Text]) -> Bool {
  any conditions in alternatives { @meets(conditions, words) }
}

spec fn Allowed.permits(self, value: Int, words: [Text]) -> Bool {
  match self {
    :one_of(names) => words.get(value) is some(word) and names.has(word)
    :none_of(names) => not (words.get(value) is some(word) and names.has(word))
    :within(intervals) => any interval in intervals { interval.low <= value <= interval.high }
  }
}

// Whether the row has a value that was declared for each of the fields.
spec fn Row.fits(self, fields: [Field], words: [Text]) -> Bool {
  every field in fields { field.domain.admits(@value(field.name), words) }
}

spec fn Domain.admits(self, value: Int, words: [Text]) -> Bool {
  match self {
    :listed(names) => words.get(value) is some(word) and names.has(word)
    :any_text => true
    :numbers(bounds) => bounds.low <= value <= bounds.high
  }
}

// Whether the row has the fact's value, or isn't one that the fact is about.
spec fn Row.obeys(self, fact: Fact, words: [Text]) -> Bool {
  not @meets(fact.conditions, words) or fact.value.is_coded_as(@value(fact.field), words)
}

spec fn Value.is_coded_as(self, code: Int, words: [Text]) -> Bool {
  match self {
    :category(name) => words.get(code) == name
    :number(n) => code == n
  }
}

// Whether the table could have this row. Its values are declared, and it breaks no standing fact.
spec fn Ledger.can_have(self, table: Text, row: Row, words: [Text]) -> Bool {
  @tables.get(table) is some(fields)
    and row.fits(fields, words)
    and every _, fact in @standing_facts {
      if fact.table == table { row.obeys(fact, words) }
    }
}

// Whether some contents of the tables would give the result this row. Only the names of the
// result's own fields count, and a total could have any value. The two sides of a join share
// just its keys, so a joined row is one that both could give.
spec fn Step.can_give(self, row: Row, ledger: Ledger, words: [Text]) -> Bool {
  match self {
    :table(name) => ledger.can_have(name, row, words)
    :filter(input, alternatives) =>
      input.can_give(row, ledger, words) and row.meets_any(alternatives, words)
    :group(input, keys, _) => keys.size == 0 or any member: Row {
      member.agrees_in(keys, row) and input.can_give(member, ledger, words)
    }
    :select(input, fields) => any member: Row {
      member.agrees_in(fields, row) and input.can_give(member, ledger, words)
    }
    :rename(input, field, new_name) => input.can_give(row.swapped(field, new_name), ledger, words)
    :union(first, others) => first.can_give(row, ledger, words)
      or any other in others { other.can_give(row, ledger, words) }
    :join(left, right, _) =>
      left.can_give(row, ledger, words) and right.can_give(row, ledger, words)
  }
}

// Whether the row `source` of a table could go into this row of the result, and so change it.
spec fn Step.depends_on(
  self,
  row: Row,
  table: Text,
  source: Row,
  ledger: Ledger,
  words: [Text],
) -> Bool {
  claim if result { @reads(table) and ledger.can_have(table, source, words) }

  match self {
    :table(name) => name == table
      and ledger.can_have(name, row, words)
      and ledger.tables.get(name) is some(fields)
      and every field in fields { source.value(field.name) == row.value(field.name) }
    :filter(input, alternatives) =>
      input.depends_on(row, table, source, ledger, words) and row.meets_any(alternatives, words)
    :group(input, keys, _) | :select(input, keys) => any member: Row {
      member.agrees_in(keys, row) and input.depends_on(member, table, source, ledger, words)
    }
    :rename(input, field, new_name) =>
      input.depends_on(row.swapped(field, new_name), table, source, ledger, words)
    :union(first, others) => first.depends_on(row, table, source, ledger, words)
      or any other in others { other.depends_on(row, table, source, ledger, words) }
    :join(left, right, _) => @can_give(row, ledger, words)
      and (left.depends_on(row, table, source, ledger, words)
        or right.depends_on(row, table, source, ledger, words))
  }
}

spec fn Step.reads(self, table: Text) -> Bool {
  match self {
    :table(name) => name == table
    :filter(input, _) | :group(input, _, _) | :select(input, _) | :rename(input, _, _) =>
      input.reads(table)
    :union(first, others) => first.reads(table) or any other in others { other.reads(table) }
    :join(left, right, _) => left.reads(table) or right.reads(table)
  }
}

// Whether a statement that stands says that this row of the table has arrived, if it exists.
spec fn Ledger.covers(self, table: Text, source: Row, words: [Text]) -> Bool {
  any _, statement in @standing {
    statement.scope.table == table and source.meets(statement.in_full(@limits), words)
  }
}

// Whether a table row that no statement covers could still change this row of the result.
spec fn Ledger.waits(self, step: Step, row: Row, words: [Text]) -> Bool {
  any table: Text, source: Row {
    step.depends_on(row, table, source, self, words) and not @covers(table, source, words)
  }
}

// Whether no statement covers this row of a table, though it could change the result.
spec fn Ledger.lacks(self, step: Step, table: Text, source: Row, words: [Text]) -> Bool {
  not @covers(table, source, words)
    and any row: Row { step.depends_on(row, table, source, self, words) }
}

// Whether two rows of a table are equal in each field that no standing fact sets.
spec fn Ledger.same_combination(self, table: Text, a: Row, b: Row) -> Bool {
  @tables.get(table) is some(fields) and every field in fields {
    @sets(table, field.name) or a.value(field.name) == b.value(field.name)
  }
}

// Whether the result lacks some row with this one's combination.
spec fn Ledger.lacks_one_like(self, step: Step, table: Text, source: Row, words: [Text]) -> Bool {
  any other: Row {
    @same_combination(table, source, other) and @lacks(step, table, other, words)
  }
}

// Whether it lacks every such row that can exist.
spec fn Ledger.lacks_all_like(self, step: Step, table: Text, source: Row, words: [Text]) -> Bool {
  every other: Row {
    if @same_combination(table, source, other) and @can_have(table, other, words) {
      @lacks(step, table, other, words)
    }
  }
}
