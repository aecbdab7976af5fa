// Terms and lemmas for the claims in planner.stet.

part of completeness

// Whether this planner has kept the ledger and the codes of an earlier one.
spec fn Planner.follows(self, earlier: Planner) -> Bool {
  identical(@ledger, earlier.ledger) and extends(@codebook.names, earlier.codebook.names)
}

spec fn Planner.has_planned(self, planned: Planned, step: Step) -> Bool {
  every words: List<Text> {
    if extends(words, @codebook.names) { planned.means(step, @ledger, words) }
  }
}

// Whether the plan has just the rows that the query could give, each with just the table rows that
// could change it.
spec fn Planned.means(self, step: Step, ledger: Ledger, words: [Text]) -> Bool {
  opaque

  @keeps_to_fields(words)
    and (every row: Row { @can_hold(row) == step.can_give(row, ledger, words) })
    and (every row: Row, table: Text, source: Row {
      if ledger.tables.get(table) is some(fields) {
        @draws_on(row, table, source.values(fields))
          == step.depends_on(row, table, source, ledger, words)
      }
    })
    and every row: Row, table: Text, source: List<Int> {
      if @draws_on(row, table, source) {
        ledger.tables.get(table) is some(fields) and source.size == fields.size
      }
    }
}

spec fn Planned.can_hold(self, row: Row) -> Bool { has(@plan.possible, row.values(@fields)) }

spec fn Planned.draws_on(self, row: Row, table: Text, source: [Int]) -> Bool {
  draws_on(@plan, row.values(@fields), table, source)
}

// Whether every possible row has values that the fields allow.
spec fn Planned.keeps_to_fields(self, words: [Text]) -> Bool {
  every row: Row {
    if @can_hold(row) { row.fits(@fields, words) }
  }
}

spec fn Planned.is_filter_of(
  self,
  input: Planned,
  alternatives: [List<Condition>],
  words: [Text],
) -> Bool {
  identical(@fields, input.fields)
    and (every row: Row {
      @can_hold(row) == (input.can_hold(row) and row.meets_any(alternatives, words))
    })
    and every row: Row, table: Text, source: List<Int> {
      @draws_on(row, table, source)
        == (input.draws_on(row, table, source) and row.meets_any(alternatives, words))
    }
}

spec fn Planned.is_group_of(self, input: Planned, keys: [Text], always_has_row: Bool) -> Bool {
  (every row: Row {
    @can_hold(row)
      == (always_has_row
        or any member: Row { member.agrees_in(keys, row) and input.can_hold(member) })
  })
    and (every row: Row, table: Text, source: List<Int> {
      @draws_on(row, table, source) == any member: Row {
        member.agrees_in(keys, row) and input.draws_on(member, table, source)
      }
    })
    and every words: List<Text> {
      if input.keeps_to_fields(words) { @keeps_to_fields(words) }
    }
}

spec fn Planned.is_renaming_of(self, input: Planned, field: Text, new_name: Text) -> Bool {
  (every row: Row {
    @can_hold(row) == input.can_hold(row.swapped(field, new_name))
  })
    and (every row: Row, table: Text, source: List<Int> {
      @draws_on(row, table, source) == input.draws_on(row.swapped(field, new_name), table, source)
    })
    and every words: List<Text> {
      if input.keeps_to_fields(words) { @keeps_to_fields(words) }
    }
}

spec fn Planned.is_union_of(self, inputs: [Planned]) -> Bool {
  (every row: Row {
    @can_hold(row) == any input in inputs { input.can_hold(row) }
  })
    and (every row: Row, table: Text, source: List<Int> {
      @draws_on(row, table, source) == any input in inputs { input.draws_on(row, table, source) }
    })
    and every words: List<Text> {
      if every input in inputs { input.keeps_to_fields(words) } { @keeps_to_fields(words) }
    }
}

spec fn Planned.is_join_of(self, left: Planned, right: Planned) -> Bool {
  (every row: Row {
    @can_hold(row) == (left.can_hold(row) and right.can_hold(row))
  })
    and (every row: Row, table: Text, source: List<Int> {
      @draws_on(row, table, source)
        == (@can_hold(row)
          and (left.draws_on(row, table, source) or right.draws_on(row, table, source)))
    })
    and every words: List<Text> {
      if left.keeps_to_fields(words) and right.keeps_to_fields(words) { @keeps_to_fields(words) }
    }
}

// Whether this input has that plan, and carries each of its fields to the `kept` one of that name.
spec fn carries(input: Input, planned: Planned, kept: [Field]) -> Bool {
  identical(input.plan, planned.plan)
    and input.positions.size == planned.fields.size
    and every at, field in planned.fields {
      if input.positions[at] is some(to) {
        to < kept.size and kept[to].name == field.name
      } else {
        not has_field(kept, field.name)
      }
    }
}

spec fn stands_for(input: Input, planned: Planned, fields: [Field]) -> Bool {
  (every row: Row { input.reaches(row.values(fields)) == planned.can_hold(row) })
    and every row: Row, table: Text, source: List<Int> {
      input.leads_to(row.values(fields), table, source) == planned.draws_on(row, table, source)
    }
}

spec fn Row.shares(self, other: Row, fields: [Field], kept: [Field]) -> Bool {
  every field in fields {
    if has_field(kept, field.name) { @value(field.name) == other.value(field.name) }
  }
}

// Whatever a block holds stands for some row.
proof fn names_for(values: List<Int>, fields: [Field]) {
  require are_distinct(fields) and values.size == fields.size
  claim any row: Row { row.values(fields) == values }

  spec row = Row { names: fields.map(field => field.name), numbers: values }
  prove every at, field in fields {
    row.names.find(field.name) == at and row.value(field.name) == values[at]
  }

  prove row.values(fields) == values
}

proof fn reaches_by_name(input: Input, planned: Planned, kept: [Field], fields: [Field], row: Row) {
  require carries(input, planned, kept) and kept.is_prefix_of(fields)
  claim input.reaches(row.values(fields)) == any member: Row {
    member.shares(row, planned.fields, kept) and planned.can_hold(member)
  }

  prove every inner: List<Int> {
    if inner.size == planned.fields.size {
      any member: Row { member.values(planned.fields) == inner }
    }
  } by {
    names_for(inner, planned.fields)
  }
}

proof fn leads_by_name(
  input: Input,
  planned: Planned,
  kept: [Field],
  fields: [Field],
  row: Row,
  table: Text,
  source: List<Int>,
) {
  require carries(input, planned, kept) and kept.is_prefix_of(fields)
  claim input.leads_to(row.values(fields), table, source) == any member: Row {
    member.shares(row, planned.fields, kept) and planned.draws_on(member, table, source)
  }

  prove every inner: List<Int> {
    if inner.size == planned.fields.size {
      any member: Row { member.values(planned.fields) == inner }
    }
  } by {
    names_for(inner, planned.fields)
  }
}

// If every field is carried over, the input's row is the result's.
proof fn carried_whole(input: Input, planned: Planned, fields: [Field]) {
  require carries(input, planned, fields)
    and every field in planned.fields { has_field(fields, field.name) }
  claim stands_for(input, planned, fields)
}

proof fn grouped_by_name(
  input: Input,
  planned: Planned,
  kept: [Field],
  fields: [Field],
  keys: [Text],
) {
  require carries(input, planned, kept) and kept.is_prefix_of(fields)
  require every row: Row, member: Row {
    member.shares(row, planned.fields, kept) == member.agrees_in(keys, row)
  }

  claim every row: Row {
    input.reaches(row.values(fields))
      == any member: Row { member.agrees_in(keys, row) and planned.can_hold(member) }
  } by {
    reaches_by_name(input, planned, kept, fields, row)
  }

  claim every row: Row, table: Text, source: List<Int> {
    input.leads_to(row.values(fields), table, source) == any member: Row {
      member.agrees_in(keys, row) and planned.draws_on(member, table, source)
    }
  } by {
    leads_by_name(input, planned, kept, fields, row, table, source)
  }
}

proof fn united_by_name(inputs: [Input], all: [Planned], fields: [Field]) {
  require inputs.size == all.size and every at, input in inputs {
    carries(input, all[at], fields) and takes_in(fields, all[at].fields)
  }

  claim every row: Row {
    (any input in inputs { input.reaches(row.values(fields)) })
      == any each in all { each.can_hold(row) }
  }

  claim every row: Row, table: Text, source: List<Int> {
    (any input in inputs { input.leads_to(row.values(fields), table, source) })
      == any each in all { each.draws_on(row, table, source) }
  }

  prove every at, input in inputs { stands_for(input, all[at], fields) }
}
