// Checks a query, and turns it into a plan, which has positions and codes in place of names.

part of completeness

type Planner { ledger: read Ledger, codebook: Codebook = Codebook {}, tables: Set<Text> = Set() }

type Planned { fields: List<Field>, plan: Plan }
  claim are_distinct(@fields) and @plan.width == @fields.size and @plan.is_well_formed()

fn Planned.new(take fields: List<Field>, take possible: Region, take source: Source) -> Planned {
  proved require are_distinct(fields)
    and have_width(possible, fields.size)
    and none_is_empty(possible)
  proved require if source is :inputs(inputs) {
    every input in inputs { input.fits_into(fields.size) and input.plan.is_well_formed() }
  }

  Planned { plan: Plan { width: fields.size, possible, source }, fields }
}

fn Planner.plan(edit self, step: Step) -> Planned fails Problem {
  claim @follows(old self)
  claim if succeeds { @has_planned(result, step) }

  match step {
    :table(table) => @plan_table(table)
    :filter(input, alternatives) => @plan_filter(@plan(input), alternatives)
    :group(input, keys, totals) => plan_group(@plan(input), keys, totals)
    :rename(input, field, new_name) => plan_rename(@plan(input), field, new_name)
    :union(first, others) => plan_union(@plan(first), @plan_each(others))
    :join(left, right, on) => plan_join(@plan(left), @plan(right), on)
  }
}

fn Planner.plan_each(edit self, steps: [Step]) -> List<Planned> fails Problem {
  claim @follows(old self)
  claim if succeeds {
    result.size == steps.size and every at, step in steps { @has_planned(result[at], step) }
  }

  var plans = List<Planned>()
  for at, step in steps {
    invariant @follows(old self) and plans.size == at
    invariant every index, planned in plans { @has_planned(planned, steps[index]) }

    plans.push(@plan(step))
  }

  plans
}

fn Planner.plan_table(edit self, table: Str) -> Planned fails Problem {
  claim @follows(old self) and succeeds == @ledger.tables.has(table)
  claim if succeeds { @has_planned(result, :table(table)) }

  fields = @ledger.fields_of(table)
  @tables.add(table)
  Planned(fields, [@codebook.whole_block(fields)], :table(table))
}

// A filter only narrows what's possible, so it needs no plan of its own.
fn Planner.plan_filter(edit self, take input: Planned, alternatives: [List<Condition>]) -> Planned
    fails Problem {
  claim @follows(old self)
    and succeeds == every conditions in alternatives { can_ask(conditions, (old input).fields) }
  claim if succeeds {
    every words: List<Text> {
      if extends(words, @codebook.names) { result.is_filter_of(old input, alternatives, words) }
    }
  }

  for conditions in alternatives { check_conditions(conditions, input.fields) }

  passing = @codebook.blocks(alternatives, input.fields)
  input.plan.possible = region.intersection(input.plan.possible, passing)
  input
}

// Only the keys are carried over. A total can have any value, even if it's named after a field of
// the input, so a filter on it never excuses a group from being complete.
fn plan_group(take input: Planned, keys: [Text], totals: [Text]) -> Planned fails Problem {
  claim succeeds
    == ((every key in keys { has_field((old input).fields, key) and not totals.has(key) })
      and totals.all_distinct(total => total))
  claim if succeeds { result.is_group_of(old input, keys) }

  for key in keys { _ = field_named(input.fields, key) }
  key_fields = input.fields.filter(field => keys.has(field.name))
  fields = key_fields + totals.map(total => number(total))
  check_distinct(fields)

  spec planned = input
  rows = input.into_input(key_fields)
  possible = if keys.is_empty() {
    [Block.filled(fields.size, [whole_range])]
  } else {
    region.simplified(rows.carried(rows.plan.possible, fields.size))
  }

  prove every row: Row, member: Row {
    member.shares(row, planned.fields, key_fields) == member.agrees_in(keys, row)
  }

  prove every row: Row {
    rows.reaches(row.values(fields))
      == any member: Row { member.agrees_in(keys, row) and planned.can_hold(member) }
  } by {
    reaches_by_name(rows, planned, key_fields, fields, row)
  }

  prove every row: Row, table: Text, source: List<Int> {
    rows.leads_to(row.values(fields), table, source) == any member: Row {
      member.agrees_in(keys, row) and planned.draws_on(member, table, source)
    }
  } by {
    leads_by_name(rows, planned, key_fields, fields, row, table, source)
  }

  prove every row: Row {
    has(possible, row.values(fields)) == (keys.size == 0 or rows.reaches(row.values(fields)))
  }

  Planned(fields, possible, :inputs([rows]))
}

fn plan_rename(take input: Planned, field: Str, new_name: Str) -> Planned fails Problem {
  claim succeeds
    == (has_field((old input).fields, field)
      and (new_name == field or not has_field((old input).fields, new_name)))
  claim if succeeds { result.is_renaming_of(old input, field, new_name) }

  at = position_of(input.fields, field) else fail :unknown_field(field)
  input.fields[at].name = new_name
  check_distinct(input.fields)

  input
}

fn plan_union(take first: Planned, take others: List<Planned>) -> Planned fails Problem {
  claim if succeeds { result.is_union_of([old first] + old others) }

  spec all = [first] + others
  fields = united_fields(first.fields, others)
  prove every each in all { takes_in(fields, each.fields) }

  var inputs: List<Input> = [first.into_input(fields)]
  for at, other in take others {
    invariant inputs.size == at + 1 and every index, input in inputs {
      carries(input, all[index], fields) and input.fits_into(fields.size)
    }

    inputs.push(other.into_input(fields))
  }

  prove every at, input in inputs { stands_for(input, all[at], fields) } by {
    carried_whole(input, all[at], fields)
  }

  possible = region.simplified(carried_from_all(inputs, fields.size))
  prove every row: Row {
    has(possible, row.values(fields)) == any input in inputs { input.reaches(row.values(fields)) }
  }

  prove every row: Row {
    has(possible, row.values(fields)) == any each in all { each.can_hold(row) }
  }

  prove every row: Row, table: Text, source: List<Int> {
    (any input in inputs { input.leads_to(row.values(fields), table, source) })
      == any each in all { each.draws_on(row, table, source) }
  }

  Planned(fields, possible, :inputs(inputs))
}

fn carried_from_all(inputs: [Input], width: Size) -> Region {
  proved require every input in inputs { input.fits_into(width) and input.plan.is_well_formed() }
  claim have_width(result, width)
  claim every row: List<Int> {
    if row.size == width {
      has(result, row) == any input in inputs { input.reaches(row) }
    }
  }

  inputs.flat_map(input => input.carried(input.plan.possible, width))
}

fn united_fields(first: [Field], others: [Planned]) -> List<Field> fails Problem {
  proved require are_distinct(first)
  claim if succeeds {
    are_distinct(result)
      and takes_in(result, first)
      and every other in others { takes_in(result, other.fields) }
  }

  var fields = copy first
  for other in others { widen_all(edit fields, other.fields) }

  fields
}

// Lets the fields of a union have the values of one more of its inputs.
fn widen_all(edit fields: List<Field>, others: [Field]) fails Problem {
  proved require are_distinct(fields) and are_distinct(others)
  claim succeeds
    == ((every other in others { has_field(old fields, other.name) })
      and every field in old fields {
        any other in others {
          other.name == field.name and field.domain.is_like(other.domain)
        }
      })

  claim if succeeds {
    fields.size == (old fields).size
      and every at, field in fields { field.is_widened((old fields)[at], others) }
  }

  claim if succeeds {
    are_distinct(fields) and takes_in(fields, old fields) and takes_in(fields, others)
  }

  for other in others { _ = field_named(fields, other.name) }
  for edit field in fields { field.widen(field_named(others, field.name)) }
}

fn plan_join(take left: Planned, take right: Planned, on: [Text]) -> Planned fails Problem {
  claim if succeeds { result.is_join_of(old left, old right) }

  fields = joined_fields(left.fields, right.fields, on)
  (a, b) = (left.into_input(fields), right.into_input(fields))
  proof {
    carried_whole(a, old left, fields)
    carried_whole(b, old right, fields)
  }

  possible = region.intersection(
    a.carried(a.plan.possible, fields.size),
    b.carried(b.plan.possible, fields.size),
  )

  Planned(fields, possible, :inputs([a, b]))
}

// A name that both sides have is refused unless it's joined on. Treating the two fields as one
// would overlook the pairs of rows in which they differ.
fn joined_fields(left: [Field], right: [Field], on: [Text]) -> List<Field> fails Problem {
  proved require are_distinct(left) and are_distinct(right)

  // The sides share just the keys, and each key is of one kind.
  claim succeeds
    == ((every key in on { has_field(left, key) and has_field(right, key) }) and every a in left {
      every b in right {
        if a.name == b.name { on.has(a.name) and a.domain.is_like(b.domain) }
      }
    })

  claim if succeeds {
    are_distinct(result) and every field in result { field.is_joined(left, right) }
  }

  claim if succeeds {
    every field in left + right { has_field(result, field.name) }
  }

  keys = on.map(key => field_named(left, key).joined_to(field_named(right, key)))
  var fields = left.map(field => copy (keys.first_where(key => key.name == field.name) else field))
  fields.append(right.filter(field => not on.has(field.name)))
  check_distinct(fields)
  prove every at, field in left { fields[at].name == field.name }
  prove every field in left { has_field(fields, field.name) }
  prove every field in right { has_field(fields, field.name) }
  categories_first(fields)
}

// Carries each field over to the one of `result_fields` that has its name, if there is one.
fn Planned.into_input(take self, result_fields: [Field]) -> Input {
  claim carries(result, old self, result_fields) and result.fits_into(result_fields.size)

  Input { positions: @fields.map(field => position_of(result_fields, field.name)), plan: @plan }
}

// Returns the rows that statements cover, for each table that has been planned.
fn Planner.covered(edit self) -> Map<Text, Region> {
  claim @follows(old self)
  claim every words: List<Text>, table: Text, source: Row {
    if extends(words, @codebook.names)
        and (old @tables).has(table)
        and @ledger.tables.get(table) is some(fields) {
      lists(result, table, source.values(fields)) == @ledger.covers(table, source, words)
    }
  }

  var covered = Map<Text, Region>()
  for table in @tables { covered[table] = [] }
  for _, statement in @ledger.standing {
    invariant @follows(old self)
      and identical(@tables, old @tables)
      and every table: Text { covered.has(table) == @tables.has(table) }
    invariant every words: List<Text>, table: Text, source: Row {
      if extends(words, @codebook.names)
          and @tables.has(table)
          and @ledger.tables.get(table) is some(fields) {
        lists(covered, table, source.values(fields)) == any id, earlier in @ledger.standing {
          not _rest.has(id) and earlier.table == table and source.meets(earlier.conditions, words)
        }
      }
    }

    edit blocks = covered.get(statement.table) else continue
    blocks.push(@codebook.block(statement.conditions, @ledger.tables[statement.table]))
  }

  covered
}

// The claims above are written in these terms.

spec fn Field.is_widened(self, before: Field, others: [Field]) -> Bool {
  @name == before.name and any other in others {
    other.name == @name and @domain.is_union_of(before.domain, other.domain)
  }
}

// Whether this is a field of just one side, or joins those of both.
spec fn Field.is_joined(self, left: [Field], right: [Field]) -> Bool {
  if not has_field(right, @name) {
    return any a in left { identical(a, self) }
  }

  if not has_field(left, @name) {
    return any b in right { identical(b, self) }
  }

  any a in left {
    any b in right {
      a.name == @name and b.name == @name and @domain.is_join_of(a.domain, b.domain)
    }
  }
}

// Whether this planner has kept the codes and the tables of an earlier one.
spec fn Planner.follows(self, earlier: Planner) -> Bool {
  identical(@ledger, earlier.ledger)
    and extends(@codebook.names, earlier.codebook.names)
    and every table in earlier.tables { @tables.has(table) }
}

spec fn Planner.has_planned(self, planned: Planned, step: Step) -> Bool {
  (every table: Text {
    if step.reads(table) { @tables.has(table) }
  })
    and every words: List<Text> {
      if extends(words, @codebook.names) { planned.means(step, @ledger.tables, words) }
    }
}

// Whether the plan has just the rows that the query could give, each with just the table rows that
// could change it.
spec fn Planned.means(self, step: Step, tables: Tables, words: [Text]) -> Bool {
  opaque

  @keeps_to_fields(words)
    and (every row: Row { @can_hold(row) == step.can_give(row, tables, words) })
    and (every row: Row, table: Text, source: Row {
      if tables.get(table) is some(fields) {
        @draws_on(row, table, source.values(fields))
          == step.depends_on(row, table, source, tables, words)
      }
    })
    and every row: Row, table: Text, source: List<Int> {
      if @draws_on(row, table, source) {
        tables.get(table) is some(fields) and source.size == fields.size
      }
    }
}

spec fn Planned.can_hold(self, row: Row) -> Bool { has(@plan.possible, row.values(@fields)) }

spec fn Planned.draws_on(self, row: Row, table: Text, source: [Int]) -> Bool {
  draws_on(@plan, row.values(@fields), table, source)
}

// Whether every possible row has values that the fields allow.
spec fn Planned.keeps_to_fields(self, words: [Text]) -> Bool {
  every row: Row {
    if @can_hold(row) { row.fits(@fields, words) }
  }
}

spec fn Planned.is_filter_of(
  self,
  input: Planned,
  alternatives: [List<Condition>],
  words: [Text],
) -> Bool {
  identical(@fields, input.fields)
    and (every row: Row {
      @can_hold(row) == (input.can_hold(row) and row.meets_any(alternatives, words))
    })
    and every row: Row, table: Text, source: List<Int> {
      @draws_on(row, table, source)
        == (input.draws_on(row, table, source) and row.meets_any(alternatives, words))
    }
}

spec fn Planned.is_group_of(self, input: Planned, keys: [Text]) -> Bool {
  (every row: Row {
    @can_hold(row)
      == (keys.size == 0
        or any member: Row { member.agrees_in(keys, row) and input.can_hold(member) })
  })
    and (every row: Row, table: Text, source: List<Int> {
      @draws_on(row, table, source) == any member: Row {
        member.agrees_in(keys, row) and input.draws_on(member, table, source)
      }
    })
    and every words: List<Text> {
      if input.keeps_to_fields(words) { @keeps_to_fields(words) }
    }
}

spec fn Planned.is_renaming_of(self, input: Planned, field: Text, new_name: Text) -> Bool {
  (every row: Row {
    @can_hold(row) == input.can_hold(row.swapped(field, new_name))
  })
    and (every row: Row, table: Text, source: List<Int> {
      @draws_on(row, table, source) == input.draws_on(row.swapped(field, new_name), table, source)
    })
    and every words: List<Text> {
      if input.keeps_to_fields(words) { @keeps_to_fields(words) }
    }
}

spec fn Planned.is_union_of(self, inputs: [Planned]) -> Bool {
  (every row: Row {
    @can_hold(row) == any input in inputs { input.can_hold(row) }
  })
    and (every row: Row, table: Text, source: List<Int> {
      @draws_on(row, table, source) == any input in inputs { input.draws_on(row, table, source) }
    })
    and every words: List<Text> {
      if every input in inputs { input.keeps_to_fields(words) } { @keeps_to_fields(words) }
    }
}

spec fn Planned.is_join_of(self, left: Planned, right: Planned) -> Bool {
  (every row: Row {
    @can_hold(row) == (left.can_hold(row) and right.can_hold(row))
  })
    and (every row: Row, table: Text, source: List<Int> {
      @draws_on(row, table, source)
        == (@can_hold(row)
          and (left.draws_on(row, table, source) or right.draws_on(row, table, source)))
    })
    and every words: List<Text> {
      if left.keeps_to_fields(words) and right.keeps_to_fields(words) { @keeps_to_fields(words) }
    }
}

// Whether this input has that plan, and carries each of its fields to the `kept` one of that name.
spec fn carries(input: Input, planned: Planned, kept: [Field]) -> Bool {
  identical(input.plan, planned.plan)
    and input.positions.size == planned.fields.size
    and every at, field in planned.fields {
      if input.positions[at] is some(to) {
        to < kept.size and kept[to].name == field.name
      } else {
        not has_field(kept, field.name)
      }
    }
}

spec fn stands_for(input: Input, planned: Planned, fields: [Field]) -> Bool {
  (every row: Row { input.reaches(row.values(fields)) == planned.can_hold(row) })
    and every row: Row, table: Text, source: List<Int> {
      input.leads_to(row.values(fields), table, source) == planned.draws_on(row, table, source)
    }
}

spec fn Row.shares(self, other: Row, fields: [Field], kept: [Field]) -> Bool {
  every field in fields {
    if has_field(kept, field.name) { @value(field.name) == other.value(field.name) }
  }
}

// Whether `fields` have the same names as the `others`, and allow all the rows that those do.
spec fn takes_in(fields: [Field], others: [Field]) -> Bool {
  (every name: Text { has_field(fields, name) == has_field(others, name) })
    and every row: Row, words: List<Text> {
      if row.fits(others, words) { row.fits(fields, words) }
    }
}
