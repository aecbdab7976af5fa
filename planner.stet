// Checks a query, and turns it into a plan, which has positions and codes in place of names.

part of completeness

type Planner { ledger: read Ledger, codebook: Codebook }

type Planned { fields: List<Field>, plan: Plan }
  claim are_distinct(@fields) and @plan.width == @fields.size and @plan.is_well_formed()

fn Planned.new(take fields: List<Field>, take possible: Region, take source: Source) -> Planned {
  proved require are_distinct(fields)
    and have_width(possible, fields.size)
    and none_is_empty(possible)
  proved require if source is :inputs(inputs) {
    every input in inputs { input.fits_into(fields.size) and input.plan.is_well_formed() }
  }

  Planned { plan: Plan { width: fields.size, possible, source }, fields }
}

fn Planner.plan(edit self, step: Step) -> Planned fails Problem {
  claim @follows(old self)
  claim if succeeds { @has_planned(result, step) }

  match step {
    :table(table) => @plan_table(table)
    :filter(input, alternatives) => @plan_filter(@plan(input), alternatives)
    :group(input, keys, totals) => plan_group(@plan(input), keys, totals, keys.is_empty())
    :select(input, fields) => plan_group(@plan(input), fields, [], always_has_row: false)
    :rename(input, field, new_name) => plan_rename(@plan(input), field, new_name)
    :union(first, others) => plan_union(@plan(first), @plan_each(others))
    :join(left, right, on) => plan_join(@plan(left), @plan(right), on)
  }
}

fn Planner.plan_each(edit self, steps: [Step]) -> List<Planned> fails Problem {
  claim @follows(old self)
  claim if succeeds {
    result.size == steps.size and every at, step in steps { @has_planned(result[at], step) }
  }

  var plans = List<Planned>()
  for at, step in steps {
    invariant @follows(old self) and plans.size == at
    invariant every index, planned in plans { @has_planned(planned, steps[index]) }

    plans.push(@plan(step))
  }

  plans
}

fn Planner.plan_table(edit self, table: Str) -> Planned fails Problem {
  claim @follows(old self) and succeeds == @ledger.tables.has(table)
  claim if succeeds { @has_planned(result, :table(table)) }

  fields = @ledger.fields_of(table)
  possible = @codebook.possible_rows(@ledger, table, @ledger.facts_by_field(table))
  Planned(fields, possible, :table(table))
}

// A filter only narrows what's possible, so it needs no plan of its own.
fn Planner.plan_filter(edit self, take input: Planned, alternatives: [List<Condition>]) -> Planned
    fails Problem {
  claim @follows(old self)
    and succeeds == every conditions in alternatives { can_ask(conditions, (old input).fields) }
  claim if succeeds {
    every words: List<Text> {
      if extends(words, @codebook.names) { result.is_filter_of(old input, alternatives, words) }
    }
  }

  for conditions in alternatives { check_conditions(conditions, input.fields) }

  passing = @codebook.blocks(alternatives, input.fields)
  input.plan.possible = region.intersection(input.plan.possible, passing)
  input
}

// Only the keys are carried over. A total can have any value, even if it's named after a field of
// the input, so a filter on it never excuses a group from being complete.
fn plan_group(take input: Planned, keys: [Text], totals: [Text], always_has_row: Bool) -> Planned
    fails Problem {
  proved require if always_has_row { keys.is_empty() }
  claim succeeds
    == ((every key in keys { has_field((old input).fields, key) and not totals.has(key) })
      and totals.all_distinct(total => total))
  claim if succeeds { result.is_group_of(old input, keys, always_has_row) }

  for key in keys { _ = field_named(input.fields, key) }
  key_fields = input.fields.filter(field => keys.has(field.name))
  fields = key_fields + totals.map(total => number(total))
  check_distinct(fields)

  spec planned = input
  rows = input.into_input(key_fields)
  possible = if always_has_row {
    [Block.filled(fields.size, [whole_range])]
  } else {
    region.simplified(rows.carried(rows.plan.possible, fields.size))
  }

  proof grouped_by_name(rows, planned, key_fields, fields, keys)
  prove every row: Row {
    has(possible, row.values(fields)) == (always_has_row or rows.reaches(row.values(fields)))
  }

  Planned(fields, possible, :inputs([rows]))
}

fn plan_rename(take input: Planned, field: Str, new_name: Str) -> Planned fails Problem {
  claim succeeds
    == (has_field((old input).fields, field)
      and (new_name == field or not has_field((old input).fields, new_name)))
  claim if succeeds { result.is_renaming_of(old input, field, new_name) }

  at = position_of(input.fields, field) else fail :unknown_field(field)
  input.fields[at].name = new_name
  check_distinct(input.fields)
  input
}

fn plan_union(take first: Planned, take others: List<Planned>) -> Planned fails Problem {
  claim if succeeds { result.is_union_of([old first] + old others) }

  spec all = [first] + others
  fields = united_fields(first.fields, others.map(other => other.fields[..]))
  prove every each in all { takes_in(fields, each.fields) }

  var inputs: List<Input> = [first.into_input(fields)]
  for at, other in take others {
    invariant inputs.size == at + 1 and every index, input in inputs {
      carries(input, all[index], fields) and input.fits_into(fields.size)
    }

    inputs.push(other.into_input(fields))
  }

  possible = region.simplified(carried_from_all(inputs, fields.size))
  proof united_by_name(inputs, all, fields)
  prove every row: Row {
    has(possible, row.values(fields)) == any input in inputs { input.reaches(row.values(fields)) }
  }

  Planned(fields, possible, :inputs(inputs))
}

fn carried_from_all(inputs: [Input], width: Size) -> Region {
  proved require every input in inputs { input.fits_into(width) and input.plan.is_well_formed() }
  claim have_width(result, width)
  claim every row: List<Int> {
    if row.size == width {
      has(result, row) == any input in inputs { input.reaches(row) }
    }
  }

  inputs.flat_map(input => input.carried(input.plan.possible, width))
}

fn plan_join(take left: Planned, take right: Planned, on: [Text]) -> Planned fails Problem {
  claim if succeeds { result.is_join_of(old left, old right) }

  fields = joined_fields(left.fields, right.fields, on)
  (a, b) = (left.into_input(fields), right.into_input(fields))
  proof {
    carried_whole(a, old left, fields)
    carried_whole(b, old right, fields)
  }

  possible = region.intersection(
    a.carried(a.plan.possible, fields.size),
    b.carried(b.plan.possible, fields.size),
  )

  Planned(fields, possible, :inputs([a, b]))
}

// Carries each field over to the one of `result_fields` that has its name, if there is one.
fn Planned.into_input(take self, result_fields: [Field]) -> Input {
  claim carries(result, old self, result_fields) and result.fits_into(result_fields.size)

  Input { positions: @fields.map(field => position_of(result_fields, field.name)), plan: @plan }
}
