// Checks a query, and turns it into a plan, which has positions and codes in place of names.

part of completeness

type Planner { ledger: read Ledger, codebook: Codebook = Codebook {}, tables: Set<Text> = Set() }

type Planned { fields: List<Field>, plan: Plan }

fn Planned.new(take fields: List<Field>, take possible: Region, take source: Source) -> Planned {
  Planned { plan: Plan { width: fields.size, possible, source }, fields }
}

fn Planner.plan(edit self, step: Step) -> Planned fails Problem {
  match step {
    :table(table) => @plan_table(table)
    :filter(input, alternatives) => @plan_filter(@plan(input), alternatives)
    :group(input, keys, totals) => plan_group(@plan(input), keys, totals)
    :rename(input, field, new_name) => plan_rename(@plan(input), field, new_name)
    :union(first, others) => plan_union(@plan(first), others.map(other => @plan(other)))
    :join(left, right, on) => plan_join(@plan(left), @plan(right), on)
  }
}

fn Planner.plan_table(edit self, table: Str) -> Planned fails Problem {
  fields = @ledger.fields_of(table)
  @tables.add(table)
  Planned(fields, [@codebook.whole_block(fields)], :table(table))
}

// A filter only narrows what's possible, so it needs no plan of its own.
fn Planner.plan_filter(edit self, take input: Planned, alternatives: [List<Condition>]) -> Planned
    fails Problem {
  for conditions in alternatives { check_conditions(conditions, input.fields) }

  passing = alternatives.map(conditions => @codebook.block(conditions, input.fields))
  input.plan.possible = region.intersection(input.plan.possible, passing)
  input
}

// Only the keys are carried over. A total can have any value, even if it's named after a field of
// the input, so a filter on it never excuses a group from being complete.
fn plan_group(take input: Planned, keys: [Text], totals: [Text]) -> Planned fails Problem {
  for key in keys { _ = field_named(input.fields, key) }
  key_fields = input.fields.filter(field => keys.has(field.name))
  fields = key_fields + totals.map(total => number(total))
  check_distinct(fields)

  rows = input.into_input(key_fields)
  possible = if keys.is_empty() {
    [Block.filled(fields.size, [whole_range])]
  } else {
    region.simplified(rows.carried(rows.plan.possible, fields.size))
  }

  Planned(fields, possible, :inputs([rows]))
}

fn plan_rename(take input: Planned, field: Str, new_name: Str) -> Planned fails Problem {
  at = position_of(input.fields, field) else fail :unknown_field(field)
  input.fields[at].name = new_name
  check_distinct(input.fields)
  input
}

fn plan_union(take first: Planned, take others: List<Planned>) -> Planned fails Problem {
  var fields = first.fields
  for other in others {
    for field in other.fields { _ = field_named(fields, field.name) }
    for edit field in fields { field.widen(field_named(other.fields, field.name)) }
  }

  var inputs: List<Input> = [first.into_input(fields)]
  for other in take others { inputs.push(other.into_input(fields)) }
  possible = inputs.flat_map(input => input.carried(input.plan.possible, fields.size))
  Planned(fields, region.simplified(possible), :inputs(inputs))
}

fn plan_join(take left: Planned, take right: Planned, on: [Text]) -> Planned fails Problem {
  fields = joined_fields(left.fields, right.fields, on)
  (a, b) = (left.into_input(fields), right.into_input(fields))
  possible = region.intersection(
    a.carried(a.plan.possible, fields.size),
    b.carried(b.plan.possible, fields.size),
  )

  Planned(fields, possible, :inputs([a, b]))
}

// A name that both sides have is refused unless it's joined on. Treating the two fields as one
// would overlook the pairs of rows in which they differ.
fn joined_fields(left: [Field], right: [Field], on: [Text]) -> List<Field> fails Problem {
  keys = on.map(key => field_named(left, key).joined_to(field_named(right, key)))
  var fields = left.map(field => copy (keys.first_where(key => key.name == field.name) else field))
  fields.append(right.filter(field => not on.has(field.name)))
  check_distinct(fields)
  categories_first(fields)
}

// Carries each field over to the one of `result_fields` that has its name, if there is one.
fn Planned.into_input(take self, result_fields: [Field]) -> Input {
  Input { positions: @fields.map(field => position_of(result_fields, field.name)), plan: @plan }
}

// Returns the rows that statements cover, for each table that has been planned.
fn Planner.covered(edit self) -> Map<Text, Region> {
  var covered = Map<Text, Region>()
  for table in @tables { covered[table] = [] }
  for _, statement in @ledger.standing {
    edit blocks = covered.get(statement.table) else continue
    blocks.push(@codebook.block(statement.conditions, @ledger.tables[statement.table]))
  }

  covered
}
