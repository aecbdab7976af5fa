// Checks a query, and turns it into a plan, which has positions and codes in place of names.

part of completeness

type Planner { ledger: read Ledger, codebook: Codebook = Codebook {}, tables: Set<Text> = Set() }

type Planned { fields: List<Field>, plan: Plan }
  claim are_distinct(@fields)

fn Planned.new(take fields: List<Field>, take possible: Region, take source: Source) -> Planned {
  proved require are_distinct(fields)

  Planned { plan: Plan { width: fields.size, possible, source }, fields }
}

fn Planner.plan(edit self, step: Step) -> Planned fails Problem {
  match step {
    :table(table) => @plan_table(table)
    :filter(input, alternatives) => @plan_filter(@plan(input), alternatives)
    :group(input, keys, totals) => plan_group(@plan(input), keys, totals)
    :rename(input, field, new_name) => plan_rename(@plan(input), field, new_name)
    :union(first, others) => plan_union(@plan(first), others.map(other => @plan(other)))
    :join(left, right, on) => plan_join(@plan(left), @plan(right), on)
  }
}

fn Planner.plan_table(edit self, table: Str) -> Planned fails Problem {
  fields = @ledger.fields_of(table)
  @tables.add(table)
  Planned(fields, [@codebook.whole_block(fields)], :table(table))
}

// A filter only narrows what's possible, so it needs no plan of its own.
fn Planner.plan_filter(edit self, take input: Planned, alternatives: [List<Condition>]) -> Planned
    fails Problem {
  for conditions in alternatives { check_conditions(conditions, input.fields) }

  passing = alternatives.map(conditions => @codebook.block(conditions, input.fields))
  input.plan.possible = region.intersection(input.plan.possible, passing)
  input
}

// Only the keys are carried over. A total can have any value, even if it's named after a field of
// the input, so a filter on it never excuses a group from being complete.
fn plan_group(take input: Planned, keys: [Text], totals: [Text]) -> Planned fails Problem {
  for key in keys { _ = field_named(input.fields, key) }
  key_fields = input.fields.filter(field => keys.has(field.name))
  fields = key_fields + totals.map(total => number(total))
  check_distinct(fields)

  rows = input.into_input(key_fields)
  possible = if keys.is_empty() {
    [Block.filled(fields.size, [whole_range])]
  } else {
    region.simplified(rows.carried(rows.plan.possible, fields.size))
  }

  Planned(fields, possible, :inputs([rows]))
}

fn plan_rename(take input: Planned, field: Str, new_name: Str) -> Planned fails Problem {
  at = position_of(input.fields, field) else fail :unknown_field(field)
  input.fields[at].name = new_name
  check_distinct(input.fields)
  input
}

fn plan_union(take first: Planned, take others: List<Planned>) -> Planned fails Problem {
  var fields = first.fields
  for other in others { widen_all(edit fields, other.fields) }

  var inputs: List<Input> = [first.into_input(fields)]
  for other in take others { inputs.push(other.into_input(fields)) }
  possible = inputs.flat_map(input => input.carried(input.plan.possible, fields.size))
  Planned(fields, region.simplified(possible), :inputs(inputs))
}

// Lets the fields of a union have the values of one more of its inputs.
fn widen_all(edit fields: List<Field>, others: [Field]) fails Problem {
  proved require are_distinct(fields) and are_distinct(others)
  claim succeeds
    == ((every other in others { has_field(old fields, other.name) })
      and every field in old fields {
        any other in others {
          other.name == field.name and field.domain.is_like(other.domain)
        }
      })

  claim if succeeds {
    fields.size == (old fields).size
      and every at, field in fields { field.is_widened((old fields)[at], others) }
  }

  for other in others { _ = field_named(fields, other.name) }
  for at, edit field in fields {
    invariant every index in 0..at { fields[index].is_widened((old fields)[index], others) }

    field.widen(field_named(others, field.name))
  }
}

fn plan_join(take left: Planned, take right: Planned, on: [Text]) -> Planned fails Problem {
  fields = joined_fields(left.fields, right.fields, on)
  (a, b) = (left.into_input(fields), right.into_input(fields))
  possible = region.intersection(
    a.carried(a.plan.possible, fields.size),
    b.carried(b.plan.possible, fields.size),
  )

  Planned(fields, possible, :inputs([a, b]))
}

// A name that both sides have is refused unless it's joined on. Treating the two fields as one
// would overlook the pairs of rows in which they differ.
fn joined_fields(left: [Field], right: [Field], on: [Text]) -> List<Field> fails Problem {
  proved require are_distinct(left) and are_distinct(right)

  // The sides share just the keys, and each key is of one kind.
  claim succeeds
    == ((every key in on { has_field(left, key) and has_field(right, key) }) and every a in left {
      every b in right {
        if a.name == b.name { on.has(a.name) and a.domain.is_like(b.domain) }
      }
    })

  claim if succeeds {
    are_distinct(result) and every field in result { field.is_joined(left, right) }
  }

  claim if succeeds {
    every field in left + right { has_field(result, field.name) }
  }

  keys = on.map(key => field_named(left, key).joined_to(field_named(right, key)))
  var fields = left.map(field => copy (keys.first_where(key => key.name == field.name) else field))
  fields.append(right.filter(field => not on.has(field.name)))
  check_distinct(fields)
  prove every at, field in left { fields[at].name == field.name }
  prove every field in left { has_field(fields, field.name) }
  prove every field in right { has_field(fields, field.name) }
  categories_first(fields)
}

// Carries each field over to the one of `result_fields` that has its name, if there is one.
fn Planned.into_input(take self, result_fields: [Field]) -> Input {
  Input { positions: @fields.map(field => position_of(result_fields, field.name)), plan: @plan }
}

// Returns the rows that statements cover, for each table that has been planned.
fn Planner.covered(edit self) -> Map<Text, Region> {
  var covered = Map<Text, Region>()
  for table in @tables { covered[table] = [] }
  for _, statement in @ledger.standing {
    edit blocks = covered.get(statement.table) else continue
    blocks.push(@codebook.block(statement.conditions, @ledger.tables[statement.table]))
  }

  covered
}

// The claims above are written in these terms.

spec fn Field.is_widened(self, before: Field, others: [Field]) -> Bool {
  @name == before.name and any other in others {
    other.name == @name and @domain.is_union_of(before.domain, other.domain)
  }
}

// Whether this is a field of just one side, or joins those of both.
spec fn Field.is_joined(self, left: [Field], right: [Field]) -> Bool {
  if not has_field(right, @name) {
    return any a in left { identical(a, self) }
  }

  if not has_field(left, @name) {
    return any b in right { identical(b, self) }
  }

  any a in left {
    any b in right {
      a.name == @name and b.name == @name and @domain.is_join_of(a.domain, b.domain)
    }
  }
}
