// Lemmas for the claims in planner.stet.

part of completeness

// Whatever a block holds stands for some row.
proof fn names_for(values: List<Int>, fields: [Field]) {
  require are_distinct(fields) and values.size == fields.size
  claim any row: Row { row.values(fields) == values }

  spec row = Row { names: fields.map(field => field.name), numbers: values }
  prove every at, field in fields {
    row.names.find(field.name) == at and row.value(field.name) == values[at]
  }

  prove row.values(fields) == values
}

proof fn reaches_by_name(input: Input, planned: Planned, kept: [Field], fields: [Field], row: Row) {
  require carries(input, planned, kept) and kept.is_prefix_of(fields)
  claim input.reaches(row.values(fields)) == any member: Row {
    member.shares(row, planned.fields, kept) and planned.can_hold(member)
  }

  prove every inner: List<Int> {
    if inner.size == planned.fields.size {
      any member: Row { member.values(planned.fields) == inner }
    }
  } by {
    names_for(inner, planned.fields)
  }
}

proof fn leads_by_name(
  input: Input,
  planned: Planned,
  kept: [Field],
  fields: [Field],
  row: Row,
  table: Text,
  source: List<Int>,
) {
  require carries(input, planned, kept) and kept.is_prefix_of(fields)
  claim input.leads_to(row.values(fields), table, source) == any member: Row {
    member.shares(row, planned.fields, kept) and planned.draws_on(member, table, source)
  }

  prove every inner: List<Int> {
    if inner.size == planned.fields.size {
      any member: Row { member.values(planned.fields) == inner }
    }
  } by {
    names_for(inner, planned.fields)
  }
}

// If every field is carried over, the input's row is the result's.
proof fn carried_whole(input: Input, planned: Planned, fields: [Field]) {
  require carries(input, planned, fields)
    and every field in planned.fields { has_field(fields, field.name) }
  claim stands_for(input, planned, fields)
}
