// The fields of a table or a result, and the values that each can have.

part of completeness

pub type Field { name: Text, domain: Domain }

type Domain = listed(Set<Text>) | any_text | numbers(Interval)

// A category whose values are all known. Statements about each of them add up to the whole.
pub fn category(name: Str, values: [Text]) -> Field {
  claim result.name == name
    and result.domain is :listed(known)
    and every value: Text { known.has(value) == values.has(value) }

  Field { name, domain: :listed(Set.of(values)) }
}

// A category that can have any value. Naming values never covers the ones that weren't named.
pub fn open_category(name: Str) -> Field {
  claim result.name == name and result.domain is :any_text

  Field { name, domain: :any_text }
}

// A whole number from `low` to `high`, including both.
pub fn number(name: Str, low: Int = Int.min_value(), high: Int = Int.max_value()) -> Field {
  claim result.name == name
    and result.domain is :numbers(bounds)
    and bounds.low == low
    and bounds.high == high

  Field { name, domain: :numbers(Interval { low, high }) }
}

fn Domain.is_empty(self) -> Bool {
  match self {
    :listed(values) => values.is_empty()
    :any_text => false
    :numbers(bounds) => bounds.low > bounds.high
  }
}

// Regions are cut by their earlier fields first. This order gives "these branches, from this day
// on", which is usually far shorter than a list of branches for each day.
fn categories_first(fields: [Field]) -> List<Field> {
  claim is_permutation(result, fields)
  claim if are_distinct(fields) { are_distinct(result) }
  claim every name: Text { has_field(result, name) == has_field(fields, name) }

  fields.sorted_by(field => field.domain is :numbers(_))
}

fn position_of(fields: [Field], name: Str) -> Size? {
  fields.find_where(field => field.name == name)
}

fn field_named(fields: [Field], name: Str) -> read Field fails Problem {
  from fields

  fields.first_where(field => field.name == name) else fail :unknown_field(name)
}

fn check_distinct(fields: [Field]) fails Problem {
  claim succeeds == are_distinct(fields)

  for at, field in fields {
    if position_of(fields, field.name) != at { fail :duplicate_field(field.name) }
  }
}

// The claims above are written in these terms, and those of meaning.stet.

spec fn has_field(fields: [Field], name: Text) -> Bool {
  any field in fields { field.name == name }
}
