// The fields of a table or a result, and the values that each can have.

part of completeness

pub type Field { name: Text, domain: Domain }

type Domain = listed(Set<Text>) | any_text | numbers(Interval)

// A category whose values are all known. Statements about each of them add up to the whole.
pub fn category(name: Str, values: [Text]) -> Field {
  claim result.name == name
    and result.domain is :listed(known)
    and every value: Text { known.has(value) == values.has(value) }

  Field { name, domain: :listed(Set.of(values)) }
}

// A category that can have any value. Naming values never covers the ones that weren't named.
pub fn open_category(name: Str) -> Field {
  claim result.name == name and result.domain is :any_text

  Field { name, domain: :any_text }
}

// A whole number from `low` to `high`, including both.
pub fn number(name: Str, low: Int = Int.min_value(), high: Int = Int.max_value()) -> Field {
  claim result.name == name
    and result.domain is :numbers(bounds)
    and bounds.low == low
    and bounds.high == high

  Field { name, domain: :numbers(Interval { low, high }) }
}

fn Domain.is_empty(self) -> Bool {
  match self {
    :listed(values) => values.is_empty()
    :any_text => false
    :numbers(bounds) => bounds.low > bounds.high
  }
}

// Lets the field have the other one's values too.
fn Field.widen(edit self, other: Field) fails Problem {
  claim @name == old @name and succeeds == (old @domain).is_like(other.domain)
  claim if succeeds { @domain.is_union_of(old @domain, other.domain) }

  if edit @domain is :listed(values) and other.domain is :listed(more) {
    return values.add_all(more)
  }

  @domain = match (@domain, other.domain) {
    (:listed(_) | :any_text, :listed(_) | :any_text) => :any_text
    (:numbers(a), :numbers(b)) =>
      :numbers(Interval { low: min(a.low, b.low), high: max(a.high, b.high) })
    else => fail :wrong_kind(@name)
  }
}

// Returns the field that a join has for two that it makes equal. It knows the values of both, so
// that one which only one side has isn't taken for a typing mistake. An open category defers to a
// listed one, or reports would have to spell out the whole list.
fn Field.joined_to(self, other: Field) -> Field fails Problem {
  proved require @name == other.name
  claim succeeds == @domain.is_like(other.domain)
  claim if succeeds {
    result.name == @name and result.domain.is_join_of(@domain, other.domain)
  }

  match (@domain, other.domain) {
    (:listed(_), :any_text) => self
    (:any_text, :listed(_)) => other
    else => {
      var field = copy self
      field.widen(other)
      field
    }
  }
}

// Regions are cut by their earlier fields first. This order gives "these branches, from this day
// on", which is usually far shorter than a list of branches for each day.
fn categories_first(fields: [Field]) -> List<Field> {
  claim is_permutation(result, fields)
  claim if are_distinct(fields) { are_distinct(result) }
  claim every name: Text { has_field(result, name) == has_field(fields, name) }

  fields.sorted_by(field => field.domain is :numbers(_))
}

fn position_of(fields: [Field], name: Str) -> Size? {
  fields.find_where(field => field.name == name)
}

fn field_named(fields: [Field], name: Str) -> read Field fails Problem {
  from fields

  fields.first_where(field => field.name == name) else fail :unknown_field(name)
}

fn check_distinct(fields: [Field]) fails Problem {
  claim succeeds == are_distinct(fields)

  for at, field in fields {
    if position_of(fields, field.name) != at { fail :duplicate_field(field.name) }
  }
}

// The claims above are written in these terms.

spec fn are_distinct(fields: [Field]) -> Bool { fields.all_distinct(field => field.name) }

spec fn Domain.has_values(self) -> Bool {
  match self {
    :listed(values) => values.size > 0
    :any_text => true
    :numbers(bounds) => bounds.low <= bounds.high
  }
}

spec fn has_field(fields: [Field], name: Text) -> Bool {
  any field in fields { field.name == name }
}

// Whether both are categories, or both are numbers.
spec fn Domain.is_like(self, other: Domain) -> Bool {
  (self is :numbers(_)) == (other is :numbers(_))
}

spec fn Domain.is_union_of(self, a: Domain, b: Domain) -> Bool {
  match (a, b) {
    (:listed(x), :listed(y)) => self is :listed(both)
      and every value: Text { both.has(value) == (x.has(value) or y.has(value)) }
    (:numbers(x), :numbers(y)) =>
      self is :numbers(both) and both.low == min(x.low, y.low) and both.high == max(x.high, y.high)
    else => a.is_like(b) and self is :any_text
  }
}

spec fn Domain.is_join_of(self, a: Domain, b: Domain) -> Bool {
  match (a, b) {
    (:listed(_), :any_text) => identical(self, a)
    (:any_text, :listed(_)) => identical(self, b)
    else => @is_union_of(a, b)
  }
}
