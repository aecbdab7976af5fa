// Works out the fields of a union or a join, from those of its inputs.

part of completeness

// Returns the fields of a union, which have the values of all its inputs.
fn united_fields(first: [Field], others: [[Field]]) -> List<Field> fails Problem {
  proved require are_distinct(first) and every other in others { are_distinct(other) }
  claim if succeeds {
    are_distinct(result)
      and takes_in(result, first)
      and every other in others { takes_in(result, other) }
  }

  var fields = copy first
  for other in others { widen_all(edit fields, other) }
  fields
}

// Lets the fields of a union have the values of one more of its inputs.
fn widen_all(edit fields: List<Field>, others: [Field]) fails Problem {
  proved require are_distinct(fields) and are_distinct(others)
  claim succeeds
    == ((every other in others { has_field(old fields, other.name) })
      and every field in old fields {
        any other in others {
          other.name == field.name and field.domain.is_like(other.domain)
        }
      })

  claim if succeeds {
    fields.size == (old fields).size
      and every at, field in fields { field.is_widened((old fields)[at], others) }
  }

  claim if succeeds {
    are_distinct(fields) and takes_in(fields, old fields) and takes_in(fields, others)
  }

  for other in others { _ = field_named(fields, other.name) }
  for edit field in fields { field.widen(field_named(others, field.name)) }
}

// Lets the field have the other one's values too.
fn Field.widen(edit self, other: Field) fails Problem {
  claim @name == old @name and succeeds == (old @domain).is_like(other.domain)
  claim if succeeds { @domain.is_union_of(old @domain, other.domain) }

  if edit @domain is :listed(values) and other.domain is :listed(more) {
    return values.add_all(more)
  }

  @domain = match (@domain, other.domain) {
    (:listed(_) | :any_text, :listed(_) | :any_text) => :any_text
    (:numbers(a), :numbers(b)) =>
      :numbers(Interval { low: min(a.low, b.low), high: max(a.high, b.high) })
    else => fail :wrong_kind(@name)
  }
}

// A name that both sides have is refused unless it's joined on. Treating the two fields as one
// would overlook the pairs of rows in which they differ.
fn joined_fields(left: [Field], right: [Field], on: [Text]) -> List<Field> fails Problem {
  proved require are_distinct(left) and are_distinct(right)

  // The sides share just the keys, and each key is of one kind.
  claim succeeds
    == ((every key in on { has_field(left, key) and has_field(right, key) }) and every a in left {
      every b in right {
        if a.name == b.name { on.has(a.name) and a.domain.is_like(b.domain) }
      }
    })

  claim if succeeds {
    are_distinct(result) and every field in result { field.is_joined(left, right) }
  }

  claim if succeeds {
    every field in left + right { has_field(result, field.name) }
  }

  keys = on.map(key => field_named(left, key).joined_to(field_named(right, key)))
  var fields = left.map(field => copy (keys.first_where(key => key.name == field.name) else field))
  fields.append(right.filter(field => not on.has(field.name)))
  check_distinct(fields)
  prove every at, field in left { fields[at].name == field.name }
  prove every field in left { has_field(fields, field.name) }
  prove every field in right { has_field(fields, field.name) }
  categories_first(fields)
}

// Returns the field that a join has for two that it makes equal. It knows the values of both, so
// that one which only one side has isn't taken for a typing mistake. An open category defers to a
// listed one, or reports would have to spell out the whole list.
fn Field.joined_to(self, other: Field) -> Field fails Problem {
  proved require @name == other.name
  claim succeeds == @domain.is_like(other.domain)
  claim if succeeds {
    result.name == @name and result.domain.is_join_of(@domain, other.domain)
  }

  match (@domain, other.domain) {
    (:listed(_), :any_text) => self
    (:any_text, :listed(_)) => other
    else => {
      var field = copy self
      field.widen(other)
      field
    }
  }
}

// The claims above are written in these terms.

// Whether `fields` have the same names as the `others`, and allow all the rows that those do.
spec fn takes_in(fields: [Field], others: [Field]) -> Bool {
  (every name: Text { has_field(fields, name) == has_field(others, name) })
    and every row: Row, words: List<Text> {
      if row.fits(others, words) { row.fits(fields, words) }
    }
}

spec fn Field.is_widened(self, before: Field, others: [Field]) -> Bool {
  @name == before.name and any other in others {
    other.name == @name and @domain.is_union_of(before.domain, other.domain)
  }
}

// Whether this is a field of just one side, or joins those of both.
spec fn Field.is_joined(self, left: [Field], right: [Field]) -> Bool {
  if not has_field(right, @name) {
    return any a in left { identical(a, self) }
  }

  if not has_field(left, @name) {
    return any b in right { identical(b, self) }
  }

  any a in left {
    any b in right {
      a.name == @name and b.name == @name and @domain.is_join_of(a.domain, b.domain)
    }
  }
}

// Whether both are categories, or both are numbers.
spec fn Domain.is_like(self, other: Domain) -> Bool {
  (self is :numbers(_)) == (other is :numbers(_))
}

spec fn Domain.is_union_of(self, a: Domain, b: Domain) -> Bool {
  match (a, b) {
    (:listed(x), :listed(y)) => self is :listed(both)
      and every value: Text { both.has(value) == (x.has(value) or y.has(value)) }
    (:numbers(x), :numbers(y)) =>
      self is :numbers(both) and both.low == min(x.low, y.low) and both.high == max(x.high, y.high)
    else => a.is_like(b) and self is :any_text
  }
}

spec fn Domain.is_join_of(self, a: Domain, b: Domain) -> Bool {
  match (a, b) {
    (:listed(_), :any_text) => identical(self, a)
    (:any_text, :listed(_)) => identical(self, b)
    else => @is_union_of(a, b)
  }
}
