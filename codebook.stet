// Turns conditions into regions and back, by giving each category value a number.

part of completeness

// Codes count up from 0. The numbers that aren't in use stand for all the values that nobody has
// named, so "any product but tea" is every number except tea's.
type Codebook { codes: Map<Text, Int> = Map(), names: List<Text> = [] }

fn Codebook.code(edit self, name: Str) -> Int {
  if @codes.get(name) is some(code) { return code }

  @codes[name] = @names.size
  @names.push(name)
  @names.size - 1
}

// Returns the rows that meet all the conditions, which have been checked against the fields.
fn Codebook.block(edit self, conditions: [Condition], fields: [Field]) -> Block {
  block_of(conditions, fields, name => @code(name))
}

// The same, for a codebook that's finished. A new name borrows a negative number, which regions
// treat like any other value that wasn't named.
fn Codebook.look_up_block(self, conditions: [Condition], fields: [Field]) -> Block {
  var new_names = Codebook {}
  block_of(conditions, fields, name => @codes.get(name) else (-1 - new_names.code(name)))
}

fn block_of(conditions: [Condition], fields: [Field], code_of: fn(Str) -> Int) -> Block {
  fields.map(field => {
    var values: Values? = none
    for condition in conditions {
      if condition.field != field.name { continue }

      allowed = values_of(condition.allowed, code_of)
      values = if values is some(earlier) { region.shared(earlier, allowed) } else { allowed }
    }

    values else [whole_range]
  })
}

fn values_of(allowed: Allowed, code_of: fn(Str) -> Int) -> Values {
  match allowed {
    :one_of(names) => names.map(name => only(code_of(name)))
    :none_of(names) => region.without([whole_range], names.map(name => only(code_of(name))))
    :within(intervals) => intervals.map(each => Range { low: each.low, high: each.high })
  }
}

fn only(code: Int) -> Range { Range { low: code, high: code } }

// Returns every row that the fields allow.
fn Codebook.whole_block(edit self, fields: [Field]) -> Block {
  fields.map(field => match field.domain {
    :listed(names) => names.map(name => only(@code(name)))
    :any_text => [whole_range]
    :numbers(bounds) => [Range { low: bounds.low, high: bounds.high }]
  })
}

// Describes each block of a simplified region that lies within the fields' domains. They're sorted,
// so that the order in which values got their codes doesn't show.
fn Codebook.describe(self, blocks: [Block], fields: [Field]) -> List<List<Condition>> {
  var described = blocks.map(block => {
    var conditions = List<Condition>()
    for at, field in fields {
      if @narrowing(block[at], field.domain) is some(allowed) {
        conditions.push(Condition { field: field.name, allowed })
      }
    }

    conditions
  })

  described.sort_by(conditions => conditions.map(condition => condition.sort_key()))
  described
}

// Returns the shortest way to pick these values out of the domain, or none if they're all of it.
fn Codebook.narrowing(self, values: Values, domain: Domain) -> Allowed? {
  match domain {
    :numbers(bounds) => {
      intervals = values.map(range => Interval { low: range.low, high: range.high })
      if intervals == [bounds] { none } else { :within(intervals) }
    }
    :any_text => {
      has_unnamed_values = values.any(range => range.low < 0)
      if not has_unnamed_values { return :one_of(@names_in(values)) }

      all_but(@names_in(region.without([whole_range], values)))
    }
    :listed(known) => {
      names = @names_in(values)
      if names.size * 2 <= known.size { return :one_of(names) }

      all_but(known.difference(Set.of(names)).keys().sorted())
    }
  }
}

fn all_but(names: [Text]) -> Allowed? {
  if names.is_empty() { none } else { :none_of(names) }
}

fn Codebook.names_in(self, values: Values) -> List<Text> {
  values.flat_map(range => copy @names[range.low..=range.high]).sorted()
}
