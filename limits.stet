// Limits are the conditions that keep a loaded statement from covering the values that were
// declared after it was saved.

part of completeness

// Statements share their limits, since a million may all have to leave out a thousand new products.
// Lists are only ever added, so a scope keeps its meaning.
type SharedLimits { lists: List<List<Condition>> = [] }

// The rows that a statement's own conditions pick from, which are those of a table that meet its
// limits. Statements are grouped by this, and it's quick to compare however long the limits are.
data Scope { table: Text, list_at: Size? }

fn Scope.unlimited(table: Str) -> Scope { Scope { table, list_at: none } }

// Returns a scope with these limits, for statements to share.
fn SharedLimits.add(edit self, table: Str, take limits: List<Condition>) -> Scope {
  claim result.table == table and @has(result) and result.limits(self) == old limits
  claim every scope: Scope {
    if (old self).has(scope) { @has(scope) and scope.limits(self) == scope.limits(old self) }
  }

  if limits.is_empty() { return Scope.unlimited(table) }

  @lists.push(limits)
  Scope { table, list_at: @lists.size - 1 }
}

fn SharedLimits.get(self, scope: Scope) -> List<Condition> {
  claim result == scope.limits(self)

  if scope.list_at is some(at) { @lists[at] } else { [] }
}

// A field as it was `before` it gained values, and a condition that leaves those out.
type Growth { before: read Field, limit: Condition }

// Returns one for each field that has gained values.
fn growths_since(before: [Field], fields: [Field]) -> List<Growth> fails Problem {
  from before
  proved require are_distinct(fields) and grew_from(fields, before)
  claim every row: Row, words: List<Text> {
    if succeeds and row.fits(fields, words) {
      row.fits(before, words) == every growth in result { row.meets([growth.limit], words) }
    }
  }

  claim every row: Row, words: List<Text> {
    if succeeds and row.fits(fields, words) {
      every growth in result { growth.is_exact_for(row, words) }
    }
  }

  var growths = List<Growth>()
  for was in before {
    if field_named(fields, was.name).domain.limit_to(was.domain) is some(allowed) {
      growths.push(Growth { before: was, limit: Condition { field: was.name, allowed } })
    }
  }

  growths
}

// Returns what leaves out the values that are new since `before`, or none if there are none.
fn Domain.limit_to(self, before: Domain) -> Allowed? {
  proved require @grew_from(before)
  claim every value: Int, words: List<Text> {
    if @admits(value, words) {
      before.admits(value, words) == if result is some(allowed) { allowed.permits(value, words) }
    }
  }

  match (self, before) {
    (:listed(values), :listed(earlier)) => all_but(values.difference(earlier).keys().sorted())
    (:numbers(bounds), :numbers(earlier)) if bounds != earlier => :within([earlier])
    else => none
  }
}

// Whether one of the conditions plainly allows none of the new values.
fn Growth.is_left_out_by(self, conditions: [Condition]) -> Bool {
  claim if result { @is_avoided_by(conditions) }

  conditions.any(
    condition => condition.field == @before.name and match (condition.allowed, @before.domain) {
      (:one_of(names), :listed(earlier)) => names.all(name => earlier.has(name))
      (:within(intervals), :numbers(earlier)) => intervals.all(each => earlier.spans(each))
      else => false
    }
  )
}

// Returns the positions of the growths whose new values a statement with these conditions could
// cover. It gets a limit for just those, so that a statement about one branch stays as it was
// written.
fn needing_limits(growths: [Growth], conditions: [Condition]) -> List<Size> {
  claim every at, growth in growths { result.has(at) or growth.is_avoided_by(conditions) }

  var needed = List<Size>()
  for at, growth in growths {
    if not growth.is_left_out_by(conditions) { needed.push(at) }
  }

  needed
}

// Returns the earlier limits, with those of the growths that are needed.
fn with_limits(earlier: [Condition], growths: [Growth], needed: [Size]) -> List<Condition> {
  claim every row: Row, words: List<Text> {
    row.meets(result, words) == (row.meets(earlier, words) and row.keeps_to(growths, needed, words))
  }

  var limits = copy earlier
  for at, growth in growths {
    if needed.has(at) { add_limit(edit limits, growth.limit) }
  }

  limits
}

// Keeps one limit for each field, so that they're the same however many loads they took.
fn add_limit(edit limits: List<Condition>, limit: Condition) {
  claim every row: Row, words: List<Text> {
    row.meets(limits, words) == (row.meets(old limits, words) and row.meets([limit], words))
  }

  if limits.find_where(each => each.field == limit.field) is some(at)
      and edit limits[at].allowed is :none_of(names)
      and limit.allowed is :none_of(more) {
    names.extend(more)
    names.sort()
  } else {
    limits.push(limit)
    limits.sort_by(each => each.field[..])
  }
}

// The claims above are written in these terms, and those of meaning.stet.

spec fn SharedLimits.has(self, scope: Scope) -> Bool {
  if scope.list_at is some(at) { at < @lists.size }
}

spec fn Scope.suits(self, tables: Tables, shared: SharedLimits) -> Bool {
  shared.has(self) and can_state(tables, @table, @limits(shared))
}

// Whether the row meets the limit just if its value was declared before.
spec fn Growth.is_exact_for(self, row: Row, words: [Text]) -> Bool {
  row.meets([@limit], words) == @before.domain.admits(row.value(@before.name), words)
}

// Whether no row that meets the conditions has one of the new values.
spec fn Growth.is_avoided_by(self, conditions: [Condition]) -> Bool {
  every row: Row, words: List<Text> {
    if row.meets(conditions, words) { @before.domain.admits(row.value(@before.name), words) }
  }
}

// Whether the row meets the limit of each growth at these positions.
spec fn Row.keeps_to(self, growths: [Growth], positions: [Size], words: [Text]) -> Bool {
  every at, growth in growths {
    if positions.has(at) { @meets([growth.limit], words) }
  }
}
