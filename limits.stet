// Limits are the conditions that keep a loaded statement from covering the values that were
// declared after it was saved.

part of completeness

// Statements share their limits, since a million may all have to leave out a thousand new products.
// Lists are only ever added, so a scope keeps its meaning.
type SharedLimits { lists: List<List<Condition>> = [] }

// The rows that a statement's own conditions pick from, which are those of a table that meet its
// limits. Statements are grouped by this, and it's quick to compare however long the limits are.
data Scope { table: Text, list_at: Size? }

fn Scope.unlimited(table: Str) -> Scope { Scope { table, list_at: none } }

// Returns a scope with these limits, for statements to share.
fn SharedLimits.add(edit self, table: Str, take limits: List<Condition>) -> Scope {
  claim result.table == table and @has(result) and result.limits(self) == old limits
  claim every scope: Scope {
    if (old self).has(scope) { @has(scope) and scope.limits(self) == scope.limits(old self) }
  }

  if limits.is_empty() { return Scope.unlimited(table) }

  @lists.push(limits)
  Scope { table, list_at: @lists.size - 1 }
}

fn SharedLimits.get(self, scope: Scope) -> List<Condition> {
  claim result == scope.limits(self)

  if scope.list_at is some(at) { @lists[at] } else { [] }
}

// The claims above are written in these terms.

spec fn Scope.limits(self, shared: SharedLimits) -> [Condition] {
  if @list_at is some(at) and at < shared.lists.size { shared.lists[at] } else { [] }
}

spec fn SharedLimits.has(self, scope: Scope) -> Bool {
  if scope.list_at is some(at) { at < @lists.size }
}

spec fn Scope.suits(self, tables: Tables, shared: SharedLimits) -> Bool {
  shared.has(self) and can_state(tables, @table, @limits(shared))
}
