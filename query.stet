// Describes how a result is made from tables. Its names are checked when it's assessed.

part of completeness

pub type Query { step: Step }

type Step =
  | table(Text)
  | filter(Step, List<List<Condition>>)
  | group(Step, List<Text>, List<Text>)
  | select(Step, List<Text>)
  | rename(Step, Text, Text)
  | union(Step, List<Step>)
  | join(Step, Step, List<Text>)

// All the rows of a table.
pub fn rows_of(table: Str) -> Query {
  claim result.step is :table(name) and name == table

  Query { step: :table(table) }
}

// Keeps the rows that meet all the conditions.
pub fn Query.filter(take self, conditions: [Condition]) -> Query {
  claim result.step is :filter(input, [all]) and identical(input, old @step) and all == conditions

  @filter_any([conditions])
}

// Keeps the rows that meet all the conditions of at least one alternative.
pub fn Query.filter_any(take self, alternatives: [List<Condition>]) -> Query {
  claim result.step is :filter(input, given)
    and identical(input, old @step)
    and given == alternatives

  Query { step: :filter(@step, alternatives) }
}

// Makes one row for each combination of `keys` that some row has. With no keys, it always makes one
// row. `totals` names any numbers that are worked out from a group's rows, such as a sum or a
// count.
pub fn Query.group(take self, keys: [Text], totals: [Text] = []) -> Query {
  claim result.step is :group(input, kept, added)
    and identical(input, old @step)
    and kept == keys
    and added == totals

  Query { step: :group(@step, keys, totals) }
}

// Keeps only these fields. It makes no difference here whether duplicate rows are kept.
pub fn Query.select(take self, fields: [Text]) -> Query {
  // Each row comes from one that the input could give.
  claim every row: Row, ledger: Ledger, words: List<Text> {
    result.step.can_give(row, ledger, words) == any member: Row {
      member.agrees_in(fields, row) and (old @step).can_give(member, ledger, words)
    }
  }

  claim every row: Row, table: Text, source: Row, ledger: Ledger, words: List<Text> {
    result.step.depends_on(row, table, source, ledger, words) == any member: Row {
      member.agrees_in(fields, row) and (old @step).depends_on(member, table, source, ledger, words)
    }
  }

  Query { step: :select(@step, fields) }
}

// Gives a field another name, as to line it up for a union or a join.
pub fn Query.rename(take self, field: Str, new_name: Str) -> Query {
  claim result.step is :rename(input, was, now)
    and identical(input, old @step)
    and was == field
    and now == new_name

  Query { step: :rename(@step, field, new_name) }
}

// The rows of both queries, which must have the same fields, in any order.
pub fn Query.union(take self, take other: Query) -> Query {
  spec left = old @step
  spec right = old other.step
  claim every row: Row, ledger: Ledger, words: List<Text> {
    result.step.can_give(row, ledger, words)
      == (left.can_give(row, ledger, words) or right.can_give(row, ledger, words))
  }

  claim every row: Row, table: Text, source: Row, ledger: Ledger, words: List<Text> {
    result.step.depends_on(row, table, source, ledger, words)
      == (left.depends_on(row, table, source, ledger, words)
        or right.depends_on(row, table, source, ledger, words))
  }

  // Unions of unions are one step, so that a gap isn't carried through each link in turn.
  (first, mine) = @step.into_branches()
  (next, theirs) = other.step.into_branches()

  // Only the first branch's place matters, so the shorter list is the one that's moved.
  var others = mine, more = theirs
  if more.size > others.size { swap(edit others, edit more) }
  others.push(next)
  others.append(more)
  Query { step: :union(first, others) }
}

// Returns the first branch of a union and the others. Any other step is its own only branch.
fn Step.into_branches(take self) -> (Step, List<Step>) {
  match take self {
    :union(first, others) => (first, others)
    step => (step, [])
  }
}

fn Step.add_tables(self, edit tables: Set<Text>) {
  claim every table: Text {
    tables.has(table) == ((old tables).has(table) or @reads(table))
  }

  match self {
    :table(name) => tables.add(name)
    :filter(input, _) | :group(input, _, _) | :select(input, _) | :rename(input, _, _) =>
      input.add_tables(edit tables)
    :union(first, others) => {
      first.add_tables(edit tables)
      for other in others { other.add_tables(edit tables) }
    }
    :join(left, right, _) => {
      left.add_tables(edit tables)
      right.add_tables(edit tables)
    }
  }
}

// An inner join, which pairs the rows that are equal in the fields `on`. The result has those once,
// and the other fields of both sides, whose names must differ. With no `on`, all rows pair.
pub fn Query.join(take self, take other: Query, on: [Text]) -> Query {
  claim result.step is :join(left, right, keys)
    and identical(left, old @step)
    and identical(right, old other.step)
    and keys == on

  Query { step: :join(@step, other.step, on) }
}
