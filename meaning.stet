// What conditions and queries mean, in the terms that a caller uses. The claims are written in
// these, and nothing here is compiled or knows about plans and blocks.

part of completeness

// A row has a number under each name. For a category, that's the position of its value in a list of
// `words`, and any other number stands for a value that isn't in the list.
spec data Row { cells: SpecMap<Text, Int> }

spec fn Row.value(self, name: Text) -> Int { @cells.get(name) else 0 }

spec fn Row.with_value(self, name: Text, value: Int) -> Row {
  Row { cells: @cells.with_entry(name, value) }
}

spec fn Row.agrees_in(self, names: [Text], other: Row) -> Bool {
  every name in names { @value(name) == other.value(name) }
}

// Whether `words` begins with `start`, and has no word twice. A claim about every such list covers
// any values that rows could have, whether or not anyone has named them.
spec fn extends(words: [Text], start: [Text]) -> Bool {
  start.is_prefix_of(words) and words.all_distinct(word => word)
}

spec fn Row.meets(self, conditions: [Condition], words: [Text]) -> Bool {
  every condition in conditions { condition.allowed.permits(@value(condition.field), words) }
}

spec fn Allowed.permits(self, value: Int, words: [Text]) -> Bool {
  match self {
    :one_of(names) => words.get(value) is some(word) and names.has(word)
    :none_of(names) => not (words.get(value) is some(word) and names.has(word))
    :within(intervals) => any interval in intervals { interval.low <= value <= interval.high }
  }
}

// Whether the row has a value that was declared for each of the fields.
spec fn Row.fits(self, fields: [Field], words: [Text]) -> Bool {
  every field in fields { field.domain.admits(@value(field.name), words) }
}

spec fn Domain.admits(self, value: Int, words: [Text]) -> Bool {
  match self {
    :listed(names) => words.get(value) is some(word) and names.has(word)
    :any_text => true
    :numbers(bounds) => bounds.low <= value <= bounds.high
  }
}
