// Turns conditions into regions and back, by giving each category value a number.

part of completeness

// Codes count up from 0. The numbers that aren't in use stand for all the values that nobody has
// named, so "any product but tea" is every number except tea's.
type Codebook { codes: Map<Text, Int> = Map(), names: List<Text> = [] }
  claim @names.size == @codes.size
  claim every code, name in @names { @codes.get(name) == code }
  claim every name, code in @codes { @names.get(code) == name }

// Starts with codes for all the listed values of these tables. `whole_block` relies on that, and
// giving them out together keeps each list's codes close.
fn Codebook.for_tables(ledger: Ledger, tables: Set<Text>) -> Codebook {
  var lists = List<read Set<Text>>()
  for table in tables {
    // Planning refuses an unknown table, when it gets there.
    fields = ledger.tables.get(table) else continue
    for field in fields {
      if field.domain is :listed(names) { lists.push(names) }
    }
  }

  Codebook.listing(lists)
}

// Starts with the values of these listed categories. Those that are in the same lists get
// neighboring codes, so that a list takes few ranges even if others have some of its names.
fn Codebook.listing(take lists: List<read Set<Text>>) -> Codebook {
  // Each list in turn moves its names to new groups, one for each group that they come from. Groups
  // get their codes in the order they were made, which leaves the longest list in one piece.
  lists.sort_by_int(names => names.size)
  in_no_list = 0
  var groups = Map<Str, Int>(), next_group = in_no_list + 1
  for names in lists {
    var moved_to = Map<Int, Int>()
    for name in names {
      edit group = groups.get_or_insert(name, in_no_list)
      group = moved_to.get_or_insert(group, next_group)
      if group == next_group { next_group += 1 }
    }
  }

  var entries = groups.entry_list(), codebook = Codebook {}
  entries.sort_by_int(entry => entry.value)
  for entry in entries { _ = codebook.code(entry.key) }
  codebook
}

// What gives names their codes while conditions are turned into a block.
trait Coder {
  // The names that have codes, in order of those.
  spec words(self) -> [Text]
    claim result.all_distinct(word => word)

  // Returns the name's code. A new name gets the next one.
  code(edit self, name: Str) -> Int
    claim extends(@words(), (old self).words()) and @words().get(result) == name
}

Codebook is Coder {
  spec fn words(self) -> [Text] { @names }

  fn code(edit self, name: Str) -> Int {
    claim @names.get(result) == name
    claim @names == old @names or @names == old @names + [name]

    if @codes.get(name) is some(code) { return code }

    @codes[name] = @names.size
    @names.push(name)
    @names.size - 1
  }
}

// Gives codes to new names without changing a finished codebook, or copying it. A report needs this
// when it's asked about values that nothing has named, which still have to be told apart.
type Supplement { finished: read Codebook, new_names: Codebook = Codebook {} }
  claim (@finished.names + @new_names.names).all_distinct(word => word)

Supplement is Coder {
  spec fn words(self) -> [Text] { @finished.names + @new_names.names }

  fn code(edit self, name: Str) -> Int {
    @finished.codes.get(name) else (@finished.names.size + @new_names.code(name))
  }
}

// Returns the rows that meet all the conditions, which have been checked against the fields.
fn Coder.block(edit self, conditions: [Condition], fields: [Field]) -> Block {
  proved require can_ask(conditions, fields)
  claim extends(@words(), (old self).words()) and result.size == fields.size
  claim every words: List<Text> {
    if extends(words, @words()) { selects(result, conditions, fields, words) }
  }

  var block = Block()
  block.reserve_exact(fields.size)
  for at, field in fields {
    invariant every words: List<Text>, index: Size {
      if index < at and extends(words, @words()) {
        is_choice(block[index], conditions, fields[index].name, words)
      }
    }

    block.push(@values_for(field.name, conditions))
  }

  block
}

// Returns the values of one field that meet all the conditions on it.
fn Coder.values_for(edit self, field: Str, conditions: [Condition]) -> Values {
  claim extends(@words(), (old self).words())
  claim every words: List<Text> {
    if extends(words, @words()) { is_choice(result, conditions, field, words) }
  }

  var values: Values? = none
  for at, condition in conditions {
    invariant every words: List<Text> {
      if extends(words, @words()) {
        is_choice(values else [whole_range], conditions[..at], field, words)
      }
    }

    if condition.field != field { continue }

    allowed = @values_of(condition.allowed)
    values = if values is some(earlier) { region.shared(earlier, allowed) } else { allowed }
  }

  values else [whole_range]
}

fn Coder.values_of(edit self, allowed: Allowed) -> Values {
  claim extends(@words(), (old self).words())
  claim every words: List<Text>, value: Int {
    if extends(words, @words()) { allows(result, value) == allowed.permits(value, words) }
  }

  match allowed {
    :one_of(names) => @codes_of(names)
    :none_of(names) => region.without([whole_range], @codes_of(names))
    :within(intervals) => intervals.map(each => Range { low: each.low, high: each.high })
  }
}

fn Coder.codes_of(edit self, names: [Text]) -> Values {
  claim extends(@words(), (old self).words()) and result.size == names.size
  claim every words: List<Text>, value: Int {
    if extends(words, @words()) {
      allows(result, value) == (words.get(value) is some(word) and names.has(word))
    }
  }

  var values = Values()
  values.reserve_exact(names.size)
  for at, name in names {
    invariant extends(@words(), (old self).words()) and values.size == at
    invariant every index, range in values {
      range.low == range.high and @words().get(range.low) == names[index]
    }

    code = @code(name)
    values.push(Range { low: code, high: code })
  }

  values
}

// Returns the rows that meet all the conditions of at least one alternative.
fn Codebook.blocks(edit self, alternatives: [List<Condition>], fields: [Field]) -> Region {
  proved require every conditions in alternatives { can_ask(conditions, fields) }
  claim extends(@names, old @names)
  claim every words: List<Text>, row: Row {
    if extends(words, @names) {
      has(result, row.values(fields)) == row.meets_any(alternatives, words)
    }
  }

  var blocks = Region()
  for at, conditions in alternatives {
    invariant extends(@names, old @names) and blocks.size == at
    invariant every words: List<Text>, index: Size {
      if index < at and extends(words, @names) {
        selects(blocks[index], alternatives[index], fields, words)
      }
    }

    blocks.push(@block(conditions, fields))
  }

  blocks
}

// The same as `block`, for a codebook that's finished.
fn Codebook.look_up_block(self, conditions: [Condition], fields: [Field]) -> Block {
  proved require can_ask(conditions, fields)
  claim result.size == fields.size
  claim any start: List<Text> {
    extends(start, @names) and every words: List<Text> {
      if extends(words, start) { selects(result, conditions, fields, words) }
    }
  }

  var supplement = Supplement { finished: self }
  supplement.block(conditions, fields)
}

// Returns every row that the fields allow. They have to come from the tables that were given to
// `for_tables`, or from a result of those, so that their listed values have codes.
fn Codebook.whole_block(self, fields: [Field]) -> Block {
  claim result.size == fields.size and if can_declare(fields) { has_rows(result) }
  claim every at, field in fields { are_all_of(result[at], field.domain, @names) }
  claim every words: List<Text>, row: Row {
    if extends(words, @names) { holds(result, row.values(fields)) == row.fits(fields, words) }
  }

  fields.map(field => @all_values(field.domain))
}

fn Codebook.all_values(self, domain: Domain) -> Values {
  claim are_all_of(result, domain, @names) and if domain.has_values() { result.size > 0 }

  match domain {
    :listed(names) => {
      codes = names.map(name => @codes.get(name) else panic("`for_tables` missed a listed value"))
      region.merged(codes.map(code => Range { low: code, high: code }))
    }
    :any_text => [whole_range]
    :numbers(bounds) => [Range { low: bounds.low, high: bounds.high }]
  }
}

// Describes each block of a simplified region that lies within the fields' domains. They're sorted,
// so that the order in which values got their codes doesn't show.
fn Codebook.describe(self, blocks: [Block], fields: [Field]) -> List<List<Condition>> {
  proved require have_width(blocks, fields.size)
  claim result.size == blocks.size
  claim if every block in blocks { is_within(block, fields, @names) } {
    every conditions in result { can_ask(conditions, fields) }
  }

  claim every words: List<Text>, row: Row {
    if extends(words, @names) and row.fits(fields, words) {
      result.count(conditions => row.meets(conditions, words)) == times(blocks, row.values(fields))
    }
  }

  whole = @whole_block(fields)
  var described = blocks.map(block => @conditions_for(block, whole, fields))
  described.sort_by(conditions => conditions.map(condition => condition.sort_key()))
  described
}

fn Codebook.conditions_for(self, block: Block, whole: Block, fields: [Field]) -> List<Condition> {
  proved require block.size == fields.size and whole.size == fields.size
  proved require every at, field in fields { are_all_of(whole[at], field.domain, @names) }
  claim if is_within(block, fields, @names) { can_ask(result, fields) }
  claim every words: List<Text>, row: Row {
    if extends(words, @names) and row.fits(fields, words) {
      row.meets(result, words) == holds(block, row.values(fields))
    }
  }

  var conditions = List<Condition>()
  for at, field in fields {
    invariant every words: List<Text>, row: Row {
      if extends(words, @names) and row.fits(fields, words) {
        row.meets(conditions, words)
          == every index in 0..at { allows(block[index], row.value(fields[index].name)) }
      }
    }

    if @narrowing(block[at], whole[at], field.domain) is some(allowed) {
      conditions.push(Condition { field: field.name, allowed })
    }
  }

  conditions
}

// Returns the shortest way to pick these values out of `all` that the domain has, or none if
// they're all of it. It looks up only the names that it returns, since a list may be very long.
fn Codebook.narrowing(self, values: Values, all: Values, domain: Domain) -> Allowed? {
  proved require are_all_of(all, domain, @names)
  claim if are_within(values, domain, @names) and result is some(allowed) { allowed.suits(domain) }
  claim every words: List<Text>, value: Int {
    if extends(words, @names) and domain.admits(value, words) {
      allows(values, value) == if result is some(allowed) { allowed.permits(value, words) }
    }
  }

  match domain {
    :numbers(bounds) => {
      intervals = values.map(range => Interval { low: range.low, high: range.high })
      prove every range in values { allows(values, range.low) }
      if intervals == [bounds] { none } else { :within(intervals) }
    }
    :any_text => {
      if not has_unnamed_values(values) { return :one_of(@names_in(values)) }

      all_but(@names_in(region.without(all, values)))
    }
    :listed(known) => {
      count = values.sum(range => range.high - range.low + 1)
      if count * 2 <= known.size { return :one_of(@names_in(values)) }

      all_but(@names_in(region.without(all, values)))
    }
  }
}

// Whether these values of an open category include those that nobody has named. No condition can
// tell those apart, so they're all in or all out, and a negative number is never a name's code.
fn has_unnamed_values(values: Values) -> Bool { values.any(range => range.low < 0) }

fn all_but(names: [Text]) -> Allowed? {
  if names.is_empty() { none } else { :none_of(names) }
}

fn Codebook.names_in(self, values: Values) -> List<Text> {
  claim every words: List<Text>, value: Int {
    if extends(words, @names) {
      allows(values, value) == (words.get(value) is some(word) and result.has(word))
    }
  }

  values.flat_map(range => copy @names[range.low..=range.high]).sorted()
}

// The claims above are written in these terms.

// The row as a block sees it.
spec fn Row.values(self, fields: [Field]) -> [Int] {
  claim result.size == fields.size
    and every at, field in fields { result[at] == @value(field.name) }
  claim every value in result { Int.min_value() <= value <= Int.max_value() }

  fields.map(field => @value(field.name))
}

// Whether the block holds just the rows that meet the conditions.
spec fn selects(block: Block, conditions: [Condition], fields: [Field], words: [Text]) -> Bool {
  every row: Row {
    holds(block, row.values(fields)) == row.meets(conditions, words)
  }
}

// Whether these are just the values that meet the conditions on one field.
spec fn is_choice(values: [Range], conditions: [Condition], field: Text, words: [Text]) -> Bool {
  every value: Int {
    allows(values, value) == every condition in conditions {
      if condition.field == field { condition.allowed.permits(value, words) }
    }
  }
}

// Whether these are just the values that the domain has.
spec fn are_all_of(values: [Range], domain: Domain, names: [Text]) -> Bool {
  every words: List<Text>, value: Int {
    if extends(words, names) { allows(values, value) == domain.admits(value, words) }
  }
}

// Whether the block allows only values that its fields can have.
spec fn is_within(block: Block, fields: [Field], words: [Text]) -> Bool {
  block.size == fields.size
    and every at, field in fields { are_within(block[at], field.domain, words) }
}

spec fn are_within(values: [Range], domain: Domain, words: [Text]) -> Bool {
  every value: Int {
    if allows(values, value) { domain.admits(value, words) }
  }
}
