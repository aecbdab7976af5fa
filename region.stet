// Sets of rows whose fields are whole numbers. A region is a list of blocks, and holds the rows
// that are in any of them.
//
// The blocks of a difference or an intersection never overlap. They depend only on which rows it
// holds, and not on how its arguments were cut up or ordered.

part cutting, search, proofs/search

// Both ends are included.
pub data Range { low: Int, high: Int } where low <= high

Range is Ordered

// The values that a block allows in one field. A difference gives them in ascending order, with a
// gap between each range and the next.
pub type Values = List<Range>

// The rows that have an allowed value in every field.
pub type Block = List<Values>

pub type Region = List<Block>

pub const whole_range = Range { low: Int.min_value(), high: Int.max_value() }

// Returns the rows that are in `kept` and not in `removed`. All the blocks have the same fields.
pub fn difference(kept: [Block], removed: [Block]) -> Region {
  claim every row: List<Int> {
    times(result, row) == Int(has(kept, row) and not has(removed, row))
  }

  claim none_is_empty(result)
  claim every width: Size {
    if have_width(kept, width) { have_width(result, width) }
  }

  on_side(kept, :outside, removed)
}

fn on_side(kept: [Block], side: Side, mask: [Block]) -> Region {
  claim is_cut(result, kept, side, mask) and none_is_empty(result)
  claim every width: Size {
    if have_width(kept, width) { have_width(result, width) }
  }

  blocks = cut(kept.map(block => block[..]), side, mask.map(block => block[..]))
  prove every block in blocks {
    holds(block, corner(block)) and has(blocks, corner(block)) and has(kept, corner(block))
  }

  blocks
}

// Returns the same rows, as blocks that don't overlap.
pub fn simplified(blocks: [Block]) -> Region {
  claim every row: List<Int> { times(result, row) == Int(has(blocks, row)) }
  claim none_is_empty(result)
  claim every width: Size {
    if have_width(blocks, width) { have_width(result, width) }
  }

  difference(blocks, [])
}

pub fn intersection(a: [Block], b: [Block]) -> Region {
  claim every row: List<Int> { times(result, row) == Int(has(a, row) and has(b, row)) }
  claim none_is_empty(result)
  claim every width: Size {
    if have_width(a, width) { have_width(result, width) }
  }

  on_side(a, :inside, b)
}

// Returns the rows that are also in `frame`. Unlike `intersection`, it takes each block by itself,
// so it's quick however they overlap.
pub fn cropped(blocks: [Block], frame: Block) -> Region {
  claim every row: List<Int> { has(result, row) == (has(blocks, row) and holds(frame, row)) }

  frames: Region = [frame]
  blocks.flat_map(block => intersection([block], frames))
}

// Returns the same rows, after joining the blocks that differ in only one field. They may still
// overlap, but unlike `simplified`, it's always quick and never makes more blocks.
pub fn compacted(take blocks: Region, width: Size) -> Region {
  claim every row: List<Int> { has(result, row) == has(old blocks, row) }

  // Deliveries tend to advance along the last field, so that usually joins the most.
  for at in reverse 0..width { blocks = joined_along(blocks, at) }
  blocks
}

fn joined_along(take blocks: Region, at: Size) -> Region {
  claim every row: List<Int> { has(result, row) == has(old blocks, row) }

  var groups = Map<Block, Values>()
  for index, block in take blocks {
    invariant every row: List<Int> {
      has((old blocks)[..index], row)
        == any others, values in groups { holds_with(others, at, values, row) }
    }

    var others = block
    values = replace(edit others[at], [])
    groups.get_or_insert(others, []).append(values)
  }

  groups.map((others, values) => {
    var block = copy others
    block[at] = merged(values)
    block
  })
}

fn Range.meets(self, other: Range) -> Bool { @low <= other.high and other.low <= @high }

fn Range.spans(self, other: Range) -> Bool { @low <= other.low and other.high <= @high }

// Returns the values of one field that are in both `a` and `b`.
pub fn shared(a: Values, b: Values) -> Values {
  claim every value: Int {
    allows(result, value) == (allows(a, value) and allows(b, value))
  }

  without(a, without(a, b))
}

// Returns the values of one field that are in `kept` and not in `removed`.
pub fn without(kept: Values, removed: Values) -> Values {
  claim every value: Int {
    allows(result, value) == (allows(kept, value) and not allows(removed, value))
  }

  blocks = difference([[kept]], [[removed]])
  prove every value: Int {
    has(blocks, [value]) == (allows(kept, value) and not allows(removed, value))
  }

  prove every value: Int {
    has(blocks, [value]) == any block in blocks { allows(block[0], value) }
  }

  blocks.flat_map(block => block[0])
}

// The claims above are written in these terms.

spec fn Range.has(self, value: Int) -> Bool { @low <= value <= @high }

pub spec fn allows(values: [Range], value: Int) -> Bool {
  any range in values { range.has(value) }
}

pub spec fn holds(block: [Values], row: [Int]) -> Bool {
  opaque

  block.size == row.size and every at in 0..block.size { allows(block[at], row[at]) }
}

// Whether the block would hold the row, if it had these values in one field.
spec fn holds_with(block: [Values], at: Size, values: [Range], row: [Int]) -> Bool {
  block.size == row.size
    and at < row.size
    and allows(values, row[at])
    and every other in 0..block.size { other == at or allows(block[other], row[other]) }
}

pub spec fn has(blocks: [Block], row: [Int]) -> Bool {
  any block in blocks { holds(block, row) }
}

// How many of the blocks hold a row. They don't overlap if it's never more than 1.
pub spec fn times(blocks: [Block], row: [Int]) -> Int {
  claim result >= 0 and (result > 0) == has(blocks, row)

  blocks.count(block => holds(block, row))
}

pub spec fn share_a_row(blocks: [Block], block: Block) -> Bool {
  any row: List<Int> { has(blocks, row) and holds(block, row) }
}

pub spec fn have_width(blocks: [Block], width: Int) -> Bool {
  every block in blocks { block.size == width }
}

pub spec fn has_rows(block: [Values]) -> Bool {
  every values in block { values.size > 0 }
}

pub spec fn none_is_empty(blocks: [Block]) -> Bool {
  every block in blocks { has_rows(block) }
}

// One of a block's rows.
pub spec fn corner(block: [Values]) -> [Int] {
  claim result.size == block.size
  claim every value in result { Int.min_value() <= value <= Int.max_value() }
  claim if has_rows(block) { holds(block, result) }

  block.map(values => if values.size > 0 { values[0].low } else { 0 })
}
