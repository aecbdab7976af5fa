// Finds out whether a block shares a row with a region, without going through all of the region.

part of region

// The smallest block that has all the rows of some others. Its ranges can be searched by halving.
type Hull { block: Block }
  claim every values in @block { are_ascending(values) }

fn Hull.of(blocks: [[Values]], width: Size) -> Hull {
  claim result.block.size == width
  claim every row: List<Int> {
    if row.size == width and has(blocks, row) { holds(result.block, row) }
  }

  claim every row: List<Int> {
    if blocks is [only] and only.size == width { holds(result.block, row) == holds(only, row) }
  }

  Hull { block: Block.filled_by(width, at => merged(blocks.flat_map(block => block[at]))) }
}

// Whether some row is in both.
fn Hull.overlaps(self, other: [Values]) -> Bool {
  require other.size == @block.size
  claim result == any row: List<Int> { holds(@block, row) and holds(other, row) }

  proof overlapping_blocks_share_a_row(@block, other)
  for at, values in @block {
    if not have_common_value(values, other[at]) { return false }
  }

  true
}

fn have_common_value(ascending: Values, others: Values) -> Bool {
  proved require are_ascending(ascending)
  claim result == any value: Int { allows(ascending, value) and allows(others, value) }

  others.any(range => allows_some_of(ascending, range))
}

fn allows_some_of(ascending: Values, range: Range) -> Bool {
  proved require are_ascending(ascending)
  claim result == any value: Int { allows(ascending, value) and range.has(value) }

  next = ascending.get(ascending.partition_point(each => each.high < range.low)) else return false
  prove if next.low <= range.high {
    allows(ascending, max(next.low, range.low)) and range.has(max(next.low, range.low))
  }

  next.low <= range.high
}

// A region's blocks in nested groups. A search skips each group whose hull it doesn't overlap.
// One block is its own hull, and has no groups.
pub type Index { pub readonly blocks: ProofOnly<Region>, hull: Hull, groups: List<Index>? }
  claim every row: List<Int> {
    if has(@blocks, row) { holds(@hull.block, row) }
  }
  claim every row: List<Int> {
    has(@blocks, row)
      == if @groups is some(groups) {
        any group in groups { has(group.blocks, row) }
      } else {
        holds(@hull.block, row)
      }
  }

const groups_per_level = 8

pub fn Index.of(blocks: [Block], width: Size) -> Index {
  proved require have_width(blocks, width)
  claim have_width(result.blocks, width)
  claim every row: List<Int> { has(result.blocks, row) == has(blocks, row) }

  hull = Hull.of(blocks.map(block => block[..]), width)
  if blocks.size == 1 {
    return Index { blocks: proof_only(blocks), hull, groups: none }
  }

  var groups = List<Index>(), start = 0
  while start < blocks.size {
    end = min(start + blocks.size.ceil_div(groups_per_level), blocks.size)

    // allow(may-not-terminate): Each level has a fraction of the blocks.
    groups.push(Index.of(blocks[start..end], width))
    start = end
  }

  Index { blocks: proof_only(blocks), hull, groups }
}

// Whether some row of `block` is in the region.
pub fn Index.overlaps(self, block: Block) -> Bool {
  claim result == share_a_row(@blocks, block)

  if not @hull.overlaps(block) { return false }

  groups = @groups else return true
  groups.any(group => group.overlaps(block))
}

// The claims above are written in these terms.

pub spec fn are_ascending(values: [Range]) -> Bool {
  every later in 0..values.size {
    every earlier in 0..later { values[earlier].high < values[later].low }
  }
}
