// Sets of rows whose fields are whole numbers. A region is a list of blocks, and holds the rows
// that are in any of them.
//
// Everything here is built on `difference`. Its blocks never overlap, and they depend only on which
// rows it holds, and not on how its arguments were cut up or ordered.

// Both ends are included.
pub data Range { low: Int, high: Int } where low <= high

Range is Ordered

// The values that a block allows in one field. A difference gives them in ascending order, with a
// gap between each range and the next.
pub type Values = List<Range>

// The rows that have an allowed value in every field.
pub type Block = List<Values>

pub type Region = List<Block>

pub const whole_range = Range { low: Int.min_value(), high: Int.max_value() }

// Returns the rows that are in `kept` and not in `removed`. All the blocks have the same fields.
pub fn difference(kept: [Block], removed: [Block]) -> Region {
  subtract(kept.map(block => block[..]), removed.map(block => block[..]))
}

// Returns the same rows, as blocks that don't overlap.
pub fn simplified(blocks: [Block]) -> Region { difference(blocks, []) }

pub fn intersection(a: [Block], b: [Block]) -> Region { difference(a, difference(a, b)) }

// Whether some row is in both blocks.
pub fn overlaps(a: Block, b: Block) -> Bool {
  for at, values in a {
    if not values.any(range => b[at].any(other => range.meets(other))) { return false }
  }

  true
}

fn Range.meets(self, other: Range) -> Bool { @low <= other.high and other.low <= @high }

// Returns the values of one field that are in both `a` and `b`.
pub fn shared(a: Values, b: Values) -> Values { without(a, without(a, b)) }

// Returns the values of one field that are in `kept` and not in `removed`.
pub fn without(kept: Values, removed: Values) -> Values {
  difference([[kept]], [[removed]]).flat_map(block => block[0])
}

// One range of a block's first field, with the block's other fields.
type Strip { range: Range, rest: [Values] }

// A strip of the answer.
type Piece { range: Range, rest: Block }

// Settles the first field, and calls itself through `sweep` for the others.
fn subtract(kept: [[Values]], removed: [[Values]]) -> Region {
  if kept.is_empty() { return [] }
  if kept[0].is_empty() {
    return if removed.is_empty() { [[]] } else { [] }
  }

  gathered(sweep(strips(kept), strips(removed), whole_range))
}

fn strips(blocks: [[Values]]) -> List<Strip> {
  var found = List<Strip>()
  for block in blocks {
    for range in block[0] { found.push(Strip { range, rest: block[1..] }) }
  }

  found
}

// Halves the window until no strip starts or ends inside it, and then subtracts the other fields.
// The pieces come out in ascending order.
fn sweep(all_kept: [Strip], all_removed: [Strip], window: Range) -> List<Piece> {
  kept = reaching(all_kept, window)
  if kept.is_empty() { return [] }

  removed = reaching(all_removed, window)
  if middle_edge(kept, removed, window) is some(edge) {
    below = sweep(kept, removed, Range { low: window.low, high: edge - 1 })
    above = sweep(kept, removed, Range { low: edge, high: window.high })
    return below + above
  }

  rests = subtract(kept.map(strip => strip.rest), removed.map(strip => strip.rest))
  rests.map(rest => Piece { range: window, rest })
}

// Returns the strips that matter in the window. If one fills it, then the others don't. Without
// that shortcut, nested ranges such as "through day 1", "through day 2" would take quadratic time.
fn reaching(strips: [Strip], window: Range) -> List<Strip> {
  if strips.first_where(strip => strip.fills(window)) is some(strip) { return [strip] }

  strips.filter(strip => strip.range.meets(window))
}

fn Strip.fills(self, window: Range) -> Bool {
  @range.low <= window.low
    and window.high <= @range.high
    and @rest.all(values => values.has(whole_range))
}

// Picks a place inside the window where a strip starts, or has just ended. Any would give the same
// answer, and the median keeps the recursion shallow.
fn middle_edge(kept: [Strip], removed: [Strip], window: Range) -> Int? {
  var edges = kept.filter_map(strip => edge_inside(strip.range, window))
  edges.append(removed.filter_map(strip => edge_inside(strip.range, window)))
  edges.sort_by_int(edge => edge)
  edges.get(edges.size / 2)
}

fn edge_inside(range: Range, window: Range) -> Int? {
  if window.low < range.low <= window.high { return range.low }
  if window.low <= range.high < window.high { return range.high + 1 }

  none
}

// Makes one block of all the pieces that agree in their other fields.
fn gathered(take pieces: List<Piece>) -> Region {
  // The sort is stable, so each block's ranges still arrive in ascending order.
  pieces.sort_with((a, b) => a.rest < b.rest)

  var blocks = Region()
  for piece in take pieces {
    if edit blocks.last() is some(block) and block[1..] == piece.rest {
      add_range(edit block[0], piece.range)
    } else {
      var block = take piece.rest
      block.insert(0, [piece.range])
      blocks.push(block)
    }
  }

  blocks
}

fn add_range(edit values: Values, range: Range) {
  if edit values.last() is some(last) and last.high < range.low and last.high + 1 == range.low {
    last.high = range.high
  } else {
    values.push(range)
  }
}
