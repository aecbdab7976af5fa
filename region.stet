// Sets of rows whose fields are whole numbers. A region is a list of blocks, and holds the rows
// that are in any of them.
//
// Everything here is built on `difference`. Its blocks never overlap, and they depend only on which
// rows it holds, and not on how its arguments were cut up or ordered.

// Both ends are included.
pub data Range { low: Int, high: Int } where low <= high

Range is Ordered

// The values that a block allows in one field. A difference gives them in ascending order, with a
// gap between each range and the next.
pub type Values = List<Range>

// The rows that have an allowed value in every field.
pub type Block = List<Values>

pub type Region = List<Block>

pub const whole_range = Range { low: Int.min_value(), high: Int.max_value() }

// Returns the rows that are in `kept` and not in `removed`. All the blocks have the same fields.
pub fn difference(kept: [Block], removed: [Block]) -> Region {
  subtract(kept.map(block => block[..]), removed.map(block => block[..]))
}

// Returns the same rows, as blocks that don't overlap.
pub fn simplified(blocks: [Block]) -> Region { difference(blocks, []) }

pub fn intersection(a: [Block], b: [Block]) -> Region { difference(a, difference(a, b)) }

// Whether some row is in both blocks.
pub fn overlaps(a: Block, b: Block) -> Bool {
  for at, values in a {
    if not values.any(range => b[at].any(other => range.meets(other))) { return false }
  }

  true
}

fn Range.meets(self, other: Range) -> Bool { @low <= other.high and other.low <= @high }

// Returns the values of one field that are in both `a` and `b`.
pub fn shared(a: Values, b: Values) -> Values { without(a, without(a, b)) }

// Returns the values of one field that are in `kept` and not in `removed`.
pub fn without(kept: Values, removed: Values) -> Values {
  difference([[kept]], [[removed]]).flat_map(block => block[0])
}

// A block without its first field.
type Rest = [Values]

// One range of a block's first field, and the position of its rest in a list of distinct rests.
type Strip { range: Range, rest: Size }

// A strip of the answer.
type Piece { range: Range, rest: Block }

// The distinct rests of each side, and the differences between choices of them. Many windows need
// the same difference, and the time would multiply with each field if each worked it out again.
type Rests { kept: List<Rest>, removed: List<Rest>, solved: Map<(List<Size>, List<Size>), Region> }

// Settles the first field, and calls itself through `sweep` for the others.
fn subtract(kept: [[Values]], removed: [[Values]]) -> Region {
  if kept.is_empty() { return [] }
  if kept[0].is_empty() {
    return if removed.is_empty() { [[]] } else { [] }
  }

  (kept_strips, kept_rests) = strips_of(kept)
  (removed_strips, removed_rests) = strips_of(removed)
  var rests = Rests { kept: kept_rests, removed: removed_rests, solved: Map() }
  gathered(sweep(kept_strips, removed_strips, whole_range, edit rests))
}

// Ranges that have the same rest are merged. Otherwise nested ones, such as "through day 1" and
// "through day 2", would take quadratic time.
fn strips_of(blocks: [[Values]]) -> (List<Strip>, List<Rest>) {
  var firsts = Map<Rest, Values>()
  for block in blocks { firsts.get_or_insert(block[1..], []).extend(block[0]) }

  var strips = List<Strip>(), rests = List<Rest>()
  for rest, values in firsts {
    for range in merged(values) { strips.push(Strip { range, rest: rests.size }) }
    rests.push(rest)
  }

  (strips, rests)
}

// Halves the window until no strip starts or ends inside it, and then subtracts the other fields.
// The pieces come out in ascending order.
fn sweep(all_kept: [Strip], all_removed: [Strip], window: Range, edit rests: Rests) -> List<Piece> {
  kept = all_kept.filter(strip => strip.range.meets(window))
  if kept.is_empty() { return [] }

  removed = all_removed.filter(strip => strip.range.meets(window))
  if middle_edge(kept, removed, window) is some(edge) {
    below = sweep(kept, removed, Range { low: window.low, high: edge - 1 }, edit rests)
    above = sweep(kept, removed, Range { low: edge, high: window.high }, edit rests)
    return below + above
  }

  answer = rests.difference(kept.map(strip => strip.rest), removed.map(strip => strip.rest))
  answer.map(rest => Piece { range: window, rest })
}

fn Rests.difference(edit self, kept: List<Size>, removed: List<Size>) -> Region {
  if @solved.get((kept, removed)) is some(answer) { return answer }

  answer = subtract(kept.map(at => @kept[at]), removed.map(at => @removed[at]))
  @solved[(kept, removed)] = answer
  answer
}

// Picks a place inside the window where a strip starts, or has just ended. Any would give the same
// answer, and the median keeps the recursion shallow.
fn middle_edge(kept: [Strip], removed: [Strip], window: Range) -> Int? {
  var edges = kept.filter_map(strip => edge_inside(strip.range, window))
  edges.append(removed.filter_map(strip => edge_inside(strip.range, window)))
  edges.sort_by_int(edge => edge)
  edges.get(edges.size / 2)
}

fn edge_inside(range: Range, window: Range) -> Int? {
  if window.low < range.low <= window.high { return range.low }
  if window.low <= range.high < window.high { return range.high + 1 }

  none
}

// Makes one block of all the pieces that agree in their other fields.
fn gathered(take pieces: List<Piece>) -> Region {
  // The sort is stable, so each block's ranges still arrive in ascending order.
  pieces.sort_with((a, b) => a.rest < b.rest)

  var blocks = Region()
  for piece in take pieces {
    if edit blocks.last() is some(block) and block[1..] == piece.rest {
      add_range(edit block[0], piece.range)
    } else {
      var block = take piece.rest
      block.insert(0, [piece.range])
      blocks.push(block)
    }
  }

  blocks
}

fn merged(take ranges: Values) -> Values {
  ranges.sort_by_int(range => range.low)

  var values = Values()
  for range in ranges { add_range(edit values, range) }
  values
}

// Extends the last range instead, if the new one starts inside it or just after it.
fn add_range(edit values: Values, range: Range) {
  if edit values.last() is some(last)
      and last.low <= range.low
      and i128(range.low) - 1 <= last.high {
    last.high = max(last.high, range.high)
  } else {
    values.push(range)
  }
}
