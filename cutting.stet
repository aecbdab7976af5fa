// Cuts one region along another, the mask, a field at a time.

part of region

// Whether to keep the rows that are in the mask, or those that aren't.
type Side = inside | outside

// A block without its first field.
type Rest = [Values]

// One range of a block's first field, and the position of its rest in a list of distinct rests.
type Strip { range: Range, rest: Size }

// A strip of the answer.
type Piece { range: Range, rest: Block }

// The distinct rests of each region, and the answers for choices of them. Many windows need
// the same answer, and the time would multiply with each field if each worked it out again.
type Rests {
  side: Side,
  kept: List<Rest>,
  mask: List<Rest>,
  solved: Map<(List<Size>, List<Size>), Region>,
  cached_positions: Int = 0,
}
  claim every choice, answer in @solved { solves(answer, @side, choice.0, choice.1, @kept, @mask) }
  claim every _, answer in @solved { none_is_empty(answer) }
  claim @cached_positions == positions_in(@solved)
  claim @solved.size <= 1 or positions_in(@solved) <= max_cached_positions

// About 8 MB. Past this, the cached answers are forgotten, which changes no answer.
const max_cached_positions = 1_000_000

// A hull is only made for this many strips, and from this many ranges for each of them, so that it
// costs about as much as carrying them down once. Neither changes any answer.
const min_spanning = 4
const hull_ranges_per_strip = 8

// Settles the first field, and calls itself through `sweep` for the others.
fn cut(kept: [[Values]], side: Side, mask: [[Values]]) -> Region {
  claim is_cut(result, kept, side, mask) and none_is_empty(result)

  if kept.is_empty() or (side is :inside and mask.is_empty()) { return [] }
  if kept.all(block => block.is_empty()) {
    return if mask.any(block => block.is_empty()) == (side is :inside) { [[]] } else { [] }
  }

  (kept_strips, kept_rests) = strips_of(kept)
  (mask_strips, mask_rests) = strips_of(mask)
  var rests = Rests { side, kept: kept_rests, mask: mask_rests, solved: Map() }

  // allow(may-not-terminate): Each call either narrows the window or drops a field.
  gathered(sweep(kept_strips, mask_strips, whole_range, edit rests))
}

// Ranges that have the same rest are merged. Otherwise nested ones, such as "through day 1" and
// "through day 2", would take quadratic time.
fn strips_of(blocks: [[Values]]) -> (List<Strip>, List<Rest>) {
  claim not has(blocks, [])
  claim every row: List<Int> {
    if row.size > 0 {
      strips_have(result.0, result.1, row[0], row[1..]) == has(blocks, row)
    }
  }

  var strips = List<Strip>(), rests = List<Rest>()
  firsts = by_rest(blocks)
  for rest, values in firsts {
    invariant every strip in strips { strip.rest < rests.size }
    invariant every first: Int, others: List<Int> {
      strips_have(strips, rests, first, others) == any key, ranges in firsts {
        not _rest.has(key) and allows(ranges, first) and holds(key, others)
      }
    }

    add_strips(edit strips, edit rests, merged(values), rest)
  }

  (strips, rests)
}

// Gives `rest` the next position, and adds a strip for each range that leads to it.
fn add_strips(edit strips: List<Strip>, edit rests: List<Rest>, values: Values, rest: Rest) {
  from rest
  proved require every strip in strips { strip.rest < rests.size }
  claim every strip in strips { strip.rest < rests.size }
  claim every first: Int, others: List<Int> {
    strips_have(strips, rests, first, others)
      == (strips_have(old strips, old rests, first, others)
        or (allows(values, first) and holds(rest, others)))
  }

  strips.append(values.map(range => Strip { range, rest: rests.size }))
  rests.push(rest)
}

// Collects the first fields of the blocks that have the same rest.
fn by_rest(blocks: [[Values]]) -> Map<Rest, Values> {
  claim every block in blocks { block.size > 0 }
  claim every first: Int, others: List<Int> {
    (any rest, values in result { allows(values, first) and holds(rest, others) })
      == any block in blocks { allows(block[0], first) and holds(block[1..], others) }
  }

  var firsts = Map<Rest, Values>()
  for at, block in blocks {
    invariant every earlier in blocks[..at] { earlier.size > 0 }
    invariant every first: Int, others: List<Int> {
      (any rest, values in firsts { allows(values, first) and holds(rest, others) })
        == any earlier in blocks[..at] { allows(earlier[0], first) and holds(earlier[1..], others) }
    }

    firsts.get_or_insert(block[1..], []).extend(block[0])
  }

  firsts
}

// Halves the window until no strip starts or ends inside it, and then cuts the other fields.
// The pieces come out in ascending order.
fn sweep(all_kept: [Strip], all_mask: [Strip], window: Range, edit rests: Rests) -> List<Piece> {
  claim rests.side == old rests.side
    and rests.kept == old rests.kept
    and rests.mask == old rests.mask
  claim every piece in result { has_rows(piece.rest) }
  claim every first: Int, others: List<Int> {
    times_in_pieces(result, first, others) == Int(
      window.has(first)
        and strips_have(all_kept, rests.kept, first, others)
        and rests.side.keeps(strips_have(all_mask, rests.mask, first, others))
    )
  }

  var kept = strips_in(window, all_kept, rests.kept)
  if kept.is_empty() { return [] }

  var mask = strips_in(window, all_mask, rests.mask)
  if kept.size < all_kept.size { drop_apart(edit mask, rests.mask, kept, rests.kept, window) }
  if rests.side is :inside {
    if mask.size < all_mask.size { drop_apart(edit kept, rests.kept, mask, rests.mask, window) }
    if kept.is_empty() or mask.is_empty() { return [] }
  }

  if middle_edge(kept, mask, window) is some(edge) {
    below = sweep(kept, mask, Range { low: window.low, high: edge - 1 }, edit rests)
    above = sweep(kept, mask, Range { low: edge, high: window.high }, edit rests)
    return below + above
  }

  answer = rests.answer(kept.map(strip => strip.rest), mask.map(strip => strip.rest))
  answer.map(rest => Piece { range: window, rest })
}

// Returns the strips that meet the window, without those that one wide strip takes in. Otherwise
// statements that each take in the ones before would all be carried down to every window.
fn strips_in(window: Range, strips: [Strip], rests: [Rest]) -> List<Strip> {
  claim every strip in result { strip.range.meets(window) }
  claim every first: Int, others: List<Int> {
    if window.has(first) {
      strips_have(result, rests, first, others) == strips_have(strips, rests, first, others)
    }
  }

  var inside = strips.filter(strip => strip.range.meets(window))
  wide = wide_strip(window, inside, rests) else return inside
  inside.retain(
    strip => strip.rest == wide.rest or not takes_in(rests[wide.rest], rests[strip.rest])
  )
  inside
}

// Drops strips whose rests share no row with those of the `near` ones, if that's likely to pay. Any
// that span the window would be carried down to every smaller one, as when each of 10,000 managers
// has one branch, and the statements are about branches.
fn drop_apart(
  edit strips: List<Strip>,
  rests: [Rest],
  near: [Strip],
  near_rests: [Rest],
  window: Range,
) {
  claim every strip in strips { (old strips).has(strip) }
  claim every first: Int, others: List<Int> {
    if strips_have(near, near_rests, first, others) {
      strips_have(strips, rests, first, others) == strips_have(old strips, rests, first, others)
    }
  }

  spanning = strips.count(strip => strip.range.spans(window))
  if spanning < min_spanning or near.is_empty() { return }

  blocks = near.map(strip => near_rests[strip.rest])
  ranges = blocks.sum(block => block.sum(values => values.size))
  if ranges > spanning * hull_ranges_per_strip { return }

  hull = Hull.of(blocks, blocks[0].size)
  strips.retain(strip => hull.overlaps(rests[strip.rest]))
}

// Picks a strip that spans the window. Any would give the same answer. Working up from the middle
// one tends to find the last of the longest series, whatever other strips there are.
fn wide_strip(window: Range, strips: [Strip], rests: [Rest]) -> Strip? {
  claim if result is some(wide) { strips.has(wide) and wide.range.spans(window) }

  spanning = strips.filter(strip => strip.range.spans(window))
  var wide = try spanning.get(spanning.size / 2)
  for strip in spanning {
    if strip.rest != wide.rest and takes_in(rests[strip.rest], rests[wide.rest]) { wide = strip }
  }

  wide
}

// Whether `outer` plainly has every row of `inner`. To stay quick, it doesn't search among ranges.
fn takes_in(outer: Rest, inner: Rest) -> Bool {
  require outer.size == inner.size
  claim every row: List<Int> {
    if result and holds(inner, row) { holds(outer, row) }
  }

  for at, values in inner {
    is_inside = if outer[at] is [only] {
      values.all(range => only.spans(range))
    } else {
      values == outer[at]
    }

    if not is_inside { return false }
  }

  true
}

fn Rests.answer(edit self, kept: List<Size>, mask: List<Size>) -> Region {
  claim @side == old @side and @kept == old @kept and @mask == old @mask
  claim solves(result, @side, kept, mask, @kept, @mask) and none_is_empty(result)

  if @solved.get((kept, mask)) is some(answer) { return answer }

  answer = cut(kept.map(at => @kept[at]), @side, mask.map(at => @mask[at]))
  positions = kept.size + mask.size
  if @cached_positions + positions > max_cached_positions {
    @solved.clear()
    @cached_positions = 0
  }

  @solved[(kept, mask)] = answer
  @cached_positions += positions
  answer
}

// Picks a place inside the window where a strip starts, or has just ended. Any would give the same
// answer, and the median keeps the recursion shallow.
fn middle_edge(kept: [Strip], mask: [Strip], window: Range) -> Int? {
  claim if result is some(edge) {
    window.low < edge <= window.high
  } else {
    every strip in kept + mask { edge_inside(strip.range, window) is none }
  }

  var edges = kept.filter_map(strip => edge_inside(strip.range, window))
  edges.append(mask.filter_map(strip => edge_inside(strip.range, window)))
  edges.sort_by_int(edge => edge)
  edges.get(edges.size / 2)
}

fn edge_inside(range: Range, window: Range) -> Int? {
  if window.low < range.low <= window.high { return range.low }
  if window.low <= range.high < window.high { return range.high + 1 }

  none
}

// Makes one block of all the pieces that agree in their other fields.
fn gathered(take pieces: List<Piece>) -> Region {
  claim times(result, []) == 0
  claim if every piece in old pieces { has_rows(piece.rest) } { none_is_empty(result) }
  claim every row: List<Int> {
    if row.size > 0 and times_in_pieces(old pieces, row[0], row[1..]) <= 1 {
      times(result, row) == times_in_pieces(old pieces, row[0], row[1..])
    }
  }

  // The sort is stable, so each block's ranges still arrive in ascending order.
  pieces.sort_with((a, b) => a.rest < b.rest)

  var blocks = Region()
  spec sorted = pieces
  for at, piece in take pieces {
    invariant every row: List<Int> {
      if row.size > 0 and times_in_pieces(sorted[..at], row[0], row[1..]) <= 1 {
        times(blocks, row) == times_in_pieces(sorted[..at], row[0], row[1..])
      }
    }

    add_piece(edit blocks, piece)
  }

  blocks
}

// Extends the last block instead, if it has the same rest.
fn add_piece(edit blocks: Region, take piece: Piece) {
  claim if none_is_empty(old blocks) and has_rows((old piece).rest) { none_is_empty(blocks) }
  claim every row: List<Int> {
    if row.size > 0 and (old piece).range.has(row[0]) and holds((old piece).rest, row[1..]) {
      if times(old blocks, row) == 0 { times(blocks, row) == 1 }
    } else {
      times(blocks, row) == times(old blocks, row)
    }
  }

  if edit blocks.last() is some(block) and block[1..] == piece.rest {
    add_range(edit block[0], piece.range)
  } else {
    var block = take piece.rest
    block.insert(0, [piece.range])
    blocks.push(block)
  }
}

// Returns the same values in ascending order, as few ranges as possible.
pub fn merged(take ranges: Values) -> Values {
  claim every value: Int { allows(result, value) == allows(old ranges, value) }
  claim are_ascending(result)

  ranges.sort_by_int(range => range.low)

  var values = Values()
  for at, range in ranges {
    invariant are_ascending(values)
      and if values.last() is some(last) { at > 0 and last.low <= ranges[at - 1].low }

    add_range(edit values, range)
  }

  values
}

// Extends the last range instead, if the new one starts inside it or just after it.
fn add_range(edit values: Values, range: Range) {
  claim values.size > 0 and values[values.size - 1].low <= range.low
  claim if are_ascending(old values)
      and (if (old values).last() is some(last) { last.low <= range.low }) {
    are_ascending(values)
  }

  claim every value: Int {
    allows(values, value) == (allows(old values, value) or range.has(value))
  }

  if edit values.last() is some(last)
      and last.low <= range.low
      and i128(range.low) - 1 <= last.high {
    last.high = max(last.high, range.high)
  } else {
    values.push(range)
  }
}

// The claims above are written in these terms. A row is split into its `first` field and the
// `others`.

spec fn Side.keeps(self, is_in_mask: Bool) -> Bool { is_in_mask == (self is :inside) }

spec fn is_cut(answer: [Block], kept: [Block], side: Side, mask: [Block]) -> Bool {
  every row: List<Int> {
    times(answer, row) == Int(has(kept, row) and side.keeps(has(mask, row)))
  }
}

spec fn strips_have(strips: [Strip], rests: [Block], first: Int, others: [Int]) -> Bool {
  any strip in strips {
    strip.range.has(first) and strip.rest < rests.size and holds(rests[strip.rest], others)
  }
}

spec fn times_in_pieces(pieces: [Piece], first: Int, others: [Int]) -> Int {
  pieces.count(piece => piece.range.has(first) and holds(piece.rest, others))
}

spec fn chosen_have(positions: [Size], rests: [Block], row: [Int]) -> Bool {
  any at in positions { at < rests.size and holds(rests[at], row) }
}

spec fn positions_in(solved: Map<(List<Size>, List<Size>), Region>) -> Int {
  solved.keys().sum(choice => choice.0.size + choice.1.size)
}

spec fn solves(
  answer: [Block],
  side: Side,
  kept: [Size],
  mask: [Size],
  kept_rests: [Block],
  mask_rests: [Block],
) -> Bool {
  every row: List<Int> {
    times(answer, row)
      == Int(chosen_have(kept, kept_rests, row) and side.keeps(chosen_have(mask, mask_rests, row)))
  }
}
