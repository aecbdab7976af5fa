fn span(low: Int, high: Int) -> Range { Range { low, high } }

test "a hole in a square leaves two blocks" {
  square: Block = [[span(1, 9)], [span(1, 9)]]
  hole: Block = [[span(4, 6)], [span(4, 6)]]
  expect difference([square], [hole])
    == [[[span(4, 6)], [span(1, 3), span(7, 9)]], [[span(1, 3), span(7, 9)], [span(1, 9)]]]
}

test "ranges that touch are joined" {
  expect simplified([[[span(4, 6)]], [[span(1, 3)]], [[span(8, 8)]]])
    == [[[span(1, 6), span(8, 8)]]]
}

test "the smallest and largest numbers are ordinary values" {
  lowest = span(Int.min_value(), Int.min_value())
  highest = span(Int.max_value(), Int.max_value())
  between = difference([[[whole_range]]], [[[highest, lowest]]])
  expect between == [[[span(Int.min_value() + 1, Int.max_value() - 1)]]]
  expect difference([[[whole_range]]], between) == [[[lowest, highest]]]
}

test "a block with no fields holds the one empty row" {
  expect difference([[], []], []) == [[]]
  expect difference([[]], [[]]) == []
}

// With so few values, generated blocks often overlap. An end of 0 or 4 is left open.
type Coordinate = Int where 0 <= it <= 4
type Ranges = List<(Coordinate, Coordinate)> where it.size <= 2
type Shape = (Ranges, Ranges, Ranges)

fn values_of(ranges: Ranges) -> Values {
  ranges.map(((a, b)) => Range {
    low: if min(a, b) == 0 { Int.min_value() } else { min(a, b) },
    high: if max(a, b) == 4 { Int.max_value() } else { max(a, b) },
  })
}

fn blocks_of(shapes: [Shape]) -> Region {
  shapes.map(((x, y, z)) => [values_of(x), values_of(y), values_of(z)])
}

fn times_held(blocks: [Block], row: [Int]) -> Int {
  blocks.count(block => {
    [0, 1, 2].all(at => block[at].any(range => range.low <= row[at] <= range.high))
  })
}

test "each row of a difference or an intersection is in one block" (a: [Shape], b: [Shape]) {
  (first, second) = (blocks_of(a), blocks_of(b))
  only_first = difference(first, second)
  both = intersection(first, second)
  for n in 0..125 {
    row = [n / 25, n / 5 % 5, n % 5]
    (in_first, in_second) = (times_held(first, row) > 0, times_held(second, row) > 0)
    expect times_held(only_first, row) == Int(in_first and not in_second)
    expect times_held(both, row) == Int(in_first and in_second)
  }
}

test "the same rows always give the same blocks" (a: [Shape], b: [Shape]) {
  (first, second) = (blocks_of(a), blocks_of(b))
  expect simplified(intersection(second, first) + difference(first, second)) == simplified(first)
}

test "an intersection has the blocks that two differences leave" (a: [Shape], b: [Shape]) {
  (first, second) = (blocks_of(a), blocks_of(b))
  expect intersection(first, second) == difference(first, difference(first, second))
}

test "compacting keeps the same rows, in no more blocks" (shapes: [Shape]) {
  blocks = blocks_of(shapes)
  fewer = compacted(blocks, 3)
  expect simplified(fewer) == simplified(blocks) and fewer.size <= blocks.size
}

test "cropping keeps the rows that an intersection does" (shapes: [Shape], frame: Shape) {
  (blocks, frames) = (blocks_of(shapes), blocks_of([frame]))
  expect simplified(cropped(blocks, frames[0])) == intersection(blocks, frames)
}

test "an index overlaps the blocks that its region does" (shapes: [Shape], asked: Shape) {
  (blocks, others) = (blocks_of(shapes), blocks_of([asked]))
  for region in [blocks, simplified(blocks)] {
    expect Index.of(region, 3).overlaps(others[0]) == not intersection(blocks, others).is_empty()
  }
}

test "an index of no blocks has no rows, even with no fields" {
  expect not Index.of([], 0).overlaps([]) and Index.of([[]], 0).overlaps([])
}

test "a grid of single rows is compacted into one block" {
  grid = Region.filled_by(12, n => [[span(n / 4, n / 4)], [span(n % 4, n % 4)]])
  expect compacted(grid, 2) == [[[span(0, 2)], [span(0, 3)]]]
}

// How many positions are in the keys of the cached answers, after everything is cut along the mask.
fn cached_positions(mask: [Block]) -> Int {
  everything: Block = [[whole_range], [whole_range]]
  (kept_strips, kept_rests) = strips_of([everything[..]])
  (mask_strips, mask_rests) = strips_of(mask.map(block => block[..]))
  var rests = Rests { side: :outside, kept: kept_rests, mask: mask_rests, solved: Map() }
  _ = sweep(kept_strips, mask_strips, whole_range, edit rests)
  rests.solved.keys().sum(key => key.0.size + key.1.size)
}

test "cached answers don't fill memory when each day lacks a different branch" {
  days = Region.filled_by(2000, day => [without([whole_range], [span(day, day)]), [span(day, day)]])
  expect cached_positions(days) <= 1_000_000
}
