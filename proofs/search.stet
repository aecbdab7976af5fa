// Lemmas for the claims in search.stet.

part of region

// A value that both allow, if there is one.
spec fn common_value(a: Values, b: Values) -> Int {
  opaque

  claim Int.min_value() <= result <= Int.max_value()
  claim every value: Int {
    if allows(a, value) and allows(b, value) { allows(a, result) and allows(b, result) }
  }

  x = a.first_where(range => b.any(other => range.low <= other.high and other.low <= range.high))
    else return 0
  y = b.first_where(other => x.low <= other.high and other.low <= x.high) else return 0
  max(x.low, y.low)
}

proof fn overlapping_blocks_share_a_row(a: Block, b: Block) {
  require a.size == b.size
  claim (every at in 0..a.size {
    any value: Int { allows(a[at], value) and allows(b[at], value) }
  }) == any row: List<Int> { holds(a, row) and holds(b, row) }

  spec row = range_list(0, a.size).map(at => common_value(a[at], b[at]))
  prove if every at in 0..a.size {
    any value: Int { allows(a[at], value) and allows(b[at], value) }
  } {
    holds(a, row) and holds(b, row)
  }
}
