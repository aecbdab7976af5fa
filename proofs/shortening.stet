// Lemmas for the claims in shortening.stet.

part of shortening

// Finds a row of `block` that a row of the wider one could have come from.
proof fn widened_from(block: Block, fields: [Size], whole: Block, wider: Block, row: List<Int>) {
  require has_rows(block) and block.size == whole.size and wider.size == whole.size
  require every other: List<Int> {
    if holds(block, other) { holds(whole, other) }
  }

  require every at, values in wider {
    values == if fields.has(at) { whole[at] } else { block[at] }
  }

  claim holds(wider, row)
    == (holds(whole, row)
      and any other: List<Int> { holds(block, other) and differ_only_in(fields, row, other) })

  if holds(wider, row) {
    spec other =
      range_list(0, block.size).map(at => if fields.has(at) { corner(block)[at] } else { row[at] })
    prove holds(block, other) and differ_only_in(fields, row, other)
  }
}

// The regions in one step of `leave_out`.
spec data Split {
  rows: Region,
  unwanted: Region,
  wider: Region,
  taken_in: Region,
  must_keep: Region,
  freed: Region,
  held: Region,
}

spec fn Split.is_by_first_of(self, fields: [Size], layout: Layout) -> Bool {
  fields.size > 0
    and (every at in fields { at < layout.whole.size and layout.set_fields.has(at) })
    and (every row: List<Int> {
      if has(@rows, row) { holds(layout.whole, row) }
    })
    and (every row: List<Int> {
      has(@wider, row) == (holds(layout.whole, row) and has_one_like(@rows, row, fields[..1]))
    })
    and (every row: List<Int> {
      has(@taken_in, row) == (has(@unwanted, row) and has(@wider, row))
    })
    and (every row: List<Int> {
      has(@must_keep, row)
        == (holds(layout.whole, row) and has_one_like(@taken_in, row, layout.set_fields))
    })
    and (every row: List<Int> {
      has(@freed, row) == (has(@wider, row) and not has(@must_keep, row))
    })
    and (every row: List<Int> {
      has(@held, row) == (has(@rows, row) and has(@must_keep, row))
    })
}

proof fn halves_of(layout: Layout, fields: [Size], split: Split) {
  require split.is_by_first_of(fields, layout)

  // The halves have different combinations, so their slices can't overlap.
  claim every row: List<Int> {
    if has_one_like(split.freed, row, layout.set_fields) {
      not has(split.must_keep, row) and has_one_like(split.rows, row, layout.set_fields)
    }
  } by {
    like_a_freed_row(layout, fields, split, row)
  }

  claim every row: List<Int> {
    if holds(layout.whole, row) and has_one_like(split.held, row, layout.set_fields) {
      has(split.must_keep, row) and has_one_like(split.rows, row, layout.set_fields)
    }
  } by {
    like_a_held_row(layout, fields, split, row)
  }

  claim every row: List<Int> {
    if holds(layout.whole, row)
        and has_one_like(split.rows, row, fields)
        and not has_one_like(split.unwanted, row, layout.set_fields) {
      has_one_like(split.freed, row, fields[1..])
    }
  } by {
    prove every other: List<Int> {
      if has(split.rows, other) and differ_only_in(fields, row, other) {
        has_one_like(split.freed, row, fields[1..])
      }
    } by {
      freed_on_the_way(layout, fields, split, row, other)
    }
  }
}

proof fn like_a_freed_row(layout: Layout, fields: [Size], split: Split, row: List<Int>) {
  require split.is_by_first_of(fields, layout) and has_one_like(split.freed, row, layout.set_fields)
  claim not has(split.must_keep, row) and has_one_like(split.rows, row, layout.set_fields)

  prove every other: List<Int> {
    if has(split.freed, other) and differ_only_in(layout.set_fields, row, other) {
      not has(split.must_keep, row) and has_one_like(split.rows, row, layout.set_fields)
    }
  } by {
    like_the_same(split.taken_in, layout.set_fields, layout.set_fields, row, other)
    like_the_same(split.rows, fields[..1], layout.set_fields, row, other)
  }
}

proof fn like_a_held_row(layout: Layout, fields: [Size], split: Split, row: List<Int>) {
  require split.is_by_first_of(fields, layout)
    and holds(layout.whole, row)
    and has_one_like(split.held, row, layout.set_fields)
  claim has(split.must_keep, row) and has_one_like(split.rows, row, layout.set_fields)
}

// The way from `other` to `row` changes the first field, and then the rest.
proof fn freed_on_the_way(
  layout: Layout,
  fields: [Size],
  split: Split,
  row: List<Int>,
  other: List<Int>,
) {
  require split.is_by_first_of(fields, layout) and holds(layout.whole, row)
  require has(split.rows, other) and differ_only_in(fields, row, other)
  require not has_one_like(split.unwanted, row, layout.set_fields)
  claim has_one_like(split.freed, row, fields[1..])

  spec halfway = other.with_item_at(fields[0], row[fields[0]])
  prove holds(layout.whole, other) and holds(layout.whole, halfway)
  prove differ_only_in(fields[..1], halfway, other)
    and differ_only_in(fields[1..], row, halfway)
    and differ_only_in(layout.set_fields, row, halfway)
}

// Rows that differ only in some `fields` are like the same rows.
proof fn like_the_same(blocks: [Block], fewer: [Size], fields: [Size], a: List<Int>, b: List<Int>) {
  require differ_only_in(fields, a, b) and every at in fewer { fields.has(at) }
  claim if has_one_like(blocks, a, fewer) { has_one_like(blocks, b, fields) }
  claim if has_one_like(blocks, b, fewer) { has_one_like(blocks, a, fields) }
}
