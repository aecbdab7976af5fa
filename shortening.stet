// Leaves the fields that facts set out of a table's missing rows.
//
// A field is left out of a block by giving it all its values. A row's "combination" is its values
// in the fields that no fact sets.
import ./region { Block, Region, corner, has, has_rows, have_width, holds, none_is_empty, times }

part proofs/shortening

// `whole` has every row of declared values, and `set_fields` the positions of the fields that facts
// set. Each row that can exist is either `unsettled`, or the only one with its combination.
pub data Layout { whole: Block, set_fields: List<Size>, unsettled: Region }

// Returns slices that have the `missing` rows, and no others that can exist.
pub fn Layout.shortened(self, missing: [Block]) -> Region {
  proved require @has_slices(missing) and have_width(@unsettled, @whole.size)
  proved require every at in @set_fields { at < @whole.size }
  claim @has_slices(result) and @is_shortening(result, missing)

  unwanted = region.difference(@unsettled, missing)
  if unwanted.is_empty() { return region.simplified(@widened(missing, @set_fields)) }

  @leave_out(@set_fields, missing, unwanted)
}

// Leaves each of the `fields` in turn out of the combinations where that takes in no `unwanted`
// row. The others are cut separately, or the cut could bring the field back for all of them.
fn Layout.leave_out(self, fields: [Size], rows: [Block], unwanted: [Block]) -> Region {
  proved require @has_slices(rows) and have_width(unwanted, @whole.size)
  proved require every at in fields { at < @whole.size and @set_fields.has(at) }
  proved require every row: List<Int> { not (has(rows, row) and has(unwanted, row)) }
  claim @has_slices(result)
  claim every row: List<Int> {
    if has(rows, row) { has(result, row) }
  }

  claim every row: List<Int> {
    if has(result, row) {
      not has(unwanted, row) and has_one_like(rows, row, @set_fields)
    }
  }

  claim every row: List<Int> {
    if holds(@whole, row)
        and has_one_like(rows, row, fields)
        and not has_one_like(unwanted, row, @set_fields) {
      has(result, row)
    }
  }

  decreases fields.size

  if fields.is_empty() or rows.is_empty() { return rows }

  wider = @widened(rows, fields[..1])
  taken_in = region.intersection(unwanted, wider)
  must_keep = @widened(taken_in, @set_fields)
  (freed, held) = (region.difference(wider, must_keep), region.intersection(rows, must_keep))
  proof halves_of(self, fields, Split { rows, unwanted, wider, taken_in, must_keep, freed, held })

  // allow(deep-input): It goes one level deeper for each field that facts set.
  @leave_out(fields[1..], freed, unwanted) + @leave_out(fields[1..], held, unwanted)
}

// Gives each block all the values of these fields.
fn Layout.widened(self, blocks: [Block], fields: [Size]) -> Region {
  proved require @has_slices(blocks)
  claim have_width(result, @whole.size)
  claim every row: List<Int> {
    has(result, row) == (holds(@whole, row) and has_one_like(blocks, row, fields))
  }

  wider: Region = blocks.map(block => {
    Block.filled_by(block.size, at => if fields.has(at) { @whole[at] } else { block[at] })
  })

  prove every at, block in blocks {
    every row: List<Int> {
      holds(wider[at], row)
        == (holds(@whole, row)
          and any other: List<Int> { holds(block, other) and differ_only_in(fields, row, other) })
    }
  } by {
    widened_from(block, fields, @whole, wider[at], row)
  }

  wider
}

// The claims above are written in these terms.

// Whether the blocks all have rows, don't overlap, and have only declared values.
pub spec fn Layout.has_slices(self, blocks: [Block]) -> Bool {
  have_width(blocks, @whole.size)
    and none_is_empty(blocks)
    and every row: List<Int> { times(blocks, row) <= Int(holds(@whole, row)) }
}

// Whether the slices have the missing rows and no other unsettled ones. They have no combination
// that isn't missing, and the whole of each that is, unless it has such an unsettled row.
pub spec fn Layout.is_shortening(self, slices: [Block], missing: [Block]) -> Bool {
  (every row: List<Int> {
    if has(missing, row) or has(@unsettled, row) { has(slices, row) == has(missing, row) }
  })
    and (every row: List<Int> {
      if has(slices, row) { has_one_like(missing, row, @set_fields) }
    })
    and every row: List<Int> {
      if holds(@whole, row) and has_one_like(missing, row, @set_fields) and not has(slices, row) {
        any other: List<Int> {
          differ_only_in(@set_fields, row, other)
            and has(@unsettled, other)
            and not has(missing, other)
        }
      }
    }
}

pub spec fn has_one_like(blocks: [Block], row: [Int], fields: [Size]) -> Bool {
  any other: List<Int> { has(blocks, other) and differ_only_in(fields, row, other) }
}

pub spec fn differ_only_in(fields: [Size], a: [Int], b: [Int]) -> Bool {
  opaque

  a.size == b.size and every at in 0..a.size { fields.has(at) or a[at] == b[at] }
}
