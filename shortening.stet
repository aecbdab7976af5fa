// Leaves the fields that facts set out of a table's missing rows.
//
// A field is left out of a block by giving it all its values. A row's "combination" is its values
// in the fields that no fact sets.
import ./region { Block, Region }

// `whole` has every row of declared values, and `set_fields` the positions of the fields that facts
// set. Each row that can exist is either `unsettled`, or the only one with its combination.
pub data Table { whole: Block, set_fields: List<Size>, unsettled: Region }

// Returns slices that have the `missing` rows, and no others that can exist.
pub fn Table.shortened(self, missing: [Block]) -> Region {
  unwanted = region.difference(@unsettled, missing)
  if unwanted.is_empty() { return region.simplified(@widened(missing, @set_fields)) }

  @leave_out(@set_fields, missing, unwanted)
}

// Leaves each of the `fields` in turn out of the combinations where that takes in no `unwanted`
// row. The others are cut separately, so that a field is never named for both kinds.
fn Table.leave_out(self, fields: [Size], rows: [Block], unwanted: [Block]) -> Region {
  if fields.is_empty() or rows.is_empty() { return rows }

  wider = @widened(rows, fields[..1])
  must_keep = @widened(region.intersection(unwanted, wider), @set_fields)
  without_field = @leave_out(fields[1..], region.difference(wider, must_keep), unwanted)
  with_field = @leave_out(fields[1..], region.intersection(rows, must_keep), unwanted)
  without_field + with_field
}

// Gives each block all the values of these fields.
fn Table.widened(self, blocks: [Block], fields: [Size]) -> Region {
  blocks.map(block => {
    Block.filled_by(block.size, at => if fields.has(at) { @whole[at] } else { block[at] })
  })
}
