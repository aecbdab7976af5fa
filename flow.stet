// Follows missing rows from the tables to a result.
//
// Every operation has the same shape here. A row of its result can draw on a row of an input if
// both are possible, and they agree in the fields that the operation carries over.
import ./region { Block, Region, whole_range }

// How a result is made. `possible` has every row that it could ever hold, each of `width` fields.
pub data Plan { width: Size, possible: Region, source: Source }

pub type Source = table(Text) | inputs(List<Input>)

// `positions` says where each of the input's fields goes in the result, if it's carried over.
pub data Input { plan: Plan, positions: List<Size?> }

// Rows of a table that no statement covers, and the rows of the result that they could change.
pub data Gap { table: Text, missing: Region, affected: Region }

// Finds what's missing from the `wanted` rows of a plan's result. `covered` has the rows of each of
// the plan's tables that statements cover.
//
// Each use of a table keeps a gap of its own. Combining those of a join would multiply their
// blocks, only for a later grouping to drop the fields that told them apart.
pub fn gaps(plan: Plan, wanted: [Block], covered: Map<Text, Region>) -> List<Gap> {
  rows = region.intersection(wanted, plan.possible)
  match plan.source {
    :table(table) => {
      missing = region.difference(rows, covered[table])
      if missing.is_empty() { [] } else { [Gap { table, missing, affected: missing }] }
    }
    :inputs(inputs) => {
      var found = List<Gap>()
      for input in inputs {
        for gap in take gaps(input.plan, input.drawn_on_by(rows), covered) {
          affected = region.intersection(input.carried(gap.affected, plan.width), rows)
          found.push(Gap { ..gap, affected })
        }
      }

      found
    }
  }
}

// Returns the rows of the result that agree with these rows of the input.
pub fn Input.carried(self, blocks: [Block], width: Size) -> Region {
  rearranged(blocks, List.filled_by(width, at => @positions.find(at)))
}

// Returns the rows of the input that agree with these rows of the result.
fn Input.drawn_on_by(self, blocks: [Block]) -> Region { rearranged(blocks, @positions) }

// Gives each block one field for each pick. It's a copy of the field at that position, or allows
// any value if there's none.
fn rearranged(blocks: [Block], picks: [Size?]) -> Region {
  blocks.map(block => picks.map(pick => if pick is some(at) { block[at] } else { [whole_range] }))
}
