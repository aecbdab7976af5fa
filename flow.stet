// Follows missing rows from the tables to a result.
//
// Every operation has the same shape here. A row of its result can draw on a row of an input if
// both are possible, and they agree in the fields that the operation carries over.
import ./region {
  Block, Region, corner, has, has_rows, have_width, holds, none_is_empty, times, whole_range,
}

part proofs/flow

// How a result is made. `possible` has every row that it could ever hold, each of `width` fields.
pub data Plan { width: Size, possible: Region, source: Source }

pub type Source = table(Text) | inputs(List<Input>)

// `positions` says where each of the input's fields goes in the result, if it's carried over.
pub data Input { plan: Plan, positions: List<Size?> }

// The rows of a result that can and can't be trusted, and the rows that each table still owes it.
pub data Outcome { complete: Region, incomplete: Region, missing: Map<Text, Region> }

// `covered` has the rows that statements cover, for each of the plan's tables.
pub fn outcome(plan: Plan, covered: Map<Text, Region>) -> Outcome {
  // A row isn't complete while an uncovered row could change it, and that row is asked for.
  claim every row: List<Int>, table: Text, source: List<Int> {
    if draws_on(plan, row, table, source) and not lists(covered, table, source) {
      not has(result.complete, row) and lists(result.missing, table, source)
    }
  }

  // Nothing else is incomplete, or asked for.
  claim if plan.is_well_formed() { result.is_exact(plan, covered) }

  // No block is empty.
  claim none_is_empty(result.complete) and none_is_empty(result.incomplete)
  claim every _, blocks in result.missing { none_is_empty(blocks) }

  // Each possible row is in exactly one block, which is complete or incomplete.
  claim every row: List<Int> {
    times(result.complete, row) + times(result.incomplete, row) == Int(has(plan.possible, row))
  }

  // No row is asked for twice, or when it's covered.
  claim every table, blocks in result.missing {
    every source: List<Int> {
      times(blocks, source) <= Int(not lists(covered, table, source))
    }
  }

  found = gaps(plan, plan.possible, covered)
  incomplete = region.simplified(found.flat_map(gap => gap.affected))
  prove every row: List<Int> {
    if has(incomplete, row) {
      any gap in found { has(gap.affected, row) }
    }
  }

  Outcome {
    complete: region.difference(plan.possible, incomplete),
    incomplete,
    missing: missing_by_table(found),
  }
}

// Rows of a table that no statement covers, and the rows of the result that they could change.
data Gap { table: Text, missing: Region, affected: Region }

// Finds what's missing from the `wanted` rows of a plan's result.
//
// Each use of a table keeps a gap of its own. Combining those of a join would multiply their
// blocks, only for a later grouping to drop the fields that told them apart.
fn gaps(plan: Plan, wanted: [Block], covered: Map<Text, Region>) -> List<Gap> {
  claim every row: List<Int>, table: Text, source: List<Int> {
    if has(wanted, row)
        and draws_on(plan, row, table, source)
        and not lists(covered, table, source) {
      any gap in result { gap.links(row, table, source) }
    }
  }

  claim every gap in result { gap.is_within(plan.possible, covered) }
  claim if plan.is_well_formed() and have_width(wanted, plan.width) {
    every gap in result { gap.is_real(plan, wanted) }
  }

  rows = region.intersection(wanted, plan.possible)
  match plan.source {
    :table(table) => {
      missing = region.difference(rows, covered[table])
      prove every row: List<Int> {
        if plan.is_well_formed() and has(missing, row) {
          has(wanted, row) and draws_on(plan, row, table, row)
        }
      }

      if missing.is_empty() { [] } else { [Gap { table, missing, affected: missing }] }
    }
    :inputs(inputs) => {
      var found = List<Gap>()
      for at, input in inputs {
        invariant every earlier in inputs[..at] {
          accounts_for(found, earlier, rows, plan.width, covered)
        }

        more = input.gaps(rows, plan.width, covered)
        prove every gap in more {
          if plan.is_well_formed() and have_width(wanted, plan.width) { gap.is_real(plan, wanted) }
        } by {
          real_through_input(gap, plan, wanted, at, rows)
        }

        found.append(more)
      }

      found
    }
  }
}

// Finds the gaps that reach these rows of a result through one of its inputs.
fn Input.gaps(self, rows: [Block], width: Size, covered: Map<Text, Region>) -> List<Gap> {
  claim accounts_for(result, self, rows, width, covered)
  claim every gap in result { gap.is_within(rows, covered) }
  claim if @fits_into(width)
      and @plan.is_well_formed()
      and have_width(rows, width)
      and none_is_empty(rows) {
    every gap in result { gap.is_real_through(self, rows, width) }
  }

  gaps(@plan, @drawn_on_by(rows), covered).map(gap => {
    Gap { ..gap, affected: region.intersection(@carried(gap.affected, width), rows) }
  })
}

// A query can use a table several times, and those gaps may overlap.
fn missing_by_table(found: [Gap]) -> Map<Text, Region> {
  claim every table: Text, source: List<Int> {
    lists(result, table, source)
      == any gap in found { gap.table == table and has(gap.missing, source) }
  }

  claim every _, blocks in result {
    none_is_empty(blocks) and every source: List<Int> { times(blocks, source) <= 1 }
  }

  var by_table = Map<Text, Region>(), missing = Map<Text, Region>()
  for at, gap in found {
    invariant every table: Text, source: List<Int> {
      lists(by_table, table, source)
        == any earlier in found[..at] { earlier.table == table and has(earlier.missing, source) }
    }

    by_table.get_or_insert(gap.table, []).extend(gap.missing)
  }

  for table, blocks in by_table { missing[table] = region.simplified(blocks) }
  missing
}

// Returns the rows of the result that agree with these rows of the input.
pub fn Input.carried(self, blocks: [Block], width: Size) -> Region {
  claim every row: List<Int>, inner: List<Int> {
    if row.size == width and agrees(row, @positions, inner) and has(blocks, inner) {
      has(result, row)
    }
  }

  claim have_width(result, width)
  claim if @fits_into(width) and have_width(blocks, @positions.size) and none_is_empty(blocks) {
    every row: List<Int> {
      if has(result, row) {
        row.size == width
          and any inner: List<Int> { has(blocks, inner) and agrees(row, @positions, inner) }
      }
    }
  }

  rearranged(blocks, List.filled_by(width, at => @positions.find(at)))
}

// Returns the rows of the input that agree with these rows of the result.
fn Input.drawn_on_by(self, blocks: [Block]) -> Region { rearranged(blocks, @positions) }

// Gives each block one field for each pick. It's a copy of the field at that position, or allows
// any value if there's none.
fn rearranged(blocks: [Block], picks: [Size?]) -> Region {
  claim every row: List<Int>, picked: List<Int> {
    if has(blocks, row) and agrees(row, picks, picked) { has(result, picked) }
  }

  claim have_width(result, picks.size)
  claim every width: Size, picked: List<Int> {
    if can_pick(picks, width)
        and have_width(blocks, width)
        and none_is_empty(blocks)
        and has(result, picked) {
      any row: List<Int> { has(blocks, row) and agrees(row, picks, picked) }
    }
  }

  moved: Region =
    blocks.map(block => picks.map(pick => if pick is some(at) { block[at] } else { [whole_range] }))
  prove every at, block in blocks {
    every picked: List<Int> {
      if has_rows(block) and can_pick(picks, block.size) and holds(moved[at], picked) {
        any row: List<Int> { holds(block, row) and agrees(row, picks, picked) }
      }
    }
  } by {
    picked_from(block, picks, moved[at], picked)
  }

  moved
}

// The claims above are written in these terms.

// Whether each block has rows and the right fields, and no two fields are carried to one place.
pub spec fn Plan.is_well_formed(self) -> Bool {
  have_width(@possible, @width) and none_is_empty(@possible) and match @source {
    :table(_) => true
    :inputs(inputs) => every input in inputs {
      input.fits_into(@width) and input.plan.is_well_formed()
    }
  }
}

pub spec fn Input.fits_into(self, width: Int) -> Bool {
  @positions.size == @plan.width and can_pick(@positions, width)
}

// Whether the picks name different fields of a row of this width.
pub spec fn can_pick(picks: [Size?], width: Int) -> Bool {
  every index, pick in picks {
    if pick is some(at) {
      at < width and every earlier in 0..index { picks[earlier] != at }
    }
  }
}

// Whether adding the row `source` to a table could change the `row` of a plan's result.
pub spec fn draws_on(plan: Plan, row: [Int], table: Text, source: [Int]) -> Bool {
  row.size == plan.width and has(plan.possible, row) and match plan.source {
    :table(name) => name == table and row == source
    :inputs(inputs) => any input in inputs {
      any inner: List<Int> {
        agrees(row, input.positions, inner) and draws_on(input.plan, inner, table, source)
      }
    }
  }
}

// Whether each field of `picked` has the value of the field of `row` that its pick names.
pub spec fn agrees(row: [Int], picks: [Size?], picked: [Int]) -> Bool {
  picked.size == picks.size and every index, pick in picks {
    if pick is some(at) { at < row.size and picked[index] == row[at] }
  }
}

pub spec fn lists(tables: Map<Text, Region>, table: Text, source: [Int]) -> Bool {
  tables.get(table) is some(blocks) and has(blocks, source)
}

spec fn Gap.links(self, row: [Int], table: Text, source: [Int]) -> Bool {
  @table == table and has(@missing, source) and has(@affected, row)
}

// Whether the gap asks for nothing that's covered, and affects only these rows.
spec fn Gap.is_within(self, rows: [Block], covered: Map<Text, Region>) -> Bool {
  (every source: List<Int> {
    not (has(@missing, source) and lists(covered, @table, source))
  })
    and every row: List<Int> {
      if has(@affected, row) { has(rows, row) }
    }
}

// Whether the gaps have every uncovered row that could change one of `rows` through this input.
spec fn accounts_for(
  found: [Gap],
  input: Input,
  rows: [Block],
  width: Size,
  covered: Map<Text, Region>,
) -> Bool {
  every row: List<Int>, inner: List<Int>, table: Text, source: List<Int> {
    if row.size == width
        and has(rows, row)
        and agrees(row, input.positions, inner)
        and draws_on(input.plan, inner, table, source)
        and not lists(covered, table, source) {
      any gap in found { gap.links(row, table, source) }
    }
  }
}

// Whether each missing row could change a wanted one, and each affected row waits for a missing
// one.
spec fn Gap.is_real(self, plan: Plan, wanted: [Block]) -> Bool {
  have_width(@affected, plan.width)
    and none_is_empty(@affected)
    and (every source: List<Int> {
      if has(@missing, source) {
        any row: List<Int> { has(wanted, row) and draws_on(plan, row, @table, source) }
      }
    })
    and every row: List<Int> {
      if has(@affected, row) {
        any source: List<Int> {
          has(@missing, source) and draws_on(plan, row, @table, source)
        }
      }
    }
}

// The same, for these rows of a result and one of its inputs.
spec fn Gap.is_real_through(self, input: Input, rows: [Block], width: Int) -> Bool {
  have_width(@affected, width)
    and none_is_empty(@affected)
    and (every source: List<Int> {
      if has(@missing, source) {
        any row: List<Int> { has(rows, row) and input.leads_to(row, @table, source) }
      }
    })
    and every row: List<Int> {
      if has(@affected, row) {
        has(rows, row) and any source: List<Int> {
          has(@missing, source) and input.leads_to(row, @table, source)
        }
      }
    }
}

// Whether some possible row of the input agrees with this row of the result.
pub spec fn Input.reaches(self, row: [Int]) -> Bool {
  any inner: List<Int> {
    agrees(row, @positions, inner) and has(@plan.possible, inner)
  }
}

pub spec fn Input.leads_to(self, row: [Int], table: Text, source: [Int]) -> Bool {
  any inner: List<Int> {
    agrees(row, @positions, inner) and draws_on(@plan, inner, table, source)
  }
}

// Whether a row is incomplete just if an uncovered row could change it, and just those are missing.
pub spec fn Outcome.is_exact(self, plan: Plan, covered: Map<Text, Region>) -> Bool {
  have_width(@complete, plan.width)
    and have_width(@incomplete, plan.width)
    and (every row: List<Int> {
      has(@incomplete, row) == any table: Text, source: List<Int> {
        draws_on(plan, row, table, source) and not lists(covered, table, source)
      }
    })
    and (every table: Text, source: List<Int> {
      lists(@missing, table, source)
        == (not lists(covered, table, source)
          and any row: List<Int> { draws_on(plan, row, table, source) })
    })
    and every _, blocks in @missing { none_is_empty(blocks) }
}
