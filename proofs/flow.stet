// Lemmas for the claims in flow.stet.

part of flow

// Finds a row of `block` that a row of its rearrangement could have come from.
proof fn picked_from(block: Block, picks: [Size?], moved: Block, picked: List<Int>) {
  require has_rows(block) and can_pick(picks, block.size) and holds(moved, picked)
  require moved.size == picks.size and every index, pick in picks {
    if pick is some(at) { moved[index] == block[at] }
  }

  claim any row: List<Int> { holds(block, row) and agrees(row, picks, picked) }

  spec row = range_list(0, block.size)
    .map(at => if picks.find(at) is some(index) { picked[index] } else { corner(block)[at] })
  prove holds(block, row)
  prove agrees(row, picks, picked)
}

proof fn real_through_input(gap: Gap, plan: Plan, wanted: [Block], at: Int, rows: [Block]) {
  require plan.source is :inputs(inputs)
    and 0 <= at < inputs.size
    and gap.is_real_through(inputs[at], rows, plan.width)
  require have_width(plan.possible, plan.width)
  require every row: List<Int> {
    if has(rows, row) { has(wanted, row) and has(plan.possible, row) }
  }

  claim gap.is_real(plan, wanted)
}
