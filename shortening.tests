import ./region { Range }

fn block(ranges: [(Int, Int)]) -> Block { ranges.map(((low, high)) => [Range { low, high }]) }

fn one_row(values: [Int]) -> Block { block(values.map(value => (value, value))) }

// Its fields are branch, region and month. Facts put branch 1 in region 1 and month 1, and allow
// these rows for branch 2.
fn sales(second_branch: [Block]) -> Layout {
  Layout { whole: block([(1, 2), (1, 2), (1, 2)]), set_fields: [1, 2], unsettled: second_branch }
}

fn all_of_branch(branch: Int) -> Block { block([(branch, branch), (1, 2), (1, 2)]) }

test "fields that facts set are left out" {
  layout = sales(each([], [all_of_branch(2)]))
  expect layout.shortened([one_row([1, 1, 1])]) == [all_of_branch(1)]
  expect layout.shortened([]) == []
}

test "so are those that facts leave open, if the rows for all their values are missing" {
  layout = sales([all_of_branch(2)])
  expect layout.shortened([one_row([1, 1, 1]), all_of_branch(2)]) == [layout.whole]
}

test "a field is kept just for the combinations that need it" {
  layout = sales([one_row([2, 1, 2]), one_row([2, 2, 2])])
  expect layout.shortened([one_row([1, 1, 1]), one_row([2, 2, 2])])
    == [all_of_branch(1), block([(2, 2), (2, 2), (1, 2)])]
}

test "if either of two fields could be left out, the first is" {
  layout = sales([one_row([2, 1, 1]), one_row([2, 2, 2])])
  expect layout.shortened([one_row([2, 2, 2])]) == [block([(2, 2), (1, 2), (2, 2)])]
}
