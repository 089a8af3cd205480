// What's charged to each alloy, given what went out as it and what came back.
fn charges(missing: Difference, amounts: [(FineWeight, FineWeight)]) -> List<Difference> {
  alloys = List.filled_by(amounts.size, at => {
    AlloyTotals { alloy_id: at + 1, issued_fine: amounts[at].0, returned_fine: amounts[at].1 }
  })

  divide(missing, alloys).map(part => part.missing_fine)
}

test "a shortfall goes to the greatest shortage, and then to the next" {
  expect charges(6, [(9, 8), (4, 1), (2, 0)]) == [1, 3, 2]
  expect charges(4, [(9, 8), (4, 1), (2, 0)]) == [0, 3, 1]
  expect charges(2.415, [(9, 9.075), (2.34, 0), (0.15, 0)]) == [0, 2.34, 0.075]
}

test "nothing is charged if one alloy makes up for another" {
  expect charges(0, [(5, 0), (5, 10)]) == [0, 0]
}

test "a surplus goes whole to the alloy with the most issued, even if that one is short" {
  expect charges(-1, [(2, 12), (9, 0)]) == [0, -1]
}

test "a tie goes to the alloy that was added first" {
  expect charges(4, [(1, 0), (3, 0), (5, 2)]) == [0, 3, 1]
  expect charges(-1, [(1, 2), (3, 3), (3, 3)]) == [0, -1, 0]
  expect charges(-1, [(0, 0), (0, 1)]) == [-1, 0]
}
