// 75 g went out, so the allowance is 1.5 g.
fn after_returning(fine: FineWeight) -> Balance {
  Balance { allowed_loss_percent: 2, issued_fine: 75, returned_fine: fine }
}

test "the allowance ends at its last place, on either side" {
  expect after_returning(73.4999999).standing() == :outstanding
  expect after_returning(73.5).standing() == :matched
  expect after_returning(76.5).standing() == :matched
  expect after_returning(76.5000001).standing() == :surplus
}

test "a correction takes the place of the weight that it corrects" {
  expect after_returning(70).with_weighing(:returned, 6, 2) == after_returning(74)
  expect after_returning(70).with_weighing(:issued, 71, 75)?.missing() == 1
  expect after_returning(70).with_weighing(:returned, 1_000_000, 0) is none
}
