// 75 g went out, so the allowance is 1.5 g.
fn after_returning(fine: FineWeight) -> Balance {
  Balance { allowed_loss_percent: 2, issued_fine: 75, returned_fine: fine }
}

test "the allowance ends at its last place, on either side" {
  expect after_returning(73.4999999).standing() == :outstanding
  expect after_returning(73.5).standing() == :matched
  expect after_returning(76.5).standing() == :matched
  expect after_returning(76.5000001).standing() == :surplus
}

test "a correction takes the place of the weight that it corrects" {
  expect after_returning(70).with_weighing(:returned, 6, 2) == after_returning(74)
  expect after_returning(70).with_weighing(:issued, 71, 75)?.missing() == 1
  expect after_returning(70).with_weighing(:returned, 1_000_000, 0) is none
}

test "a settled shortfall doesn't cover a larger one, or a surplus" {
  settled = after_returning(70).with_settlement(5)
  expect settled.with_weighing(:returned, 1, 0)?.standing() == :settled
  expect settled.with_weighing(:returned, 5, 0)?.standing() == :matched
  expect settled.with_weighing(:returned, 7, 0)?.standing() == :surplus
  expect settled.with_weighing(:returned, 0, 0.0000001)?.standing() == :outstanding
}
