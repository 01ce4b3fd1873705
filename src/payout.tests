fn Payout.parts(self) -> (Int, Int, Int) { (@contaminants, @moisture, @payable) }

test "the moisture rate isn't applied to contaminants that were deducted" {
  // 8% of the whole load would be 1,600 kg.
  expect Payout(20_000, 5, 8).parts() == (1000, 1520, 17_480)
}

test "fractions of a kilogram go to the supplier" {
  expect Payout(18_160, 2, 2).parts() == (363, 355, 17_442)
}

test "rates that add up to over 100% can't deduct more than the load" {
  expect Payout(1000, 70, 70).parts() == (700, 210, 90)
  expect Payout(1000, 100, 100).parts() == (1000, 0, 0)
}

expect Payout(0, 5, 8).parts() == (0, 0, 0)
expect Payout(1_000_000_000, 0, 100).parts() == (0, 1_000_000_000, 0)
