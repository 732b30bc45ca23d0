import ./units { Amount }

test "a wide split gives each odd cent to the share that lost most, or the first of equals" {
  expect split_wide(1.00, [1, 1, 1]) == [0.34, 0.33, 0.33]
  expect split_wide(0.05, [0, 1, 2, 1, 2]) == [0, 0.01, 0.02, 0.01, 0.01]
}

test "a wide split tells apart weights that differ only past 64 bits" {
  large: i128 = 10_000_000_000_000_000_000_000
  expect split_wide(999_999_999_999.99, [large, large + 1])
    == [499_999_999_999.99, 500_000_000_000.00]
}

test "a wide split is the same as a plain one, however its weights are scaled" (
  total: Amount,
  weights: List<u8>,
  scale: u64,
) {
  if weights.all(weight => weight == 0) { return }

  expect split_wide(total, weights.map(weight => i128(weight) * (i128(scale) + 1)))
    == split(Money(total), weights.map(weight => Int(weight)))
}
