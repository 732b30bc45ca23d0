fn capped(wanted: [Money], cap: Money) -> List<Money> {
  apply(wanted, List.filled(wanted.size, Limit { charge: cap, credit: cap }))
}

test "adjustments at or under the cap are left alone" {
  expect capped([100, -60, -40, 0], 100) == [100, -60, -40, 0]
  expect capped([], 100) == []
}

test "a capped charge shrinks the credits in proportion" {
  expect capped([150, -90, -60, 0], 100) == [100, -60, -40, 0]
}

test "a capped credit shrinks the charges in proportion" {
  expect capped([-150, 90, 60, 0], 100) == [-100, 60, 40, 0]
}

test "both sides can be capped at once" { expect capped([500, -400, -100], 100) == [100, -50, -50] }

test "a cap of 0 allows no adjustment, and a single cent goes to one household" {
  expect capped([150, -90, -60], 0) == [0, 0, 0]
  expect capped([150, -90, -60], 0.01) == [0.01, -0.01, 0]
}

test "each household has its own limits" {
  limits = [Limit { charge: 100, credit: 0 }, Limit { charge: 100, credit: 30 }]
  expect apply([80, -80], limits) == [30, -30]
  expect apply([-80, 80], limits) == [0, 0]
}

// The owner has accepted this, as NOTES.md records under Limits.
test "a lower cap can cut less from a small charge, which stays under what was wanted" {
  wanted: List<Money> = [10, 100, 100, -170, -40]
  expect capped(wanted, 100) == [6.67, 66.67, 66.66, -100, -40]
  expect capped(wanted, 40) == [8.89, 35.56, 35.55, -40, -40]
}

test "adjustments that are within the cap and add up to the total are kept" {
  expect apply_to_total([-5, 12, 0], cap: 12, total: 7) == [-5, 12, 0]
}

test "if they add up to more than the total, only the charges shrink" {
  expect apply_to_total([40, -3, 10], cap: 20, total: 12) == [10, -3, 5]
  expect apply_to_total([-40, 10, 10], cap: 20, total: -19.99) == [-20, 0.01, 0]
}

test "if they add up to less than the total, only the credits shrink" {
  expect apply_to_total([-40, 3, -10], cap: 20, total: -12) == [-10, 3, -5]
  expect apply_to_total([40, -10, -10], cap: 20, total: 19.99) == [20, -0.01, 0]
}
