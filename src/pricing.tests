const twenty_cents = Price { cost: 200, metered: 1000 }

test "heat is charged and credited at the meters' price" {
  expect twenty_cents.charges_for([100, -75, -25, 0], 100) == [20, -15, -5, 0]
}

test "the owners may count only a portion of the heat" {
  expect twenty_cents.charges_for([100, -100], 40) == [8, -8]
  expect twenty_cents.charges_for([100, -100], 0) == [0, 0]
}

test "rounding doesn't unbalance the charges" {
  expect Price { cost: 1, metered: 3 }.charges_for([1, 1, -2], 100) == [0.34, 0.33, -0.67]
}

test "no more heat is paid for than the building bought" {
  expect twenty_cents.charges_for([5000, -5000], 100) == [200, -200]
  expect Price { cost: 200, metered: 0 }.charges_for([5000, -5000], 100) == [0, 0]
}
