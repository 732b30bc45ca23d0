import ./samples

fn metered_shares(building: Building) -> List<Money> {
  divide(building).households.map(household => household.metered_share)
}

test "the agreed part goes by area, and the rest by the meters" {
  var building = samples.pair()
  building.apartments = [samples.apartment("A", [100], 75), samples.apartment("B", [600], 25)]
  expect metered_shares(building) == [325, 675]  // 225 + 100, and 75 + 600.
}

test "if no meter moved, the whole bill goes by area" {
  var building = samples.pair()
  building.apartments = [samples.apartment("A", [0], 75), samples.apartment("B", [0], 25)]
  expect metered_shares(building) == [750, 250]
}

test "an odd cent goes to the first of equal households" {
  var building = samples.pair()
  building.apartments = ["A", "B", "C"].map(name => samples.apartment(name, [10]))
  expect metered_shares(building) == [333.34, 333.33, 333.33]
}

test "an estimate is billed like a reading, and is listed" {
  var building = samples.pair()
  building.months = [samples.month("2026-04"), samples.month("2026-11")]
  building.apartments = [samples.apartment("A", [100, none]), samples.apartment("B", [250, 250])]
  expect metered_shares(building) == [350, 650]

  households = divide(building).households
  expect households[0].estimates == [Estimate { month: building.months[1].month, kwh: 100 }]
  expect households[1].estimates.is_empty()
}
