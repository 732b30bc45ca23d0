import ./samples

fn metered_shares(building: Building) -> List<Money> {
  divide(building).households.map(household => household.metered_share)
}

test "the agreed part goes by area, and the rest by the meters" {
  var building = samples.pair()
  building.apartments = [samples.apartment("A", [100], 75), samples.apartment("B", [600], 25)]
  expect metered_shares(building) == [325, 675]  // 225 + 100, and 75 + 600.
}

test "if no meter moved, the whole bill goes by area" {
  var building = samples.pair()
  building.apartments = [samples.apartment("A", [0], 75), samples.apartment("B", [0], 25)]
  expect metered_shares(building) == [750, 250]
}

test "an odd cent goes to the first of equal households" {
  var building = samples.pair()
  building.apartments = ["A", "B", "C"].map(name => samples.apartment(name, [10]))
  expect metered_shares(building) == [333.34, 333.33, 333.33]
}
