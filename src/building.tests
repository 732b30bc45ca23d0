import ./samples

test "a building needs months and apartments" {
  expect Building { ..samples.pair(), months: [] }.validate() fails :no_months
  expect Building { ..samples.pair(), apartments: [] }.validate() fails :no_apartments
}

test "a month can't be listed twice" {
  var building = samples.pair()
  building.months.push(samples.month("2026-04"))
  expect building.validate() fails :repeated_month(_)
}

test "an apartment can't be listed twice" {
  var building = samples.pair()
  building.apartments[1].name = "A"
  expect building.validate() fails :repeated_apartment("A")
}

test "readings have to line up with the months" {
  var building = samples.pair()
  building.apartments[1].heat_kwh.push(1)
  expect building.validate() fails :wrong_reading_count("B", "heat_kwh")
}
