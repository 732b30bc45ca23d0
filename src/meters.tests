import ./samples { apartment, month }

// A mild month, one of the same length that needs twice the heat, and a summer month.
fn filled(apartments: [Apartment], spared: Kwh = 0) -> List<List<Kwh>> {
  months = [month("2026-04", 10), month("2026-11", 0), month("2026-07", 19)]
  fill_gaps(apartments, season.demands(months, samples.rules()), apartments.map(_ => spared))
    .map(readings => readings.map(reading => reading.kwh))
}

test "a gap follows the household's own use, scaled by the cold, whatever it was spared" {
  expect filled([apartment("A", [none, 200, 0]), apartment("B", [none, 900, 0])], spared: 30)
    == [[100, 200, 0], [450, 900, 0]]
}

test "a poorly read meter follows the building's use, in which its own readings count" {
  expect filled([apartment("A", [300, none, 0]), apartment("B", [none, 900, 0])])
    == [[300, 800, 0], [450, 900, 0]]
}

test "a household that keeps its heating off isn't billed like its neighbors" {
  expect filled([apartment("A", [none, 0, 0]), apartment("B", [400, 900, 0])])[0] == [0, 0, 0]
}

test "a month that nobody's meter recorded is filled too" {
  expect filled([apartment("A", [none, 200, 0]), apartment("B", [none, 60, 0])])
    == [[100, 200, 0], [30, 60, 0]]
  expect filled([apartment("A", [100, none, 0]), apartment("B", [30, none, 0])])
    == [[100, 130, 0], [30, 130, 0]]
}

test "a meter that was dead all winter gets the building's use for its area" {
  others = [apartment("A", [100, 200, 0]), apartment("B", [300, none, 0])]
  dead = apartment("C", [none, none, 7], area_m2: 25)
  expect filled([others[0], others[1], dead])[2] == [75, 150, 7]
}

test "summer use is kept, but doesn't raise an estimate, and a summer gap is 0" {
  expect filled([apartment("A", [100, none, 50]), apartment("B", [100, 200, none])])
    == [[100, 200, 50], [100, 200, 0]]
}

test "a gap that can't be estimated is refused" {
  expect filled([apartment("A", [none, none, 5])]) fails :nothing_to_estimate_from("A")
  expect filled([apartment("A", [1_000_000, none, 0])]) fails :estimate_too_large("A")
}

test "an estimate that rounds down to the largest reading is accepted" {
  homes = [
    apartment("A", [none], area_m2: 2),
    apartment("B", [1_000_000], area_m2: 1),
    apartment("C", [999_999.999], area_m2: 1),
    apartment("D", [0.002], area_m2: 2),
  ]
  demands = season.demands([month("2028-02")], samples.rules())

  // It's 1,000,000.0005 exactly.
  expect fill_gaps(homes, demands, [0, 0, 0, 0])[0][0].kwh == 1_000_000
}

// Returns the estimates for a dead meter, beside one that gave these readings.
fn beside(take readings: List<MonthlyHeat?>, spared: Kwh) -> List<Kwh> {
  filled([apartment("A", readings), apartment("B", [none, none, none])], spared)[1]
}

test "what a household was spared comes off by degree-hours, and a negative figure adds" {
  expect beside([100, 200, 0], spared: 30) == [90, 180, 0]
  expect beside([100, 200, 0], spared: -30) == [110, 220, 0]
  expect beside([100, 200, 0], spared: 9_000_000_000_000_000) == [0, 0, 0]
}

test "an estimate is rounded once, and a half goes to the even watt-hour" {
  // April's is 5/3 less 1/3 of a watt-hour. Rounding each would give 2.
  expect beside([0.005, 0, 0], spared: 0.001) == [0.001, 0.003, 0]

  // April's use is 2.5 watt-hours, less 1 and then less 2.
  expect beside([none, 0.005, 0], spared: 0.003)[0] == 0.002
  expect beside([none, 0.005, 0], spared: 0.006)[0] == 0
}

test "it's the finished estimate that mustn't be larger than a reading may be" {
  expect beside([500_000, 1_000_000, 0], spared: -0.003) fails :estimate_too_large("B")
  expect filled([apartment("A", [1_000_000, none, 0])], spared: 1_500_000)[0][1] == 1_000_000
}
