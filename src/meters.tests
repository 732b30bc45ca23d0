import ./samples { apartment, month }

// A mild month, one of the same length that needs twice the heat, and a summer month.
fn filled(apartments: [Apartment]) -> List<List<Kwh>> {
  months = [month("2026-04", 10), month("2026-11", 0), month("2026-07", 19)]
  fill_gaps(apartments, season.demands(months, samples.rules()))
    .map(readings => readings.map(reading => reading.kwh))
}

test "a gap follows the household's own use, scaled by the cold" {
  expect filled([apartment("A", [100, none, 0]), apartment("B", [none, 900, 0])])
    == [[100, 200, 0], [450, 900, 0]]
}

test "a household that keeps its heating off isn't billed like its neighbors" {
  expect filled([apartment("A", [0, none, 0]), apartment("B", [400, 900, 0])])[0] == [0, 0, 0]
}

test "a month that nobody's meter recorded is filled too" {
  expect filled([apartment("A", [100, none, 0]), apartment("B", [30, none, 0])])
    == [[100, 200, 0], [30, 60, 0]]
}

test "a meter that was dead all winter gets the building's use for its area" {
  others = [apartment("A", [100, 200, 0]), apartment("B", [300, none, 0])]
  dead = apartment("C", [none, none, 7], area_m2: 25)
  expect filled([others[0], others[1], dead])[2] == [75, 150, 7]
}

test "summer use is kept, but doesn't raise an estimate, and a summer gap is 0" {
  expect filled([apartment("A", [100, none, 50]), apartment("B", [100, 200, none])])
    == [[100, 200, 50], [100, 200, 0]]
}

test "a gap that can't be estimated is refused" {
  expect filled([apartment("A", [none, none, 5])]) fails :nothing_to_estimate_from("A")
  expect filled([apartment("A", [1_000_000, none, 0])]) fails :estimate_too_large("A")
}

test "an estimate that rounds down to the largest reading is accepted" {
  homes = [
    apartment("A", [none], area_m2: 2),
    apartment("B", [1_000_000], area_m2: 1),
    apartment("C", [999_999.999], area_m2: 1),
    apartment("D", [0.002], area_m2: 2),
  ]
  demands = season.demands([month("2028-02")], samples.rules())
  expect fill_gaps(homes, demands)[0][0].kwh == 1_000_000  // It's 1,000,000.0005 exactly.
}
