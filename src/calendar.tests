import ./samples { month, occupant }

fn occupancy_of(months: [Str], occupants: [Occupant]) -> Occupancy {
  Calendar(months.map(name => month(name))).occupancy(occupants)
}

test "both dates are included, and only days in the bill's months count" {
  months = ["2026-03", "2025-12"]
  expect occupancy_of(months, [occupant("X", "2025-12-22", "2026-03-10")]).days == [20, 42]
  expect occupancy_of(months, [occupant("X", "2026-03-31", "2026-03-31")]).days == [1, 61]
}

test "there's only a vacancy if some day is left" {
  expect occupancy_of(["2028-02"], []).days == [29]
  expect occupancy_of(["2028-02"], [occupant("X", "2020-01-01", "2028-02-28")]).days == [28, 1]
  expect occupancy_of(["2028-02"], [occupant("X", "2020-01-01", "2028-02-29")]).days == [29]
  expect occupancy_of(["2028-02"], [occupant("X", "0000-01-01", "9999-12-31")]).days == [29]
}

test "each month has its stays in the order of the occupants, and then one for the vacancy" {
  occupants = [occupant("Y", "2026-01-20"), occupant("X", "2025-12-05", "2026-01-09")]
  expect occupancy_of(["2026-02", "2025-12", "2026-01"], occupants) == Occupancy {
    days: [40, 36, 14],
    months: [
      [Stay { who: 0, days: 28 }],
      [Stay { who: 1, days: 27 }, Stay { who: 2, days: 4 }],
      [Stay { who: 0, days: 12 }, Stay { who: 1, days: 9 }, Stay { who: 2, days: 10 }],
    ],
  }
}
