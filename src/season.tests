import ./samples
import ./units

fn demand(month: Str, outdoor_c: units.Temperature) -> Demand {
  demand_in(samples.month(month, outdoor_c), samples.rules())
}

test "demand grows with the cold and with the month's length" {
  expect demand("2026-04", 10) == Demand { hours: 720, degree_hours: 7200_00 }
  expect demand("2026-01", -5) == Demand { hours: 744, degree_hours: 18_600_00 }
  expect demand("2026-02", 0).hours == 672
  expect demand("2028-02", 0).hours == 696
}

test "a month at the heating limit isn't a heating month" {
  expect demand("2026-04", 11.99).hours == 720
  expect demand("2026-04", 12) == Demand { hours: 0, degree_hours: 0 }
}

fn is_poor(readings: [Int?], outdoor_c: [units.Temperature]) -> Bool {
  names = ["2025-12", "2026-01", "2026-03"]
  months = List.filled_by(outdoor_c.size, at => samples.month(names[at], outdoor_c[at]))
  is_poorly_read(readings, demands(months, samples.rules()))
}

test "exactly half of the degree-hours is enough" {
  expect not is_poor([1, none], [0, 0])
  expect is_poor([1, none], [0, -0.01])
}

test "it's the degree-hours that count, and not the number of months" {
  expect not is_poor([none, 1, none], [10, -5, 10])
  expect is_poor([1, none, 1], [10, -5, 10])
}

test "a month with no heating counts for nothing, read or not" {
  expect is_poor([1, none, 1], [12, 11, 12])
  expect not is_poor([none, 1, none], [12, 11, 12])
}

test "with no heating months, nothing is poorly read" { expect not is_poor([none, none], [12, 19]) }
