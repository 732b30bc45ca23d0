import ./samples
import ./units

fn demand(month: Str, outdoor_c: units.Temperature) -> Demand {
  demand_in(samples.month(month, outdoor_c), samples.rules())
}

test "demand grows with the cold and with the month's length" {
  expect demand("2026-04", 10) == Demand { hours: 720, degree_hours: 7200_00 }
  expect demand("2026-01", -5) == Demand { hours: 744, degree_hours: 18_600_00 }
  expect demand("2026-02", 0).hours == 672
  expect demand("2028-02", 0).hours == 696
}

test "a month at the heating limit isn't a heating month" {
  expect demand("2026-04", 11.99).hours == 720
  expect demand("2026-04", 12) == Demand { hours: 0, degree_hours: 0 }
}
