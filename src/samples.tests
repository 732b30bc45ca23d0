// Small buildings for the tests to start from.
import time { YearMonth }
import ./building { Apartment, Building, Month, Rules }
import ./units { FloorArea, MonthlyHeat }

pub fn month(text: Str) -> Month { Month { month: YearMonth.parse(text) else panic("a month") } }

pub fn apartment(
  name: Str,
  take heat_kwh: List<MonthlyHeat>,
  area_m2: FloorArea = 50,
) -> Apartment {
  Apartment { name, area_m2, heat_kwh }
}

// Two equal apartments in April. A heats, and B doesn't.
pub fn pair() -> Building {
  Building {
    bill: 1000,
    rules: Rules { area_percent: 30 },
    months: [month("2026-04")],
    apartments: [apartment("A", [700]), apartment("B", [0])],
  }
}
