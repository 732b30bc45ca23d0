// Small buildings for the tests to start from.
import time { YearMonth }
import ./building { Apartment, Building, Month, Rules }
import ./units { FloorArea, MonthlyHeat, Temperature }

pub fn month(text: Str, outdoor_c: Temperature = 10) -> Month {
  Month { month: YearMonth.parse(text) else panic("a month"), outdoor_c }
}

pub fn rules() -> Rules {
  Rules { area_percent: 30, comfort_c: 20, heating_below_c: 12 }
}

pub fn apartment(
  name: Str,
  take heat_kwh: List<MonthlyHeat?>,
  area_m2: FloorArea = 50,
) -> Apartment {
  Apartment { name, area_m2, heat_kwh }
}

// Two equal apartments in April. A heats, and B doesn't.
pub fn pair() -> Building {
  Building {
    bill: 1000,
    rules: rules(),
    months: [month("2026-04")],
    apartments: [apartment("A", [700]), apartment("B", [0])],
  }
}
