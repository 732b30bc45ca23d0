// Small buildings for the tests to start from.
import time { Date, YearMonth }
import ./building { Apartment, Building, Cap, Month, Occupant, Rules, Wall }
import ./units { Amount, Conductance, FloorArea, MonthlyHeat, Portion, Temperature }

pub fn month(text: Str, outdoor_c: Temperature = 10) -> Month {
  Month { month: YearMonth.parse(text) else panic("a month"), outdoor_c }
}

pub fn rules() -> Rules {
  Rules {
    area_percent: 30,
    comfort_c: 20,
    heating_below_c: 12,
    neighbor_percent: 100,
    exposure_percent: 100,
    cap: :amount(500),
  }
}

// Its temperature was never measured.
pub fn apartment(
  name: Str,
  take heat_kwh: List<MonthlyHeat?>,
  area_m2: FloorArea = 50,
) -> Apartment {
  Apartment { name, area_m2, outside_w_per_k: 0, indoor_c: heat_kwh.map(_ => none), heat_kwh }
}

pub fn wall(first: Str, second: Str, w_per_k: Conductance) -> Wall {
  Wall { between: (first, second), w_per_k }
}

pub fn date(text: Str) -> Date { Date.parse(text) else panic("a date") }

pub fn occupant(name: Str, from: Str, to: Str? = none, paid: Amount = 0) -> Occupant {
  Occupant { name, from: date(from), to: to.map(last => date(last)), paid }
}

// Two equal apartments in April. A heats, and B lives on the 144 kWh that come through the wall.
pub fn pair() -> Building {
  Building {
    bill: 1000,
    rules: rules(),
    months: [month("2026-04")],
    apartments: [
      Apartment { ..apartment("A", [700]), indoor_c: [21] },
      Apartment { ..apartment("B", [0]), indoor_c: [19] },
    ],
    walls: [wall("A", "B", 100)],
  }
}

// Two equal apartments in two equally cold months, and a bill of 300.00 that all goes by the
// meters.
pub fn winter_pair(take a: Apartment, take b: Apartment, w_per_k: Conductance) -> Building {
  Building {
    bill: 300,
    rules: Rules { ..rules(), area_percent: 0, cap: :amount(300) },
    months: [month("2025-12", 0), month("2026-01", 0)],
    apartments: [Apartment { ..a, outside_w_per_k: 20 }, Apartment { ..b, outside_w_per_k: 20 }],
    walls: [wall("A", "B", w_per_k)],
  }
}

pub fn with_cap(take building: Building, cap: Cap) -> Building {
  building.rules.cap = cap
  building
}

// Turns round each wall that reverses an earlier one, since a building with such a wall is refused.
pub fn in_one_order(walls: [Wall]) -> List<Wall> {
  var listed = List<Wall>()
  for each in walls {
    reversed = (each.between.1, each.between.0)
    is_turned = listed.any(earlier => earlier.between == reversed)
    listed.push(if is_turned { Wall { ..each, between: reversed } } else { each })
  }

  listed
}

const example_json: [u8] = embed "../example/building.json"

// Its apartments are 1 West, 1 Middle, 1 East and Top.
pub fn example() -> Building {
  building.parse(example_json) catch _ { panic("it's valid") }
}

// The example, where 1 East stands empty for 25 days between two leases.
pub fn example_with_leases() -> Building {
  var leased = example()
  leased.apartments[2].occupants = [
    occupant("Lease 2", "2023-04-01", "2025-12-15", 120),
    occupant("Lease 3", "2026-01-10", paid: 130),
  ]
  leased
}

// The example with a minimum of 70 percent, where 1 Middle has no sensor.
pub fn example_with_minimum() -> Building {
  var unmeasured = example()
  unmeasured.rules.minimum_percent = 70
  unmeasured.apartments[1].indoor_c = [none, none, none, none]
  unmeasured
}

// The same with no allowance for exposure, where 1 Middle stands empty until its last 28 days.
pub fn example_with_late_lease(last_reading: MonthlyHeat = 10) -> Building {
  var leased = example_with_minimum()
  leased.rules.exposure_percent = 0
  leased.apartments[1].heat_kwh = [0, 0, 0, last_reading]
  leased.apartments[1].occupants = [occupant("Lease 8", "2026-02-01")]
  leased
}

// Four equal apartments that share no walls, and a bill of 400.00 that all goes by the meters.
pub fn four_using(kwh: [MonthlyHeat], minimum_percent: Portion = 50) -> Building {
  Building {
    bill: 400,
    rules: Rules { ..rules(), area_percent: 0, cap: :amount(400), minimum_percent },
    months: [month("2026-01", 0)],
    apartments: List.filled_by(4, at => Apartment {
      ..apartment(["A", "B", "C", "D"][at], [kwh[at]]),
      outside_w_per_k: 20,
      indoor_c: [20],
    }),
    walls: [],
  }
}

// Makes one apartment a degree colder than another, so that it owes it for 14.880 kWh.
pub fn draw_heat(edit building: Building, to: Int, from: Int) {
  building.apartments[to].indoor_c = [19]
  building.walls.push(wall(building.apartments[to].name, building.apartments[from].name, 20))
}

// A and B are a degree colder than C and D, and the cap is too low for their minimums.
pub fn four_with_two_cold() -> Building {
  var cold = four_using([0, 30, 50, 320])
  cold.rules.cap = :amount(30)
  draw_heat(edit cold, to: 0, from: 2)
  draw_heat(edit cold, to: 1, from: 3)
  for edit each in cold.walls { each.w_per_k = 50 }
  cold
}

// The example with a cap of 50.00, where 1 Middle has these leases and then one for February.
pub fn example_with_capped_leases(take earlier: List<Occupant>) -> Building {
  var leased = example()
  leased.rules.cap = :amount(50)
  leased.apartments[1].occupants = earlier + [occupant("Lease 8", "2026-02-01")]
  leased
}

// One tenant's lease from November to January, listed as two.
pub fn renewed_lease() -> List<Occupant> {
  [occupant("Lease 7", "2025-11-01", "2025-12-15"), occupant("Lease 7", "2025-12-16", "2026-01-31")]
}
