import ./billing
import ./outcomes { occupants_of }
import ./samples { month, occupant, wall }

test "each month's reading or estimate goes by days, and the other heat follows the season" {
  occupants = occupants_of(samples.example_with_leases(), 2)
  expect occupants.map(each => each.name) == ["Lease 2", "Lease 3", none]
  expect occupants.map(each => each.days) == [45, 50, 25]
  expect occupants.map(each => each.metered_kwh) == [419.194, 603.417, 297.659]
  expect occupants.map(each => each.drawn_kwh) == [-41.914, -74.486, -33.922]
  expect occupants.map(each => each.sheltered_kwh) == [12.366, 16.802, 8.261]
}

test "a wall's mean difference stands in for a gap, and an exposed apartment keeps its sign" {
  var building = samples.example()
  building.apartments[3].occupants = [
    occupant("Lease 5", "2025-12-16"),
    occupant("Lease 4", "2025-11-01", "2025-12-15"),
  ]

  occupants = occupants_of(building, 3)
  expect occupants.map(each => each.name) == ["Lease 5", "Lease 4"]
  expect occupants.map(each => each.drawn_kwh) == [-71.020, -25.039]
  expect occupants.map(each => each.sheltered_kwh) == [-320.165, -157.963]
}

// The owner has accepted this, and README.md warns of it.
test "the mean that stands in for a tenant's gap includes the months when it stood empty" {
  building = Building {
    ..samples.pair(),
    months: [month("2025-12", 0), month("2026-01", 0), month("2026-03", 0)],
    apartments: [
      Apartment { ..samples.apartment("A", [200, 200, 200]), indoor_c: [20, 20, 20] },
      Apartment {
        ..samples.apartment("B", [200, 200, 0]),
        indoor_c: [20, none, 16],
        occupants: [occupant("X", "2025-12-01", "2026-01-31")],
      },
    ],
    walls: [wall("A", "B", 50)],
  }

  expect occupants_of(building, 1).map(each => each.drawn_kwh) == [74.400, 148.800]
}

// B's April is split in half.
fn halves() -> Building {
  var building = samples.pair()
  building.apartments[1].occupants = [
    occupant("Y", "2026-04-16"),
    occupant("X", "2026-04-01", "2026-04-15"),
  ]
  building
}

test "an odd watt-hour goes to the first listed of two equal stays, and not to the vacancy" {
  var building = halves()
  building.apartments[1].heat_kwh = [0.003]
  expect occupants_of(building, 1).map(each => each.metered_kwh) == [0.002, 0.001]

  building.apartments[1].occupants = [occupant("Y", "2026-04-16")]
  expect occupants_of(building, 1).map(each => each.metered_kwh) == [0.002, 0.001]
}

// Each half of the month has 720 degree-hours across the wall, so these give 4.5 Wh and 13.5 Wh.
test "each wall is rounded by itself, and a half goes to the even watt-hour" {
  var building = halves()
  building.walls = [wall("A", "B", 0.00625), wall("A", "B", 0.00625), wall("A", "B", 0.01875)]
  expect occupants_of(building, 1).map(each => each.drawn_kwh) == [0.022, 0.022]
  expect billing.divide(building).households[1].drawn_kwh == 0.045

  building.apartments[1].indoor_c = [23]
  expect occupants_of(building, 1).map(each => each.drawn_kwh) == [-0.022, -0.022]
}

test "a wall that was never measured gives nobody any heat" {
  var building = halves()
  building.apartments[0].indoor_c = [none]
  expect occupants_of(building, 1).map(each => each.drawn_kwh) == [0, 0]
}

test "with no heating months, the occupants only have metered heat" {
  var building = halves()
  building.months = [month("2026-04", 15)]
  building.apartments[1].heat_kwh = [10]
  building.apartments[1].outside_w_per_k = 20
  expect occupants_of(building, 1)
      .map(each => (each.metered_kwh, each.drawn_kwh, each.sheltered_kwh))
    == [(5, 0, 0), (5, 0, 0)]
}
