import ./billing
import ./building { Apartment, Building }
import ./outcomes { divide_extreme, divide_ordinary, occupants_of, occupants_pay }
import ./samples { month, occupant }
import ./sketches { Sketch }

test "a lone occupant, or a vacancy throughout, has all of the apartment's figures" {
  var building = samples.example()
  building.apartments[0].occupants = [occupant("Lease 1", "2019-05-01", paid: 350)]
  building.apartments[1].occupants = []

  homes = billing.divide(building).households
  expect homes.map(home => home.final_share) == [312.09, 181.27, 298.32, 468.32]
  expect homes[0].occupants == [all_of(homes[0], "Lease 1", paid: 350, balance: -37.91)]
  expect homes[1].occupants == [all_of(homes[1], none, paid: 0, balance: 181.27)]
  expect homes[2].occupants.is_empty() and homes[3].occupants.is_empty()
}

fn all_of(home: billing.Household, take name: Text?, paid: Money, balance: Money) -> OccupantShare {
  OccupantShare {
    name,
    days: 120,
    metered_kwh: home.metered_kwh,
    drawn_kwh: home.drawn_kwh,
    sheltered_kwh: home.sheltered_kwh,
    area_part: home.area_part,
    metered_share: home.metered_share,
    uncapped: home.uncapped,
    adjustment: home.adjustment,
    final_share: home.final_share,
    paid,
    balance,
  }
}

test "two leases and the vacancy between them each pay their part" {
  occupants = occupants_of(samples.example_with_leases(), 2)
  expect occupants.map(each => each.area_part) == [33.40, 37.11, 18.56]
  expect occupants.map(each => each.metered_share) == [107.19, 143.34, 70.96]
  expect occupants.map(each => each.adjustment) == [-6.29, -11.64, -5.24]
  expect occupants.map(each => each.final_share) == [100.90, 131.70, 65.72]
  expect occupants.map(each => each.balance) == [-19.10, 1.70, 65.72]
}

test "occupants come out in the order given, whoever moved in first" {
  var building = samples.example()
  building.apartments[3].occupants = [
    occupant("Lease 5", "2025-12-16"),
    occupant("Lease 4", "2025-11-01", "2025-12-15"),
  ]
  expect occupants_pay(building, 3) == [314.47, 153.85]
}

// B's tenant keeps warm in December. In January it stands empty, and draws heat from A.
fn moved_out() -> Building {
  leases: List<Occupant> = [occupant("Lease 6", "2025-12-01", "2025-12-31", 100)]
  samples.winter_pair(
    Apartment { ..samples.apartment("A", [250, 350]), indoor_c: [20, 20] },
    Apartment { ..samples.apartment("B", [400, 0]), indoor_c: [21, 18], occupants: leases },
    w_per_k: 100,
  )
}

test "a tenant doesn't pay for the heat that the apartment drew while it stood empty" {
  home = billing.divide(moved_out()).households[1]
  expect home.final_share == 142.32
  expect home.occupants.map(each => each.drawn_kwh) == [-74.400, 148.800]
  expect home.occupants.map(each => each.adjustment) == [-22.32, 44.64]
  expect home.occupants.map(each => each.final_share) == [97.68, 44.64]
  expect home.occupants[0].balance == -2.32
}

test "each occupant is held to the apartment's cap, and the credits shrink to match" {
  var building = moved_out()
  building.rules.cap = :amount(30)
  expect billing.divide(building).households[1].final_share == 142.32
  expect occupants_of(building, 1).map(each => each.uncapped) == [-22.32, 44.64]
  expect occupants_of(building, 1).map(each => each.adjustment) == [-7.68, 30]

  building.rules.cap = :amount(10)
  expect billing.divide(building).households[1].final_share == 130
  expect occupants_of(building, 1).map(each => each.adjustment) == [0, 10]
}

test "a cap that's a percentage is of the apartment's metered share, and not the occupant's" {
  var building = moved_out()
  building.rules.cap = :percent_of_metered_share(25)
  expect occupants_of(building, 1).map(each => each.metered_share) == [120, 0]
  expect occupants_of(building, 1).map(each => each.adjustment) == [-7.68, 30]
}

test "heat below zero counts as zero" {
  var building = moved_out()
  building.apartments[0].heat_kwh = [250, 300]
  building.apartments[1].heat_kwh = [400, 50]
  building.apartments[1].indoor_c = [19, 21]
  expect occupants_of(building, 1).map(each => each.metered_share) == [120, 15]
  expect occupants_pay(building, 1) == [135, 0]
}

test "if the building metered no heat, it all goes by days" {
  var building = moved_out()
  building.bill = 100.02
  for edit apartment in building.apartments { apartment.heat_kwh = [0, 0] }
  expect occupants_pay(building, 1) == [25.01, 25.00]
  expect occupants_of(building, 1).map(each => each.adjustment) == [0, 0]
}

// B gave away more than it metered. But so much of A's heat was C's sunshine that B's credit is
// only 50.00, against the 75.00 that it paid for heat.
test "if nobody had any heat, what's left to pay for it goes by days" {
  var building = moved_out()
  building.apartments[1].heat_kwh = [100, 100]
  building.apartments[1].indoor_c = [22, 22]
  building.apartments[1].occupants = [occupant("Lease 6", "2026-01-12")]
  building.apartments.push(Apartment { ..building.apartments[0], name: "C", indoor_c: [30, 30] })
  building.apartments[2].heat_kwh = [0, 0]
  building.walls.push(samples.wall("A", "C", 100))

  home = billing.divide(building).households[1]
  expect home.occupants.all(each => each.metered_kwh + each.drawn_kwh < 0)
  expect home.final_share == 25
  expect home.occupants.map(each => each.final_share) == [8.06, 16.94]  // For 20 and 42 days.
}

test "the months between the bill's don't count" {
  var building = moved_out()
  building.months[1] = month("2026-03", 0)
  building.apartments[1].occupants = [occupant("Lease 6", "2025-12-22", "2026-03-10", 100)]
  expect occupants_of(building, 1).map(each => (each.days, each.final_share))
    == [(20, 45.91), (42, 96.41)]
}

fn expect_apartments_unchanged(building: Building) {
  var unsplit = copy building
  for edit apartment in unsplit.apartments { apartment.occupants = none }
  expected = divide_extreme(unsplit) else return
  var statement = billing.divide(building)
  for edit home in statement.households { home.occupants = [] }
  expect statement == expected
}

test "in any building, listing occupants changes no apartment's figures" (
  sketch: Sketch,
  seed: u64,
) {
  expect_apartments_unchanged(sketches.with_occupants(sketch.building(), seed))
}

test "in an ordinary building, listing occupants changes no apartment's figures" (seed: u64) {
  expect_apartments_unchanged(sketches.with_occupants(sketches.ordinary(seed), seed))
}

test "the occupants' heat from neighbors only misses the apartment's by rounding" (seed: u64) {
  building = sketches.with_occupants(sketches.ordinary(seed), seed)
  statement = divide_ordinary(building) else return
  for home in statement.households {
    if home.occupants.is_empty() { continue }

    // Each wall is rounded by up to half a watt-hour for each occupant, and for the apartment.
    walls = statement.transfers.count(each => each.from == home.name or each.to == home.name)
    missed = (home.occupants.sum(each => each.drawn_kwh) - home.drawn_kwh).units.abs()
    expect 2 * missed <= walls * (home.occupants.size + 1)
    if home.occupants.size == 1 { expect missed == 0 }
  }
}

test "a gap in a new tenant's meter reading follows whoever lived there before" {
  var building = samples.example()
  building.apartments[2].heat_kwh = [245, 360, 400, none]
  building.apartments[2].occupants = [
    occupant("Lease 2", "2023-04-01", "2026-01-31"),
    occupant("Lease 3", "2026-02-01"),
  ]
  expect billing.divide(building).households[2].estimates.map(each => each.kwh) == [320.544]
  expect occupants_pay(building, 2) == [228.21, 70.81]

  building.apartments[2].heat_kwh[3] = 0
  expect occupants_pay(building, 2) == [232.36, 20.78]
}

test "a credit that one occupant can't take goes to the other" {
  var building = samples.example()
  building.rules.exposure_percent = 0
  building.apartments[1].heat_kwh = [200, 0, 0, 0]
  building.apartments[1].indoor_c = [20.1, 22, 22, 22]
  building.apartments[1].occupants = [
    occupant("Lease 7", "2025-11-01", "2025-11-30"),
    occupant("Lease 8", "2025-12-01"),
  ]

  occupants = occupants_of(building, 1)
  expect occupants.map(each => each.drawn_kwh) == [71.136, -266.651]
  expect occupants.map(each => each.adjustment) == [-33.10, 0]
  expect occupants.map(each => each.final_share) == [18.13, 52.14]
  expect occupants[1].area_part == 52.14
}

test "each listed lease has the whole cap, so listing one as two moves money" {
  whole = samples.example_with_capped_leases([occupant("Lease 7", "2025-11-01", "2026-01-31")])
  expect occupants_pay(whole, 1) == [85.20, 34.32]

  renewed = samples.example_with_capped_leases(samples.renewed_lease())
  expect occupants_pay(renewed, 1) == [41.16, 49.45, 28.91]
}
