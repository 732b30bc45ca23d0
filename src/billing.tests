// Whole bills, in the order of README.md's steps. minimum.tests and subdividing.tests have more on
// step 6 and on occupants.
import ./building { Apartment, Rules }
import ./outcomes { divide_extreme, divide_ordinary, final_shares }
import ./samples
import ./sketches

fn metered_shares(building: Building) -> List<Money> {
  divide(building).households.map(household => household.metered_share)
}

fn estimates(building: Building) -> List<List<Kwh>> {
  divide(building).households.map(home => home.estimates.map(estimate => estimate.kwh))
}

// Returns the names of the households whose meters, and of those whose sensors, are poorly read.
fn poorly_read(building: Building) -> (List<Text>, List<Text>) {
  homes = divide(building).households
  (
    homes.filter(home => home.meter_poorly_read).map(home => home.name),
    homes.filter(home => home.sensor_poorly_read).map(home => home.name),
  )
}

// Step 1: gaps.

test "an estimate is billed like a reading, and is listed" {
  var building = samples.pair()
  building.months = [samples.month("2026-04"), samples.month("2026-11")]
  building.apartments = [samples.apartment("A", [100, none]), samples.apartment("B", [250, 250])]
  expect metered_shares(building) == [350, 650]

  households = divide(building).households
  expect households[0].estimates == [Estimate { month: building.months[1].month, kwh: 100 }]
  expect households[1].estimates.is_empty()
}

test "one gap in four months isn't poorly read" {
  expect poorly_read(samples.example()) == ([], [])
  expect final_shares(samples.example()) == [312.09, 181.27, 298.32, 468.32]
}

test "two months of four can fall on either side" {
  var building = samples.example()
  building.apartments[3].heat_kwh = [none, 600, 690, none]
  expect poorly_read(building) == ([], [])
  expect estimates(building)[3] == [471.330, 561.774]
  expect final_shares(building)[3] == 475.61

  building.apartments[3].heat_kwh = [410, none, none, 555]
  expect poorly_read(building) == (["Top"], [])
  expect estimates(building)[3] == [560.882, 621.192]
  expect final_shares(building)[3] == 456.34
}

test "one reading doesn't stand for a season" {
  var building = samples.example()
  building.apartments[3].heat_kwh = [0, none, none, none]
  expect poorly_read(building) == (["Top"], [])
  expect estimates(building) == [[], [], [385.270], [479.342, 530.884, 439.937]]
  expect final_shares(building) == [358.26, 189.52, 341.09, 371.13]
}

test "a meter that was never read isn't also billed for the heat from its neighbors" {
  var building = samples.example()
  building.apartments[1].heat_kwh = [none, none, none, none]
  expect estimates(building)[1] == [61.205, 79.484, 88.031, 72.950]
  expect final_shares(building) == [299.43, 225.01, 286.44, 449.12]

  building.rules.neighbor_percent = 0
  building.rules.exposure_percent = 100
  expect estimates(building)[1] == [61.205, 79.484, 88.031, 72.950]
}

// B has these readings, and is 2 degrees colder than A.
fn colder_neighbor(take heat_kwh: List<MonthlyHeat?>, w_per_k: units.Conductance) -> Building {
  samples.winter_pair(
    Apartment { ..samples.apartment("A", [300, 300]), indoor_c: [21, 21] },
    Apartment { ..samples.apartment("B", heat_kwh), indoor_c: [19, 19] },
    w_per_k,
  )
}

test "a meter that was read for exactly half of the season sets its own estimates" {
  expect estimates(colder_neighbor([100, none], 50)) == [[], [100]]
  expect final_shares(colder_neighbor([100, none], 50)) == [169.20, 130.80]

  expect estimates(colder_neighbor([none, none], 50)) == [[], [225.6, 225.6]]
  expect final_shares(colder_neighbor([none, none], 50)) == [128.76, 171.24]
}

test "an estimate stops at zero, and is still listed" {
  expect divide(colder_neighbor([none, none], 250)).households[1].drawn_kwh == 744
  expect estimates(colder_neighbor([none, none], 250)) == [[], [0, 0]]
}

// Hands all that a meter recorded to the next apartment's meter, in each month that has both
// readings. The building's use stays as it was.
fn with_heat_moved(take building: Building, from: Int) -> Building {
  to = (from + 1) % building.apartments.size
  for at in 0..building.months.size {
    mine = building.apartments[from].heat_kwh[at] else continue
    theirs = building.apartments[to].heat_kwh[at] else continue
    building.apartments[from].heat_kwh[at] = 0
    building.apartments[to].heat_kwh[at] = MonthlyHeat(mine + theirs)
  }

  building
}

test "a poorly read meter's readings count for no more than anyone else's" (seed: u64) {
  building = sketches.ordinary(seed)
  homes = divide_ordinary(building)?.households else return
  if homes.size == 1 { return }  // It has nobody to hand its heat to.

  for at, home in homes {
    if home.meter_poorly_read {
      expect divide(with_heat_moved(building, at)).households[at].estimates == home.estimates
    }
  }
}

// Step 1, when no meter moved.

// The example, with these readings in one apartment and the same in each of the others.
fn example_reading(at: Int, own: [MonthlyHeat?], others: [MonthlyHeat?]) -> Building {
  var building = samples.example()
  for edit apartment in building.apartments { apartment.heat_kwh = copy others }
  building.apartments[at].heat_kwh = copy own
  building
}

test "if no meter moved, a poorly read one's gaps are listed as 0" {
  building = example_reading(3, [0, none, none, none], others: [0, 0, 0, 0])
  expect final_shares(building) == [296.90, 231.72, 296.90, 434.48]
  expect divide(building).households.all(home => home.adjustment == 0)
  expect estimates(building) == [[], [], [], [0, 0, 0]]
  expect poorly_read(building) == (["Top"], [])
}

test "if the only meter that was read never moved, the whole bill goes by area" {
  unread: List<MonthlyHeat?> = [none, none, none, none]
  expect final_shares(example_reading(1, [0, 0, 0, 0], unread)) == [296.90, 231.72, 296.90, 434.48]
  expect final_shares(example_reading(1, [5, 5, 5, 5], unread)) == [212.39, 208.18, 178.32, 661.11]
  expect divide(example_reading(1, unread, unread)) fails :nothing_to_estimate_from("1 West")
}

test "any reading above zero brings back the usual estimates, even outside the heating months" {
  var building = example_reading(3, [0, none, none, none], others: [0, 0, 0, 0])
  building.months.push(samples.month("2026-07", 19))
  for edit apartment in building.apartments {
    apartment.heat_kwh.push(0)
    apartment.indoor_c.push(none)
  }

  expect estimates(building)[3] == [0, 0, 0]

  building.apartments[0].heat_kwh[4] = 0.001
  expect estimates(building)[3].sum() == 457.691
}

fn expect_gaps_cost_nothing(building: Building) {
  var gapless = copy building
  for edit apartment in gapless.apartments { apartment.heat_kwh = apartment.heat_kwh.map(_ => 0) }

  homes = divide_ordinary(building)?.households else return
  for at, home in divide(gapless).households {
    expect Household { ..homes[at], estimates: [], meter_poorly_read: false } == home
  }
}

test "if no meter moved, gaps change nobody's bill" (sketch: sketches.Sketch, seed: u64) {
  for building in [sketch.building(), sketches.with_minimum(seed, seed)] {
    expect_gaps_cost_nothing(sketches.with_occupants(sketches.unheated(building), seed))
  }
}

// Step 2: the metered share.

test "the agreed part goes by area, and the rest by the meters" {
  var building = samples.pair()
  building.apartments = [samples.apartment("A", [100], 75), samples.apartment("B", [600], 25)]
  expect metered_shares(building) == [325, 675]  // 225 + 100, and 75 + 600.
}

test "if no meter moved, the whole bill goes by area" {
  var building = samples.pair()
  building.apartments = [samples.apartment("A", [0], 75), samples.apartment("B", [0], 25)]
  expect metered_shares(building) == [750, 250]
}

test "an odd cent goes to the first of equal households" {
  var building = samples.pair()
  building.apartments = ["A", "B", "C"].map(name => samples.apartment(name, [10]))
  expect metered_shares(building) == [333.34, 333.33, 333.33]
}

// Steps 3 and 4: neighbors and exposure.

test "a household that turns its heating off pays its neighbor for the heat it drew" {
  expect metered_shares(samples.pair()) == [850, 150]
  expect final_shares(samples.pair()) == [706, 294]  // 144 kWh at 1.00.
}

test "equal temperatures leave the metered shares as they are" {
  var building = samples.pair()
  building.apartments[1].indoor_c = [21]
  expect final_shares(building) == [850, 150]
}

test "a poorly read sensor is marked, and its few readings stand in for the whole season" {
  var building = samples.example()
  building.apartments[1].indoor_c = [21, none, none, none]
  expect poorly_read(building) == ([], ["1 Middle"])
  expect final_shares(building)[1] == 103.08

  building.apartments[1].indoor_c = [22, none, none, none]
  expect final_shares(building)[1] == 69.52

  building.apartments[1].indoor_c = [none, none, none, none]
  expect final_shares(building)[1] == 105.01
}

test "a corner gets the agreed portion of its extra loss, and the cap applies to the net amount" {
  var building = samples.with_cap(samples.pair(), :amount(110))
  building.rules.exposure_percent = 50
  building.apartments[1].outside_w_per_k = 20  // That's 10 above the average, which loses 72 kWh.

  corner = divide(building).households[1]
  expect (corner.for_neighbors, corner.for_exposure, corner.for_limits) == (144, -36, 0)
  expect final_shares(building) == [742, 258]
}

// Step 5: limits.

test "a sunny apartment isn't credited more than it paid for heat" {
  var building = samples.pair()
  building.apartments[0].heat_kwh = [10]
  building.apartments[1].heat_kwh = [690]
  expect final_shares(building) == [150, 850]
}

test "the cap may be an amount" {
  expect final_shares(samples.with_cap(samples.pair(), :amount(100))) == [750, 250]
  expect final_shares(samples.with_cap(samples.pair(), :amount(0))) == [850, 150]
}

test "a cap that's a percentage is rounded down" {
  // 33.33% of B's 150.00 is 49.995.
  expect final_shares(samples.with_cap(samples.pair(), :percent_of_metered_share(33.33)))
    == [800.01, 199.99]
}

// A draws 72.00 of heat from C, and B draws 720.00.
test "capping one household doesn't raise another's charge" {
  var building = samples.pair()
  building.rules.area_percent = 0
  building.apartments = [
    Apartment { ..samples.apartment("A", [450]), indoor_c: [20] },
    Apartment { ..samples.apartment("B", [450]), indoor_c: [20] },
    Apartment { ..samples.apartment("C", [100]), indoor_c: [21] },
  ]
  building.walls = [samples.wall("A", "C", 100), samples.wall("B", "C", 1000)]

  // C's credit stops at the 100.00 that it paid for heat, whichever the cap.
  building.rules.cap = :amount(1000)
  expect divide(building).households.map(home => home.adjustment) == [9.09, 90.91, -100]

  // Nobody is over this cap, so it changes nothing.
  building.rules.cap = :amount(100)
  expect divide(building).households.map(home => home.adjustment) == [9.09, 90.91, -100]

  // B and C are held to 50.00, and the 59.09 of charges shrink to match C's credit.
  building.rules.cap = :amount(50)
  expect divide(building).households.map(home => home.adjustment) == [7.69, 42.31, -50]
}

// A cap only protects. Whatever it is, each household's adjustment is between zero and the one that
// it would get with no cap. If all of those are within the cap, both before and after any minimum,
// then it changes nothing.
fn expect_cap_only_shrinks(building: Building) {
  no_cap = Rules { ..building.rules, cap: :amount(1_000_000_000_000) }
  free = divide_extreme(Building { ..building, rules: no_cap }) else return
  uncapped = free.households.map(home => home.adjustment)

  no_minimum = Rules { ..building.rules, minimum_percent: none }
  var is_anyone_over = divide(Building { ..building, rules: no_minimum }).households
    .any(home => home.uncapped.abs() > home.cap)
  households = divide(building).households
  for at, home in households {
    expect min(uncapped[at], 0) <= home.adjustment <= max(uncapped[at], 0)
    expect home.uncapped == uncapped[at]
    if uncapped[at].abs() > home.cap { is_anyone_over = true }
  }

  if not is_anyone_over { expect households.map(home => home.adjustment) == uncapped }
}

test "in any building, a cap only shrinks adjustments" (sketch: sketches.Sketch) {
  expect_cap_only_shrinks(sketch.building())
}

test "in an ordinary building, a cap only shrinks adjustments" (seed: u64) {
  expect_cap_only_shrinks(sketches.ordinary(seed))
}

test "with a minimum, a cap still only shrinks adjustments" (seed: u64, more: u64) {
  expect_cap_only_shrinks(sketches.with_minimum(seed, more))
  expect_cap_only_shrinks(sketches.small(seed))
}

// Step 6: the minimum.

test "the minimums are rounded and split just as the area parts are" (sketch: sketches.Sketch) {
  var building = sketch.building()
  building.rules.minimum_percent = building.rules.area_percent
  homes = divide_extreme(building)?.households else return
  expect homes.map(home => home.minimum_share) == homes.map(home => home.area_part)
}
