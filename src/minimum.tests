import ./billing { Household }
import ./building { Building }
import ./outcomes { divide_extreme, final_shares, homes_of, occupants_pay }
import ./samples { draw_heat, four_using, with_cap }
import ./sketches { Sketch }
import ./units { Amount, FloorArea }

fn shortfalls(building: Building) -> List<Money> { homes_of(building).map(home => home.shortfall) }

test "a household with no heating and no sensor is raised to its minimum" {
  var building = samples.example_with_minimum()
  homes = homes_of(building)
  expect homes.map(home => home.minimum_share) == [207.83, 162.20, 207.83, 304.14]
  expect homes.map(home => home.shortfall) == [0, 57.19, 0, 0]
  expect homes.map(home => home.final_share) == [323.93, 162.20, 308.17, 465.70]
  expect homes.map(home => home.for_limits) == [-17.57, 57.19, -15.18, -24.44]
  expect homes[2].adjustment == -13.32
  expect homes.all(home => home.uncapped == home.adjustment)

  building.rules.minimum_percent = none
  expect final_shares(building) == [341.50, 105.01, 323.35, 490.14]
  expect homes_of(building)[2].adjustment == 1.86
}

test "occupants who are all under their parts of the minimum are raised to just those" {
  var building = samples.example_with_minimum()
  building.apartments[1].occupants = [samples.occupant("Lease 7", "2025-11-01", "2025-12-31", 50)]
  expect final_shares(building) == [323.93, 162.20, 308.17, 465.70]

  occupants = homes_of(building)[1].occupants
  expect occupants.map(each => each.final_share) == [82.45, 79.75]
  expect (occupants[0].adjustment, occupants[0].balance) == (47.11, 32.45)
}

test "a tenant doesn't pay the minimum for the months when the apartment stood empty" {
  var building = samples.example_with_late_lease()
  expect final_shares(building) == [312.53, 162.20, 297.92, 487.35]
  expect occupants_pay(building, 1) == [37.85, 124.35]
  expect homes_of(building)[1].occupants.map(each => each.adjustment) == [19.87, 71.05]

  building.rules.minimum_percent = none
  expect occupants_pay(building, 1) == [17.98, 53.30]
}

test "a tenant who already pays their part of the minimum gets none of the raise" {
  var building = samples.example_with_late_lease(last_reading: 300)
  expect occupants_pay(building, 1) == [66.05, 96.15]

  building.rules.minimum_percent = none
  expect occupants_pay(building, 1)[0] == 66.05
}

test "an odd cent of a raise goes to the occupant who's listed first, and last to the vacancy" {
  var building = four_using([0, 40, 110, 250])
  building.apartments[0].occupants = [
    samples.occupant("Later", "2026-04-11", "2026-04-20"),
    samples.occupant("Earlier", "2026-04-01", "2026-04-10"),
  ]
  building.months = [samples.month("2026-04", 0)]
  expect occupants_pay(building, 0) == [16.67, 16.67, 16.66]
}

test "occupants divide a share that the minimum lowered by the heat that each had" {
  var building = samples.example_with_minimum()
  building.apartments[2].occupants = samples.example_with_leases().apartments[2].occupants
  expect occupants_pay(building, 2) == [103.06, 137.16, 67.95]
}

test "the cap applies to the occupants once the raise is divided" {
  building = with_cap(samples.example_with_late_lease(), :amount(50))
  expect final_shares(building)[1] == 121.28
  expect homes_of(building)[1].occupants.map(each => each.adjustment) == [14.22, 35.78]
  expect occupants_pay(building, 1) == [32.20, 89.08]
}

test "what a household pays for its neighbors' heat counts toward its minimum" {
  var building = samples.example()
  building.rules.minimum_percent = 70
  expect shortfalls(building) == [0, 0, 0, 0]
  expect final_shares(building) == [312.09, 181.27, 298.32, 468.32]

  building.rules.minimum_percent = 80
  expect shortfalls(building) == [0, 4.11, 0, 0]
  expect final_shares(building) == [310.89, 185.38, 297.35, 466.38]
}

test "the total raised is taken off in proportion to how far above their minimums the others are" {
  building = four_using([0, 40, 110, 250])
  expect homes_of(building).map(home => home.minimum_share) == [50, 50, 50, 50]
  expect shortfalls(building) == [50, 10, 0, 0]
  expect final_shares(building) == [50, 50, 96.15, 203.85]
}

test "at 100 percent, everyone pays just their minimum" {
  expect final_shares(four_using([0, 40, 110, 250], 100)) == [100, 100, 100, 100]
  expect final_shares(four_using([100, 100, 100, 100], 100)) == [100, 100, 100, 100]
}

test "a household that's just at its minimum has no shortfall, and nothing is taken off it" {
  building = four_using([20, 50, 130, 200])
  expect shortfalls(building) == [30, 0, 0, 0]
  expect final_shares(building) == [50, 50, 119.57, 180.43]
}

test "an odd cent is taken off the first of equal households" {
  expect final_shares(four_using([40, 120, 120, 120])) == [50, 116.66, 116.67, 116.67]
}

test "a share is raised no further than the cap, and only that much is taken off the others" {
  var building = samples.example_with_minimum()
  building.rules.cap = :amount(50)
  homes = homes_of(building)
  expect (homes[1].shortfall, homes[1].uncapped, homes[1].adjustment) == (57.19, 92.68, 50)
  expect final_shares(building) == [337.04, 119.52, 319.50, 483.94]

  building.rules.cap = :amount(0)
  expect homes_of(building).all(home => home.adjustment == 0)
}

test "what the cap keeps from being taken off one household is taken off the others" {
  // A and B are raised by 40.00, of which D's part would be 30.77.
  expect final_shares(with_cap(four_using([0, 40, 110, 250]), :amount(30))) == [30, 50, 100, 220]
}

test "if nobody has room for it, the raises shrink in proportion" {
  expect final_shares(with_cap(four_using([20, 35, 50, 295]), :amount(30))) == [40, 45, 50, 265]
}

test "a raise shrinks before anyone else is taken under their minimum" {
  var building = with_cap(four_using([0, 40, 50, 310]), :amount(15))
  draw_heat(edit building, to: 1, from: 3)
  expect shortfalls(building) == [50, 0, 0, 0]
  expect final_shares(building) == [5, 50, 50, 295]
}

test "capping someone else doesn't turn a credit into a charge, even with no shortfall" {
  var building = four_using([60, 90, 50, 200], 45)
  draw_heat(edit building, to: 1, from: 2)
  draw_heat(edit building, to: 3, from: 2)
  building.walls[0].w_per_k = 2

  // C's credit of 16.37 would leave it 11.37 short, and 2.28 of that comes off B's charge of 1.49.
  expect homes_of(building).map(home => home.adjustment) == [-0.74, -0.79, -5, 6.53]

  // This cap stops C's credit at its minimum, and would leave charges of 1.15 for B and 3.85 for D.
  building.rules.cap = :amount(5)
  expect shortfalls(building) == [0, 0, 0, 0]
  expect homes_of(building).map(home => home.adjustment) == [0, 0, -3.85, 3.85]
}

test "an odd cent isn't taken off a household that pays only its area part" {
  // Of 0.11 the small apartment gets 0.01, but of 0.10 it gets 0.02.
  var building = four_using([0, 0, 0, 0], 90)
  building.bill = 0.11
  building.rules.area_percent = 100
  building.apartments = [
    samples.apartment("A", [1], 60),
    samples.apartment("B", [1], 60),
    samples.apartment("C", [1], 20),
  ]
  expect shortfalls(building) == [0, 0, 0.01]
  expect final_shares(building) == [0.05, 0.05, 0.01]
  expect homes_of(building).map(home => home.area_part) == [0.05, 0.05, 0.01]
}

test "a cap that nobody is over doesn't move a cent that an area part held back" {
  var building = four_using([20, 90, 0, 0], 90)
  building.bill = 4
  building.rules.area_percent = 70
  building.rules.exposure_percent = 0
  areas: List<FloorArea> = [90, 60, 120, 0.5]
  for at, area in areas { building.apartments[at].area_m2 = area }
  draw_heat(edit building, to: 0, from: 1)

  homes = homes_of(building)
  expect (homes[3].area_part, homes[3].minimum_share) == (0.01, 0)
  expect homes.map(home => home.uncapped) == [0.11, -0.47, 0.36, 0]
  expect homes.map(home => home.adjustment) == [0.11, -0.47, 0.36, 0]
}

test "the cap comes first, even if the minimum would bring everyone within it" {
  var building = with_cap(four_using([50, 100, 55, 195]), :amount(12))
  draw_heat(edit building, to: 1, from: 2)
  expect homes_of(building).map(home => home.uncapped) == [0, 11.83, -5, -6.83]

  // C's credit of 14.88 is cut to 12.00, so it's 7.00 short and not 9.88.
  expect shortfalls(building) == [0, 0, 7, 0]
  expect homes_of(building).map(home => home.adjustment) == [0, 9.90, -5, -4.90]
}

// Compares a building's statement with the one that it gets with no minimum.
fn expect_only_limits_change(building: Building) {
  var plain = copy building
  plain.rules.minimum_percent = none
  before = divide_extreme(plain) else return
  after = billing.divide(building)
  expect after.transfers == before.transfers

  for at, home in after.households {
    was = before.households[at]
    expect home.shortfall == max(home.minimum_share - was.final_share, 0)
    expect was == Household {
      ..home,
      for_limits: was.for_limits,
      adjustment: was.adjustment,
      final_share: was.final_share,
      uncapped: was.uncapped,
      minimum_share: 0,
      shortfall: 0,
      occupants: was.occupants,
    }

    expect home.occupants.map(
      each => (each.metered_kwh, each.drawn_kwh, each.sheltered_kwh, each.metered_share)
    )
      == was.occupants.map(
        each => (each.metered_kwh, each.drawn_kwh, each.sheltered_kwh, each.metered_share)
      )
  }
}

test "in any building, a minimum changes no heat and no amount before Limits" (
  sketch: Sketch,
  seed: u64,
) {
  expect_only_limits_change(sketches.with_occupants(sketch.building(), seed))
}

test "in an ordinary building, a minimum changes no heat and no amount before Limits" (
  seed: u64,
  more: u64,
) {
  expect_only_limits_change(sketches.with_minimum_and_occupants(seed, more))
}

// Compares what the occupants of each raised apartment pay with and without the minimum, under a
// cap that can't be reached. Returns how many apartments have a raise and several occupants.
fn expect_fair_raises(given: Building) -> Int {
  var building = with_cap(given, :amount(1_000_000_000_000))
  homes = divide_extreme(building)?.households else return 0

  building.rules.minimum_percent = none
  var count = 0
  for at, was in homes_of(building) {
    home = homes[at]
    if home.occupants.size < 2 or home.final_share <= was.final_share { continue }

    count += 1
    parts = home.minimum_share.split_by_weights(home.occupants.map(each => each.days))
      else panic("each has a day")
    for who, each in home.occupants {
      before = was.occupants[who].final_share
      expect before <= each.final_share <= max(before, parts[who])
    }
  }

  count
}

test "a raise takes no occupant above their days' part of the minimum, nor pays one" (
  sketch: Sketch,
  seed: u64,
  more: u64,
) {
  _ = expect_fair_raises(sketches.with_occupants(sketch.building(), seed))
  _ = expect_fair_raises(sketches.with_minimum_and_occupants(seed, more))
  _ = expect_fair_raises(sketches.with_occupants(sketches.small(seed), more))
}

// Without this, a change to the generator could leave the test above with no raise to look at.
test "generated minimums raise apartments that have several occupants" {
  buildings = List.filled_by(20, seed => sketches.with_minimum_and_occupants(u64(seed), u64(seed)))
  expect buildings.sum(building => expect_fair_raises(building)) > 10
}

test "a percentage cap can keep a household with no heating from being raised at all" {
  var building = samples.example_with_minimum()
  building.rules.cap = :percent_of_metered_share(25)
  expect final_shares(building) == [341.60, 86.90, 321.49, 510.01]

  building.rules.minimum_percent = none
  expect final_shares(building) == [341.59, 86.90, 323.35, 508.16]
}

test "under a low cap, a minimum can lower a share that's under it, and put another under" {
  var building = samples.four_with_two_cold()
  expect final_shares(building) == [18, 42, 50, 290]
  expect shortfalls(building) == [20, 0, 30, 0]

  building.rules.minimum_percent = none
  expect final_shares(building) == [30, 60, 20, 290]
}
