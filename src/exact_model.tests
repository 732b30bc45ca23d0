// Compares whole statements, to the cent and the watt-hour, with a slow model of the method in
// README.md and NOTES.md. It works in whole units, and calls none of the library.
import time { Date }
import ./billing { Estimate, Household, Statement }
import ./building { Apartment, Building, Occupant, Problem, Wall }
import ./sketches { Sketch }
import ./subdividing { OccupantShare }
import ./units { Kwh, Money }
import ./walls { Basis, Transfer }

// Rounds a fraction that isn't negative. A half goes to the even number.
fn rounded(numerator: i128, denominator: i128) -> Int {
  (down, left) = (numerator / denominator, numerator % denominator)
  is_up = 2 * left > denominator or (2 * left == denominator and down % 2 == 1)
  Int(if is_up { down + 1 } else { down })
}

// Rounds each share down, and hands out what's left by who lost the most, the earliest first.
fn apportioned(total: Int, weights: [Int]) -> List<Int> {
  apportioned_widely(total, weights.map(weight => i128(weight)))
}

fn apportioned_widely(total: Int, weights: [i128]) -> List<Int> {
  if total == 0 { return weights.map(_ => 0) }

  whole = weights.sum()
  var shares = weights.map(weight => Int(i128(total) * weight / whole))
  var lost = weights.map(weight => i128(total) * weight % whole)
  while shares.sum() < total {
    var most = 0
    for at in 0..lost.size {
      if lost[at] > lost[most] { most = at }
    }

    shares[most] += 1
    lost[most] = -1
  }

  shares
}

fn positive_sum(amounts: [Int]) -> Int { amounts.sum(amount => max(amount, 0)) }

// Scales the positive amounts to add up to the total, and the negative ones to its opposite.
fn scaled(amounts: [Int], total: Int) -> List<Int> {
  ups = apportioned(total, amounts.map(amount => max(amount, 0)))
  downs = apportioned(total, amounts.map(amount => max(-amount, 0)))
  List.filled_by(amounts.size, at => if amounts[at] > 0 { ups[at] } else { -downs[at] })
}

// Scales the larger side, positive or negative, down to the smaller.
fn matched(amounts: [Int]) -> List<Int> {
  scaled(amounts, min(positive_sum(amounts), positive_sum(amounts.map(cents => -cents))))
}

fn heating_months(building: Building) -> List<Int> {
  List
    .filled_by(building.months.size, at => Int(at))
    .filter(at => building.months[at].outdoor_c < building.rules.heating_below_c)
}

// The generated years have no century among them.
fn hours(building: Building, at: Int) -> Int {
  month = building.months[at].month
  february = if month.year % 4 == 0 { 29 } else { 28 }
  [31, february, 31, 30, 31, 30, 31, 31, 30, 31, 30, 31][month.month - 1] * 24
}

fn degree_hours(building: Building, at: Int) -> Int {
  (building.rules.comfort_c.units - building.months[at].outdoor_c.units) * hours(building, at)
}

// The months with a reading hold fewer degree-hours than those without.
fn is_poorly_read<T>(building: Building, readings: [T?]) -> Bool {
  heating = heating_months(building)
  heating.filter(at => readings[at] is not none).sum(at => degree_hours(building, at))
    < heating.filter(at => readings[at] is none).sum(at => degree_hours(building, at))
}

// `spared` is the household's watt-hours from neighbors and saved by shelter, together.
fn estimate(building: Building, home: Apartment, gap: Int, spared: Int) -> Int {
  heating = heating_months(building)
  if not heating.has(gap) { return 0 }

  has_history = not is_poorly_read(building, home.heat_kwh)
  var used = i128(0), need = i128(0)
  for source in building.apartments {
    if has_history and source.name != home.name { continue }
    for at in heating {
      used += (source.heat_kwh[at] else continue).units
      need += degree_hours(building, at) * source.area_m2.units
    }
  }

  if need == 0 { fail Problem.nothing_to_estimate_from(home.name) }
  if not building.apartments.any(each => each.heat_kwh.any(kwh => kwh is some(it) and it > 0)) {
    return 0
  }

  // This works out the whole season's use, as a fraction over `need`, and takes the month's part.
  cold = heating.sum(at => degree_hours(building, at))
  season_use = used * home.area_m2.units * cold - (if has_history { 0 } else { need * spared })
  wanted = max(season_use, 0) * degree_hours(building, gap)
  if 2 * wanted > 2_000_000_001 * need * cold { fail Problem.estimate_too_large(home.name) }
  rounded(wanted, need * cold)
}

fn transfer(building: Building, wall: Wall) -> Transfer {
  first = building.apartments.first_where(home => home.name == wall.between.0) else panic("valid")
  second = building.apartments.first_where(home => home.name == wall.between.1) else panic("valid")
  var warmer_by = 0, measured = 0, heating = 0
  for at in heating_months(building) {
    heating += hours(building, at)
    here = first.indoor_c[at] else continue
    there = second.indoor_c[at] else continue
    warmer_by += (here.units - there.units) * hours(building, at)
    measured += hours(building, at)
  }

  // A conductance is in millionths, and a temperature in hundredths.
  heat = i128(wall.w_per_k.units) * warmer_by.abs() * heating
  watt_hours = if measured == 0 { 0 } else { rounded(heat, i128(measured) * 1_000_000 * 100) }
  basis: Basis = if heating_months(building).is_empty() {
    :no_heating_months
  } else if measured == heating {
    :measured
  } else if measured == 0 {
    :unknown
  } else {
    :estimated
  }

  (from, to) = if warmer_by < 0 { (second, first) } else { (first, second) }
  Transfer { from: from.name, to: to.name, kwh: Kwh.units(watt_hours), basis }
}

fn drawn_by(home: Apartment, transfers: [Transfer]) -> Int {
  transfers.filter(each => each.to == home.name).sum(each => each.kwh.units)
    - transfers.filter(each => each.from == home.name).sum(each => each.kwh.units)
}

fn heat_saved(building: Building) -> List<Int> {
  outside = building.apartments.map(home => home.outside_w_per_k.units)
  average = apportioned(outside.sum(), building.apartments.map(home => home.area_m2.units))
  shelter = List.filled_by(outside.size, at => average[at] - outside[at])
  cold = heating_months(building).sum(at => degree_hours(building, at))
  scaled(shelter, rounded(i128(positive_sum(shelter)) * cold, 1_000_000 * 100))
}

// The percentage is in hundredths.
fn priced(heat: [Int], percent: Int, cost: Int, metered: Int) -> List<Int> {
  if metered == 0 { return heat.map(_ => 0) }

  paid_for = min(positive_sum(heat), metered)
  scaled(heat, rounded(i128(cost) * paid_for * percent, i128(metered) * 100_00))
}

// A household's share before the minimum, and the least and the most that the other rules allow.
data Payer { metered: Int, share: Int, minimum: Int, least: Int, most: Int }

// Raises the shares to the minimums, and takes the total off those above them.
fn raised_to(minimums: [Int], shares: [Int]) -> List<Int> {
  under = List.filled_by(shares.size, at => max(minimums[at] - shares[at], 0))
  above = List.filled_by(shares.size, at => max(shares[at] - minimums[at], 0))
  taken = apportioned(under.sum(), above)
  List.filled_by(shares.size, at => shares[at] + under[at] - taken[at])
}

// Returns the adjustments. They're the owners' rule's, unless that would break another.
fn with_minimum(payers: [Payer]) -> List<Int> {
  plain = raised_to(payers.map(payer => payer.minimum), payers.map(payer => payer.share))
  is_allowed = every at, payer in payers { payer.least <= plain[at] <= payer.most }
  shares = if is_allowed { plain } else { given_way(payers) }
  matched(List.filled_by(payers.size, at => shares[at] - payers[at].metered))
}

fn given_way(payers: [Payer]) -> List<Int> {
  var shares =
    raised_to(payers.map(payer => min(payer.minimum, payer.most)), payers.map(payer => payer.share))
  for at, payer in payers { shares[at] = min(max(shares[at], payer.least), payer.most) }

  // First the households above their minimums give what they can, and then those who were raised.
  for is_last_resort in [false, true] {
    room = List.filled_by(payers.size, at => {
      payer = payers[at]
      kept = if is_last_resort { min(payer.share, payer.minimum) } else { payer.minimum }
      max(shares[at] - max(kept, payer.least), 0)
    })

    too_much = max(shares.sum() - payers.sum(payer => payer.metered), 0)
    for at, cents in apportioned(min(too_much, room.sum()), room) { shares[at] -= cents }
  }

  shares
}

fn statement_of(building: Building) -> Statement {
  (rules, homes) = (building.rules, building.apartments)
  transfers = building.walls.map(wall => transfer(building, wall))
  drawn = homes.map(home => drawn_by(home, transfers))
  saved = heat_saved(building)

  var estimates = List<List<Estimate>>(), metered = List<Int>()
  for place, home in homes {
    var listed = List<Estimate>(), total = 0
    for at, given in home.heat_kwh {
      if given is some(kwh) {
        total += kwh.units
      } else {
        guess = estimate(building, home, at, drawn[place] + saved[place])
        listed.push(Estimate { month: building.months[at].month, kwh: Kwh.units(guess) })
        total += guess
      }
    }

    estimates.push(listed)
    metered.push(total)
  }

  areas = homes.map(home => home.area_m2.units)
  area_cost = rounded(i128(building.bill.units) * rules.area_percent.units, 100_00)
  meter_cost = building.bill.units - area_cost
  by_area = apportioned(area_cost, areas)
  minimum_cost = rounded(i128(building.bill.units) * (rules.minimum_percent else 0).units, 100_00)
  minimums = apportioned(minimum_cost, areas)
  by_meter = apportioned(meter_cost, if metered.sum() == 0 { areas } else { metered })
  neighbors = priced(drawn, rules.neighbor_percent.units, meter_cost, metered.sum())
  exposure = priced(saved, rules.exposure_percent.units, meter_cost, metered.sum())

  caps = List.filled_by(homes.size, at => match rules.cap {
    :amount(amount) => amount.units
    :percent_of_metered_share(percent) => (by_area[at] + by_meter[at]) * percent.units / 100_00
  })

  before_cap =
    matched(List.filled_by(homes.size, at => max(neighbors[at] + exposure[at], -by_meter[at])))
  after_cap =
    matched(List.filled_by(homes.size, at => max(min(before_cap[at], caps[at]), -caps[at])))

  metered_shares = List.filled_by(homes.size, at => by_area[at] + by_meter[at])
  uncapped = with_minimum(List.filled_by(homes.size, at => Payer {
    metered: metered_shares[at],
    share: metered_shares[at] + before_cap[at],
    minimum: minimums[at],
    least: by_area[at],
    most: building.bill.units,
  }))

  within_cap = with_minimum(List.filled_by(homes.size, at => Payer {
    metered: metered_shares[at],
    share: metered_shares[at] + after_cap[at],
    minimum: minimums[at],
    least: metered_shares[at] + max(min(uncapped[at], 0), -caps[at]),
    most: metered_shares[at] + min(max(uncapped[at], 0), caps[at]),
  }))

  is_over = any at, cap in caps { before_cap[at].abs() > cap or uncapped[at].abs() > cap }
  adjustments = if is_over { within_cap } else { uncapped }

  var households = List.filled_by(homes.size, at => Household {
    name: homes[at].name,
    metered_kwh: Kwh.units(metered[at]),
    estimates: estimates[at],
    meter_poorly_read: is_poorly_read(building, homes[at].heat_kwh),
    sensor_poorly_read: is_poorly_read(building, homes[at].indoor_c),
    drawn_kwh: Kwh.units(drawn[at]),
    sheltered_kwh: Kwh.units(saved[at]),
    area_part: Money.units(by_area[at]),
    metered_share: Money.units(by_area[at] + by_meter[at]),
    for_neighbors: Money.units(neighbors[at]),
    for_exposure: Money.units(exposure[at]),
    for_limits: Money.units(adjustments[at] - neighbors[at] - exposure[at]),
    adjustment: Money.units(adjustments[at]),
    final_share: Money.units(by_area[at] + by_meter[at] + adjustments[at]),
    cap: Money.units(caps[at]),
    uncapped: Money.units(uncapped[at]),
    minimum_share: Money.units(minimums[at]),
    shortfall: Money.units(max(minimums[at] - metered_shares[at] - after_cap[at], 0)),
  })

  for at, home in homes {
    households[at].occupants =
      occupants_of(building, home, households[at], before_cap[at], metered.sum() > 0)
  }

  Statement { bill: building.bill, households, transfers }
}

// Returns the days of each occupant in each month, by asking who was there on every date. The
// vacancy comes last, and is left out if it has none.
fn days_there(building: Building, occupants: [Occupant]) -> List<List<Int>> {
  var days = List.filled(occupants.size + 1, List.filled(building.months.size, 0))
  for at, entry in building.months {
    for day in 1..=hours(building, at) / 24 {
      date = Date.of(entry.month.year, entry.month.month, day) else panic("a date")
      who = occupants.find_where(each => each.from <= date <= (each.to else date))
        else occupants.size
      days[who][at] += 1
    }
  }

  days.filter(months => months.sum() > 0)
}

// The watt-hours that an apartment drew through one wall, on the given days of each month.
fn drawn_on(days: [Int], building: Building, home: Apartment, wall: Wall) -> Int {
  other = if wall.between.0 == home.name { wall.between.1 } else { wall.between.0 }
  neighbor = building.apartments.first_where(each => each.name == other) else panic("valid")
  var differences = Map<Int, Int>()
  for at in heating_months(building) {
    differences[at] =
      (neighbor.indoor_c[at] else continue).units - (home.indoor_c[at] else continue).units
  }

  if differences.is_empty() { return 0 }

  // The mean is `usual` over `measured`, so every difference is put over that.
  measured = differences.keys().sum(at => hours(building, at))
  usual = differences.keys().sum(at => differences[at] * hours(building, at))
  heat = heating_months(building).sum(at => {
    difference = if differences.has(at) { differences[at] * measured } else { usual }
    i128(wall.w_per_k.units) * difference * days[at] * 24
  })

  Int(heat.sign()) * rounded(heat.abs(), i128(measured) * 1_000_000 * 100)
}

fn metered_on(
  days: [List<Int>],
  building: Building,
  home: Apartment,
  household: Household,
) -> List<Int> {
  var metered = days.map(_ => 0)
  for at, entry in building.months {
    guess = household.estimates.first_where(each => each.month == entry.month)?.kwh
    reading: Kwh = guess else home.heat_kwh[at] else panic("a gap has an estimate")
    for who, part in apportioned(reading.units, days.map(months => months[at])) {
      metered[who] += part
    }
  }

  metered
}

// Holds the amounts to the cap, and then shrinks the charges or the credits to meet the total.
fn held_to(total: Int, amounts: [Int], cap: Int) -> List<Int> {
  var charges = amounts.map(cents => min(max(cents, 0), cap))
  var credits = amounts.map(cents => min(max(-cents, 0), cap))
  if charges.sum() - credits.sum() > total { charges = apportioned(total + credits.sum(), charges) }
  if charges.sum() - credits.sum() < total { credits = apportioned(charges.sum() - total, credits) }
  List.filled_by(amounts.size, at => charges[at] - credits[at])
}

// `before_cap` is the apartment's adjustment with no cap and no minimum.
fn occupants_of(
  building: Building,
  home: Apartment,
  household: Household,
  before_cap: Int,
  is_any_heat_metered: Bool,
) -> List<OccupantShare> {
  occupants = home.occupants else return []
  days = days_there(building, occupants)
  by_days = days.map(months => months.sum())

  metered = metered_on(days, building, home, household)
  own_walls =
    building.walls.filter(wall => wall.between.0 == home.name or wall.between.1 == home.name)
  drawn = days.map(months => own_walls.sum(wall => drawn_on(months, building, home, wall)))
  cold = days.map(months => heating_months(building).sum(at => {
    months[at] * 24 * (building.rules.comfort_c.units - building.months[at].outdoor_c.units)
  }))

  all_saved = household.sheltered_kwh.units
  saved = apportioned(all_saved.abs(), cold).map(part => part * all_saved.sign())

  meter_part = household.metered_share.units - household.area_part.units
  by_area = apportioned(household.area_part.units, by_days)
  by_meter = apportioned(meter_part, if metered.all(heat => heat == 0) { by_days } else { metered })

  had = List.filled_by(
    days.size,
    who => max(
      100_00 * i128(metered[who])
        + building.rules.neighbor_percent.units * i128(drawn[who])
        + building.rules.exposure_percent.units * i128(saved[who]),
      0,
    ),
  )
  is_raised = household.uncapped.units > before_cap
  start = if is_raised { before_cap } else { household.uncapped.units }
  for_heat = if had.all(heat => heat == 0) or not is_any_heat_metered {
    apportioned(meter_part + start, by_days)
  } else {
    apportioned_widely(meter_part + start, had)
  }

  var uncapped = List.filled_by(days.size, who => for_heat[who] - by_meter[who])
  if is_raised {
    parts = apportioned(household.minimum_share.units, by_days)
    under = List.filled_by(days.size, who => max(parts[who] - by_area[who] - for_heat[who], 0))
    for who, cents in apportioned(household.uncapped.units - before_cap, under) {
      uncapped[who] += cents
    }
  }

  adjustments = held_to(household.adjustment.units, uncapped, household.cap.units)

  List.filled_by(days.size, who => {
    is_vacancy = who == occupants.size
    paid = if is_vacancy { 0 } else { occupants[who].paid.units }
    OccupantShare {
      name: if is_vacancy { none } else { occupants[who].name },
      days: by_days[who],
      metered_kwh: Kwh.units(metered[who]),
      drawn_kwh: Kwh.units(drawn[who]),
      sheltered_kwh: Kwh.units(saved[who]),
      area_part: Money.units(by_area[who]),
      metered_share: Money.units(by_area[who] + by_meter[who]),
      uncapped: Money.units(uncapped[who]),
      adjustment: Money.units(adjustments[who]),
      final_share: Money.units(by_area[who] + by_meter[who] + adjustments[who]),
      paid: Money.units(paid),
      balance: Money.units(by_area[who] + by_meter[who] + adjustments[who] - paid),
    }
  })
}

fn refusal_of(building: Building) -> Problem? {
  _ = billing.divide(building) catch problem { return problem }
  none
}

fn expect_model(building: Building) {
  expected = statement_of(building) catch problem {
    expect refusal_of(building) == problem
    return
  }

  expect billing.divide(building) == expected
}

test "any building's statement is exactly the model's" (sketch: Sketch) {
  expect_model(sketch.building())
}

test "an ordinary building's statement is exactly the model's" (seed: u64) {
  expect_model(sketches.ordinary(seed))
}

test "with occupants, any building's statement is exactly the model's" (sketch: Sketch, seed: u64) {
  expect_model(sketches.with_occupants(sketch.building(), seed))
}

test "with occupants, an ordinary building's statement is exactly the model's" (
  seed: u64,
  moves: u64,
) {
  expect_model(sketches.with_occupants(sketches.ordinary(seed), moves))
}

test "with a minimum, an ordinary building's statement is exactly the model's" (
  seed: u64,
  more: u64,
) {
  expect_model(sketches.with_minimum_and_occupants(seed, more))
}

test "with a minimum, a small building's statement is exactly the model's" (seed: u64) {
  expect_model(sketches.small(seed))
  expect_model(sketches.with_occupants(sketches.small(seed), seed))
}

test "with no heat metered, a building's statement is exactly the model's" (seed: u64) {
  expect_model(sketches.with_occupants(sketches.unheated(sketches.ordinary(seed)), seed))
}

// Without these, a change to the generator could leave the tests above comparing zeros.
test "ordinary buildings reach each way in which the limits can act" {
  var is_free = false, is_charge_capped = false, is_credit_capped = false, is_credit_stopped = false
  for seed in 0..40 {
    homes = statement_of(sketches.ordinary(u64(seed))).households catch _ { continue }
    if homes.count(home => home.adjustment != 0) < 10 { continue }

    if homes.all(home => home.for_limits == 0) { is_free = true }
    for home in homes {
      wanted = home.for_neighbors + home.for_exposure
      if home.uncapped > home.cap { is_charge_capped = true }
      if -home.uncapped > home.cap { is_credit_capped = true }
      if home.metered_share + wanted < home.area_part { is_credit_stopped = true }
    }
  }

  expect is_free and is_charge_capped and is_credit_capped and is_credit_stopped
}

test "ordinary occupants reach each way in which the cap can act" {
  var is_free = false, is_charge_shrunk = false, is_credit_shrunk = false, is_heat_zero = false
  for seed in 0..20 {
    building = sketches.with_occupants(sketches.ordinary(u64(seed)), u64(seed))
    homes = statement_of(building).households catch _ { continue }
    for home in homes {
      if home.occupants.count(each => each.adjustment != 0) < 3 { continue }

      if home.occupants.all(each => each.adjustment == each.uncapped) { is_free = true }
      for each in home.occupants {
        if 0 < each.adjustment < min(each.uncapped, home.cap) { is_charge_shrunk = true }
        if max(each.uncapped, -home.cap) < each.adjustment < 0 { is_credit_shrunk = true }
        if each.uncapped < 0 and each.metered_share + each.uncapped == each.area_part {
          is_heat_zero = true
        }
      }
    }
  }

  expect is_free and is_charge_shrunk and is_credit_shrunk and is_heat_zero
}

test "generated minimums reach each way in which the cap can act on them" {
  var is_free = false, is_met_despite_cap = false, is_raise_capped = false, is_raise_shrunk = false
  var buildings = List.filled_by(40, seed => sketches.with_minimum(u64(seed), u64(seed)))
  buildings += List.filled_by(100, seed => sketches.small(u64(seed)))
  for building in buildings {
    homes = statement_of(building).households catch _ { continue }
    short = homes.filter(home => home.shortfall > 0)
    if short.size < 2 { continue }

    if homes.all(home => home.adjustment == home.uncapped) {
      is_free = true
    } else if short.all(home => home.final_share >= home.minimum_share) {
      is_met_despite_cap = true
    }

    for home in short.filter(home => home.final_share < home.minimum_share) {
      if home.adjustment == home.cap { is_raise_capped = true } else { is_raise_shrunk = true }
    }
  }

  expect is_free and is_met_despite_cap and is_raise_capped and is_raise_shrunk
}
