// Compares whole statements with a slow model, mostly in floating point, which calls none of the
// library. It doesn't round as the library does, so it only has to come near. exact_model.tests has
// the model that has to agree to the cent.
import random
import ./billing { Statement }
import ./building { Apartment, Building, Cap, Month, Rules }
import ./samples
import ./sketches { HomeSketch, Sketch }
import ./units { Amount, Conductance, FloorArea, MonthlyHeat, Portion, Temperature }

const month_names = ["2027-11", "2027-12", "2028-02"]
const month_days = [30, 31, 29]
const month_hours = [720.0, 744.0, 696.0]

fn heating_months(building: Building) -> List<Int> {
  [0, 1, 2].filter(month => building.months[month].outdoor_c < building.rules.heating_below_c)
}

fn degree_hours(building: Building, month: Int) -> F64 {
  F64(building.rules.comfort_c - building.months[month].outdoor_c) * month_hours[month]
}

// The watt-hours from neighbors and saved by shelter. An estimate takes these from the statement,
// so this gets them from one that can't be refused, in which every meter reads 0.
fn spared(building: Building, home: Apartment) -> Int {
  apartments = building.apartments.map(each => Apartment { ..each, heat_kwh: [0, 0, 0] })
  households = billing.divide(Building { ..building, apartments }).households
  households.filter(it => it.name == home.name).sum(it => it.drawn_kwh + it.sheltered_kwh).units
}

// Returns none if the reading is missing and can't be estimated.
fn reading(building: Building, home: Apartment, month: Int) -> F64? {
  if home.heat_kwh[month] is some(kwh) { return F64(kwh) }
  heating = heating_months(building)
  if not heating.has(month) { return 0.0 }

  season = heating.sum(other => need_in(building, home, other))
  covered = heating
    .filter(other => home.heat_kwh[other] is not none)
    .sum(other => need_in(building, home, other))
  has_history = covered >= season - covered
  var used = i128(0), need = i128(0)
  for source in building.apartments {
    if has_history and source.name != home.name { continue }
    for other in heating {
      used += (source.heat_kwh[other] else continue).units
      need += need_in(building, source, other)
    }
  }

  is_all_zero = building.apartments.all(each => each.heat_kwh.all(kwh => kwh is none or kwh == 0))
  if need > 0 and is_all_zero { return 0.0 }

  // This is in whole numbers, since a float can fall on the wrong side of the largest reading.
  less = if has_history { 0 } else { spared(building, home) }
  cold = season / home.area_m2.units
  scaled =
    max(used * season - need * less, 0) * (need_in(building, home, month) / home.area_m2.units)
  if need == 0 or 2 * scaled > 2_000_000_001 * need * cold { return none }
  F64(scaled) / F64(need * cold) / 1000.0
}

fn need_in(building: Building, home: Apartment, month: Int) -> i128 {
  colder_by = building.rules.comfort_c - building.months[month].outdoor_c
  i128(colder_by.units) * month_days[month] * home.area_m2.units
}

fn drawn(building: Building, home: Apartment) -> F64 {
  heating = heating_months(building)
  var kwh = 0.0
  for wall in building.walls {
    for neighbor in building.apartments {
      sides = [(home.name, neighbor.name), (neighbor.name, home.name)]
      if not sides.has(wall.between) { continue }

      var warmer_by = 0.0, hours = 0.0
      for month in heating {
        theirs = neighbor.indoor_c[month] else continue
        ours = home.indoor_c[month] else continue
        warmer_by += F64(theirs - ours) * month_hours[month]
        hours += month_hours[month]
      }

      if hours == 0.0 { continue }
      kwh += F64(wall.w_per_k) * warmer_by / hours * heating.sum(at => month_hours[at]) / 1000.0
    }
  }

  kwh
}

fn area_fraction(building: Building, home: Apartment) -> F64 {
  F64(home.area_m2) / building.apartments.sum(other => F64(other.area_m2))
}

fn sheltered(building: Building, home: Apartment) -> F64 {
  outside = building.apartments.sum(other => F64(other.outside_w_per_k))
  saving = outside * area_fraction(building, home) - F64(home.outside_w_per_k)
  saving * heating_months(building).sum(month => degree_hours(building, month)) / 1000.0
}

// Returns the metered shares and the adjustments. It starts from the statement's heat, since a high
// price would magnify the rounding of that to whole watt-hours.
fn money(building: Building, statement: Statement) -> (List<F64>, List<F64>) {
  (rules, households) = (building.rules, statement.households)
  area_cost = F64(building.bill) * F64(rules.area_percent) / 100.0
  meter_cost = F64(building.bill) - area_cost
  metered = households.sum(home => F64(home.metered_kwh))
  passed = max(metered, households.sum(home => max(F64(home.drawn_kwh), 0.0)))
  saved = max(metered, households.sum(home => max(F64(home.sheltered_kwh), 0.0)))

  var shares = List<F64>(), held = List<F64>(), caps = List<F64>()
  for at, home in households {
    by_area = area_fraction(building, building.apartments[at])
    meter_part =
      meter_cost * (if metered > 0.0 { F64(home.metered_kwh) / metered } else { by_area })
    shares.push(area_cost * by_area + meter_part)

    wanted = if metered == 0.0 {
      0.0
    } else {
      meter_cost * F64(home.drawn_kwh) / passed * F64(rules.neighbor_percent) / 100.0
        + meter_cost * F64(home.sheltered_kwh) / saved * F64(rules.exposure_percent) / 100.0
    }

    cap = match rules.cap {
      :amount(amount) => F64(amount)
      :percent_of_metered_share(percent) => shares[at] * F64(percent) / 100.0
    }

    held.push(max(wanted, -meter_part))
    caps.push(cap)
  }

  before_cap = matched(held)
  (shares, matched(List.filled_by(caps.size, at => max(min(before_cap[at], caps[at]), -caps[at]))))
}

// Scales the larger side, charges or credits, down to the smaller.
fn matched(amounts: [F64]) -> List<F64> {
  charges = amounts.sum(amount => max(amount, 0.0))
  credits = amounts.sum(amount => max(-amount, 0.0))
  moved = min(charges, credits)
  amounts.map(amount => {
    if amount > 0.0 {
      amount * moved / charges
    } else if amount < 0.0 {
      amount * moved / credits
    } else {
      0.0
    }
  })
}

fn is_near<D: Decimal>(actual: D, expected: F64, within_units: Int) -> Bool {
  (F64(actual) - expected).abs() <= F64(D.units(within_units))
}

fn expect_model(building: Building) {
  if building.apartments.any(
    home => [0, 1, 2].any(month => reading(building, home, month) is none)
  ) {
    expect billing.divide(building) fails :nothing_to_estimate_from(_) | :estimate_too_large(_)
    return
  }

  no_minimum = Rules { ..building.rules, minimum_percent: none }
  statement = billing.divide(Building { ..building, rules: no_minimum })
  expect statement.households.sum(household => household.drawn_kwh) == 0
  (shares, adjustments) = money(building, statement)

  // Each tolerance is what the roundings on the way to that figure can add up to.
  for at, household in statement.households {
    home = building.apartments[at]
    metered = [0, 1, 2].sum(month => reading(building, home, month) else panic("checked above"))
    expect is_near(household.metered_kwh, metered, 2)
    expect household.estimates.size == home.heat_kwh.count(kwh => kwh is none)
    expect is_near(household.drawn_kwh, drawn(building, home), 5)
    expect is_near(household.sheltered_kwh, sheltered(building, home), 3)
    expect is_near(household.metered_share, shares[at], 3)
    expect is_near(household.adjustment, adjustments[at], 12)
  }

  expect_minimum(building, statement)
}

// Starts from the statement with no minimum. What the cap does to a minimum is left to the exact
// model.
fn expect_minimum(building: Building, before: Statement) {
  households = billing.divide(building).households
  minimum_cost = F64(building.bill) * F64(building.rules.minimum_percent else 0) / 100.0
  over = List.filled_by(4, at => {
    F64(
      before.households[at].metered_share
        + before.households[at].uncapped
        - households[at].minimum_share
    )
  })

  (under, above) = (over.sum(margin => max(-margin, 0.0)), over.sum(margin => max(margin, 0.0)))
  for at, household in households {
    minimum = minimum_cost * area_fraction(building, building.apartments[at])
    expect is_near(household.minimum_share, minimum, 2)

    // Besides rounding, each of the others' area parts can hold back an odd cent.
    change = if over[at] > 0.0 { -under * over[at] / above } else { -over[at] }
    expect is_near(household.uncapped, F64(before.households[at].uncapped) + change, 5)
  }
}

// The tolerances are for four apartments, three months and up to eight walls.
test "any building is divided as the model says" (
  sketch: Sketch,
  homes: [HomeSketch; 4],
  outdoor_c: [Temperature; 3],
) {
  walls = copy sketch.walls.first_items(8)
  expect_model(Building {
    ..Sketch { ..sketch, outdoor_c: copy outdoor_c[..], homes: copy homes[..], walls }.building(),
    months: List.filled_by(3, at => samples.month(month_names[at], outdoor_c[at])),
  })
}

// Generated values lean toward the ends of their ranges, where most adjustments are zero or capped.
test "an ordinary building is divided as the model says" (seed: u64, is_percent: Bool) {
  var rng = random.new(seed)
  cap: Cap = if is_percent {
    :percent_of_metered_share(Portion(rng.below(60)))
  } else {
    :amount(Amount(rng.below(300)))
  }

  var building = Building {
    bill: Amount(500 + rng.below(2000)),
    rules: Rules { ..samples.rules(), neighbor_percent: 80, exposure_percent: 50, cap },
    months: month_names.map(name => samples.month(name, Temperature(rng.below(20) - 5))),
    apartments: [],
    walls: [],
  }

  for at in 0..4 {
    var home = samples.apartment("{at}", [], FloorArea(30 + rng.below(90)))
    home.outside_w_per_k = Conductance(5 + rng.below(40))
    for _ in 0..3 {
      home.heat_kwh.push(if rng.below(5) == 0 { none } else { MonthlyHeat(rng.below(600)) })
      home.indoor_c.push(if rng.below(5) == 0 { none } else { Temperature(17 + rng.below(6)) })
    }

    building.apartments.push(home)
    building.walls.push(samples.wall("{at}", "{(at + 1) % 4}", Conductance(rng.below(60))))
  }

  building.rules.minimum_percent = Portion(rng.below(101))
  expect_model(building)
}
