// The library's entry point, which divides a building's bill among its households.
import json { Json }
import time { YearMonth }
import ./building { Apartment, Building, Cap, Month, Rules }
import ./calendar
import ./capping { Limit }
import ./exposure
import ./meters
import ./minimum
import ./pricing { Price }
import ./season
import ./shares { is_share }
import ./subdividing { Dues, NoCapDues, OccupantShare }
import ./units { Kwh, Money, MonthlyHeat, is_nearest, portion_of }
import ./usage
import ./walls { Transfer }

pub data Statement is Json {
  bill: Money,
  households: List<Household>,  // One for each apartment, in the same order.
  transfers: List<Transfer>,    // One for each wall, in the same order.
}

pub data Household is Json {
  name: Text,
  metered_kwh: Kwh,  // This includes the estimates.
  estimates: List<Estimate>,
  meter_poorly_read: Bool,   // Its readings cover less than half of the season's degree-hours.
  sensor_poorly_read: Bool,  // The same, of its temperatures.
  drawn_kwh: Kwh,            // From the neighbors. It's negative for a household that warmed them.
  sheltered_kwh: Kwh,        // Saved by being sheltered. It's negative for an exposed apartment.
  area_part: Money,
  metered_share: Money,  // The area's part and the meter's part together.
  for_neighbors: Money,  // Here and below, a negative amount is a credit.
  for_exposure: Money,
  for_limits: Money,  // The change that the credit limit, the cap and the minimum made.
  adjustment: Money,  // The sum of the amounts above whose names begin with "for".
  final_share: Money,
  cap: Money,
  uncapped: Money,  // The adjustment that it would get if there were no cap.
  minimum_share: Money = 0,
  shortfall: Money = 0,                 // How far under its minimum it was before being raised.
  occupants: List<OccupantShare> = [],  // In the order given, and then any vacancy.
}

// Stands in for a month's missing meter reading.
pub data Estimate is Json { month: YearMonth, kwh: Kwh }

// Divides the bill, or fails with a building.Problem.
pub fn divide(building: Building) -> Statement {
  // An invalid building is refused. A valid one is only refused over a gap in a heating month.
  claim if succeeds { building.is_valid() }
  claim if building.is_valid() and is_fully_metered(building) { succeeds }

  // The shares add up to the bill, both before and after the adjustments.
  claim if succeeds {
    result.households.sum(household => household.final_share.units) == building.bill.units
      and result.households.sum(household => household.metered_share.units) == building.bill.units
  }

  // No adjustment exceeds the cap, and everyone pays at least their area's part.
  claim if succeeds {
    result.households.size == building.apartments.size
      and every at, household in result.households {
        household.name == building.apartments[at].name
          and household.adjustment == household.final_share - household.metered_share
          and is_within(building.rules.cap, household.adjustment.units, household.metered_share)
          and 0 <= household.area_part <= household.final_share
      }
  }

  // The statement shows the bill and the agreed cap, and its columns add up, across and down.
  claim if succeeds {
    result.bill == building.bill and every household in result.households {
      is_agreed_cap(household.cap, building.rules.cap, household.metered_share)
        and household.adjustment.units == wanted_cents(household) + household.for_limits.units
    }
  }

  claim if succeeds {
    result.households.sum(household => household.for_neighbors.units) == 0
      and result.households.sum(household => household.for_exposure.units) == 0
      and result.households.sum(household => household.for_limits.units) == 0
      and result.households.sum(household => household.adjustment.units) == 0
  }

  // The area parts add up to the agreed portion of the bill.
  claim if succeeds {
    is_nearest(
      area_cents(result.households),
      building.bill.units * building.rules.area_percent.units,
      100_00,
    )
  }

  // That portion goes by floor area, and the rest by the meters, or by floor area if none moved.
  claim if succeeds {
    every at, household in result.households {
      is_area_share(household.area_part.units, area_cents(result.households), building, at)
    }
  }

  claim if succeeds {
    every at, household in result.households {
      if metered_watt_hours(result.households) == 0 {
        is_area_share(meter_cents(household), meter_cost(result), building, at)
      } else {
        is_share(
          meter_cents(household),
          meter_cost(result),
          household.metered_kwh.units,
          metered_watt_hours(result.households),
        )
      }
    }
  }

  // If no meter recorded any heat, none is estimated either, whatever gaps there are. The meters'
  // part goes by floor area too, and nothing is owed for neighbors or exposure.
  claim if succeeds and meters.recorded_nothing(building.apartments) {
    every at, household in result.households {
      household.metered_kwh == 0
        and is_area_share(meter_cents(household), meter_cost(result), building, at)
        and household.for_neighbors == 0
        and household.for_exposure == 0
    }
  }

  // Every reading is billed as it was given, and every gap is listed with its estimate.
  claim if succeeds {
    every at, household in result.households {
      is_accounted_for(household, building.apartments[at].heat_kwh, building.months)
    }
  }

  // A meter or a sensor is marked just if its readings cover less than half of the degree-hours.
  claim if succeeds {
    every at, household in result.households {
      household.meter_poorly_read
          != season.covers_half(building.apartments[at].heat_kwh, degree_hours(building))
        and household.sensor_poorly_read
          != season.covers_half(building.apartments[at].indoor_c, degree_hours(building))
    }
  }

  // Only a meter that covers half of them sets its own estimates. Any other's are the building's
  // use, less the heat from neighbors and saved by shelter, or zero if no meter recorded any heat.
  claim if succeeds {
    every at, household in result.households {
      has_right_estimates(household, building.apartments[at], building)
    }
  }

  // With no minimum, the limits only ever shrink an adjustment.
  claim if succeeds and has_no_minimum(building.rules) {
    every household in result.households {
      is_shrunk(household.adjustment.units, from: wanted_cents(household))
    }
  }

  // Nobody is charged for warming a neighbor, or credited for drawing heat from one.
  claim if succeeds {
    every household in result.households {
      (household.drawn_kwh > 0 or household.for_neighbors <= 0)
        and (household.drawn_kwh < 0 or household.for_neighbors >= 0)
    }
  }

  // An exposed apartment is never charged for exposure, nor a sheltered one credited.
  claim if succeeds {
    every at, household in result.households {
      exposure.is_on_its_side(household.sheltered_kwh, building.apartments[at], building.apartments)
        and (household.sheltered_kwh > 0 or household.for_exposure <= 0)
        and (household.sheltered_kwh < 0 or household.for_exposure >= 0)
    }
  }

  // The heat from neighbors, and the heat saved by shelter, are paid for at the meters' price.
  claim if succeeds {
    pricing.is_priced(
      result.households.map(household => household.for_neighbors.units),
      result.households.map(household => household.drawn_kwh.units),
      building.rules.neighbor_percent,
      meter_cost(result),
      metered_watt_hours(result.households),
    )
  }

  claim if succeeds {
    pricing.is_priced(
      result.households.map(household => household.for_exposure.units),
      result.households.map(household => household.sheltered_kwh.units),
      building.rules.exposure_percent,
      meter_cost(result),
      metered_watt_hours(result.households),
    )
  }

  // Nothing is changed unless someone is over a limit or under their minimum.
  claim if succeeds
      and result.households.all(household => has_room(building.rules.cap, household)) {
    every household in result.households { household.adjustment.units == wanted_cents(household) }
  }

  // A credit stops at what was paid for heat, and the charges shrink in proportion to match. That
  // gives the adjustments with no cap, if there's no minimum.
  claim if succeeds and has_no_minimum(building.rules) {
    capping.is_matched(
      result.households.map(household => household.uncapped.units),
      result.households.map(household => held_wanted_cents(household)),
    )
  }

  // Those are held to the cap, and then only the larger side shrinks, in proportion.
  claim if succeeds and has_no_minimum(building.rules) {
    capping.is_matched(
      result.households.map(household => household.adjustment.units),
      result.households.map(household => held_uncapped_cents(household)),
    )
  }

  // With or without a minimum, those two steps come first. Each shortfall is what they leave, and
  // the minimum is applied after the first for `uncapped`, and after the second for the adjustment.
  // The cap does nothing unless someone is over it, before or after the minimum. What the minimum
  // adds to `uncapped` is the raise that the occupants divide, and the rest goes by their heat.
  claim if succeeds {
    any before_cap: [Int], after_cap: [Int] {
      follows_the_steps(result.households, before_cap, after_cap)
        and split_uncapped(result.households, before_cap, building.rules)
    }
  }

  // The minimums add up to the agreed portion of the bill, and go by floor area.
  claim if succeeds {
    is_nearest(
      minimum_cents(result.households),
      building.bill.units * (building.rules.minimum_percent else 0).units,
      100_00,
    )
  }

  claim if succeeds {
    every at, household in result.households {
      is_area_share(household.minimum_share.units, minimum_cents(result.households), building, at)
    }
  }

  claim if succeeds and has_no_minimum(building.rules) {
    every household in result.households {
      household.minimum_share == 0 and household.shortfall == 0
    }
  }

  // If the other rules leave any way for everyone to pay their minimum, or as near to it as their
  // own limits allow, then everyone pays at least that. The first claim is for a bill with no cap.
  claim if succeeds and result.households.sum(household => least_uncapped_cents(household)) <= 0 {
    every household in result.households {
      household.uncapped.units >= least_uncapped_cents(household)
    }
  }

  claim if succeeds
      and result.households.sum(household => least_uncapped_cents(household)) <= 0
      and result.households.sum(household => least_cents(household)) <= 0 {
    every household in result.households { household.adjustment.units >= least_cents(household) }
  }

  // The cap never makes anyone's adjustment larger. With no minimum, it does nothing unless someone
  // is over it.
  claim if succeeds {
    every household in result.households {
      is_shrunk(household.adjustment.units, from: household.uncapped.units)
    }
  }

  claim if succeeds
      and has_no_minimum(building.rules)
      and result.households.all(household => is_under_cap(household)) {
    every household in result.households { household.adjustment == household.uncapped }
  }

  // Each transfer is debited to one household and credited equally to the other.
  claim if succeeds {
    every household in result.households {
      household.drawn_kwh.units == walls.net_drawn(result.transfers, household.name)
    }
  }

  // No heat is made or lost, by the walls or by the allowances for exposure.
  claim if succeeds {
    result.households.sum(household => household.drawn_kwh.units) == 0
      and result.households.sum(household => household.sheltered_kwh.units) == 0
  }

  // Each wall has one transfer between its two sides, which is zero if their temperatures are
  // equal.
  claim if succeeds {
    result.transfers.size == building.walls.size and every at, wall in building.walls {
      walls.joins(result.transfers[at], wall.between.0, wall.between.1)
        and (not walls.is_level(wall, building.apartments) or result.transfers[at].kwh == 0)
    }
  }

  // Each transfer's size and direction follow from the temperatures in the heating months.
  claim if succeeds {
    every at, wall in building.walls {
      walls.is_walls_flow(result.transfers[at], wall, building.apartments, heating_hours(building))
    }
  }

  // Nobody is debited for heat from a neighbor who was never warmer.
  claim if succeeds {
    every transfer in result.transfers { not walls.is_uphill(transfer, building.apartments) }
  }

  // An apartment that's split lists its occupants in order, each with their days and their balance,
  // and then the vacancy if any day is left. Any other lists nobody.
  claim if succeeds {
    every at, household in result.households {
      lists_occupants(household, building.apartments[at], building.months)
    }
  }

  // The occupants' figures add up to their apartment's.
  claim if succeeds {
    every at, household in result.households {
      if building.apartments[at].occupants is not none { occupants_add_up(household) }
    }
  }

  // Each pays at least their area's part. Their adjustment is within the apartment's cap, and
  // between zero and their own with no cap.
  claim if succeeds {
    every household in result.households {
      every occupant in household.occupants { subdividing.is_protected(occupant, household.cap) }
    }
  }

  // Their metered shares follow from their days and their heat, and their adjustments from the cap.
  claim if succeeds {
    every household in result.households { bills_occupants(household) }
  }

  building.validate()
  (rules, apartments) = (building.rules, building.apartments)
  demands = season.demands(building.months, rules)
  transfers = walls.transfers(building.walls, apartments, demands)
  prove walls.hours_of(demands) == heating_hours(building)
  prove season.degree_hours_of(demands) == degree_hours(building)
  prove walls.are_inside(transfers, apartments)
  drawn = walls.heat_drawn(apartments, transfers)
  sheltered = exposure.heat_saved(apartments, demands)

  prove if is_fully_metered(building) {
    apartments.all(apartment => meters.is_fully_read(apartment, demands))
  }

  spared = List.filled_by(apartments.size, at => drawn[at] + sheltered[at])
  readings = meters.fill_gaps(apartments, demands, spared)
  metered = readings.map(months => months.sum(reading => reading.kwh))
  prove every at, heat in metered { heat.units == readings[at].sum(reading => reading.kwh.units) }

  areas = apartments.map(apartment => apartment.area_m2.units)
  area_cost = portion_of(building.bill, rules.area_percent, :half_even)
  price = Price { cost: building.bill - area_cost, metered: metered.sum() }
  area_parts = shares.split(area_cost, areas)
  minimum_cost = portion_of(building.bill, rules.minimum_percent else 0, :half_even)
  minimums = shares.split(minimum_cost, areas)

  // If no meter moved, there's still a bill to pay, and only floor area to go by.
  meter_parts = if price.metered > 0 {
    shares.split(price.cost, metered.map(heat => heat.units))
  } else {
    shares.split(price.cost, areas)
  }

  for_neighbors = price.charges_for(drawn, rules.neighbor_percent)
  for_exposure = price.charges_for(sheltered, rules.exposure_percent)
  wanted = List.filled_by(apartments.size, at => for_neighbors[at] + for_exposure[at])
  needs = List.filled_by(apartments.size, at => minimums[at] - area_parts[at] - meter_parts[at])
  proof needs_add_up(needs, minimums, area_parts, meter_parts)

  // A credit stops at what the household paid for heat, so that it still pays its area's part. This
  // is settled before the cap, or capping one charge would leave more for the others to pay.
  no_cap_limits = List.filled_by(apartments.size, at => Limit {
    charge: max(max(wanted[at], needs[at]), 0),
    credit: meter_parts[at],
  })

  before_cap = capping.apply(wanted, no_cap_limits)
  caps = List.filled_by(apartments.size, at => cap_on(rules.cap, area_parts[at] + meter_parts[at]))
  after_cap = capping.apply(before_cap, caps)

  // The minimum comes last, but it can't undo those limits.
  uncapped = minimum.apply(before_cap, needs, no_cap_limits)
  adjustments = minimum.apply_under_cap(before_cap, after_cap, uncapped, needs, caps)
  prove every at, need in needs { uncapped[at] <= max(before_cap[at], need) }
  usages = usage.by_apartment(building, demands, readings, sheltered)

  households = List.filled_by(apartments.size, at => Household {
    name: apartments[at].name,
    metered_kwh: metered[at],
    estimates: estimates_among(readings[at], building.months),
    meter_poorly_read: season.is_poorly_read(apartments[at].heat_kwh, demands),
    sensor_poorly_read: season.is_poorly_read(apartments[at].indoor_c, demands),
    drawn_kwh: drawn[at],
    sheltered_kwh: sheltered[at],
    area_part: area_parts[at],
    metered_share: area_parts[at] + meter_parts[at],
    for_neighbors: for_neighbors[at],
    for_exposure: for_exposure[at],
    for_limits: adjustments[at] - wanted[at],
    adjustment: adjustments[at],
    final_share: area_parts[at] + meter_parts[at] + adjustments[at],
    cap: caps[at].charge,
    uncapped: uncapped[at],
    minimum_share: minimums[at],
    shortfall: max(needs[at] - after_cap[at], 0),
    occupants: subdividing.among(
      apartments[at].occupants else [],
      usages[at],
      Dues {
        area_part: area_parts[at],
        meter_part: meter_parts[at],
        for_heat: meter_parts[at] + min(uncapped[at], before_cap[at]),
        raise: max(uncapped[at] - before_cap[at], 0),
        minimum: minimums[at],
        cap: caps[at].charge,
        adjustment: adjustments[at],
      },
      rules,
      is_metered: price.metered > 0,
    ),
  })

  prove every at, household in households { household.metered_kwh == metered[at] }
  prove every at, household in households {
    wanted_cents(household) == wanted[at].units
      and needed_cents(household) == needs[at].units
      and meter_cents(household) == no_cap_limits[at].credit.units
  }

  proof columns_add_up(households, area_parts, meter_parts, adjustments)
  prove households.map(household => household.for_neighbors.units)
    == for_neighbors.map(amount => amount.units)
  prove households.map(household => household.for_exposure.units)
    == for_exposure.map(amount => amount.units)
  prove households.map(household => household.drawn_kwh.units) == drawn.map(kwh => kwh.units)
  prove households.map(household => household.sheltered_kwh.units)
    == sheltered.map(kwh => kwh.units)
  prove households.map(household => household.adjustment.units)
    == adjustments.map(amount => amount.units)
  prove households.map(household => household.uncapped.units)
    == uncapped.map(amount => amount.units)
  prove households.map(household => household.minimum_share.units)
    == minimums.map(amount => amount.units)
  prove households.map(household => household.area_part.units)
    == area_parts.map(amount => amount.units)
  prove households.map(household => household.metered_kwh.units) == metered.map(heat => heat.units)
  prove minimum_cents(households) == minimum_cost.units
  prove area_cents(households) == area_cost.units
  prove metered_watt_hours(households) == price.metered.units
  prove metered.map(heat => heat.units).sum() == price.metered.units
  prove if meters.recorded_nothing(apartments) {
    price.metered == 0 and every at, heat in metered {
      heat == 0 and for_neighbors[at] == 0 and for_exposure[at] == 0
    }
  } by {
    prove every heat in metered { heat == 0 }
    prove price.metered == 0
  }

  prove every at, household in households {
    is_accounted_for(household, apartments[at].heat_kwh, building.months)
  } by {
    accounts_for_readings(household, readings[at], apartments[at].heat_kwh, building.months)
  }

  prove every at, household in households {
    has_right_estimates(household, apartments[at], building)
  } by {
    lists_right_estimates(household, readings[at], apartments[at], building)
  }

  prove every at, household in households {
    household.occupants.map(each => each.days) == usages[at].map(own => own.days)
      and household.metered_kwh.units == readings[at].sum(reading => reading.kwh.units)
  }

  prove every at, household in households {
    if apartments[at].occupants is not none { occupants_add_up(household) }
  }

  prove every at, household in households {
    lists_occupants(household, apartments[at], building.months)
  }

  prove households.sum(household => household.drawn_kwh.units) == 0
  prove households.sum(household => household.sheltered_kwh.units) == 0
  prove households.sum(household => household.for_neighbors.units) == 0
  prove households.sum(household => household.for_exposure.units) == 0
  prove households.sum(household => household.adjustment.units) == 0
  prove households.sum(household => household.for_limits.units) == 0 by {
    limits_add_up(households)
  }

  prove if households.all(household => has_room(rules.cap, household)) {
    adjustments == wanted
  } by {
    prove every at, household in households { has_room(rules.cap, household) }
    prove every at, household in households {
      max(needs[at], -no_cap_limits[at].credit) <= wanted[at] <= no_cap_limits[at].charge
        and -caps[at].credit <= wanted[at] <= caps[at].charge
    }

    prove every at, amount in wanted {
      max(needs[at], -no_cap_limits[at].credit) <= amount <= no_cap_limits[at].charge
        and -caps[at].credit <= amount <= caps[at].charge
    }

    prove wanted.sum(amount => amount.units) == 0
    prove before_cap == wanted
    prove after_cap == wanted
    prove uncapped == wanted
  }

  prove if has_no_minimum(rules) {
    minimums.all(share => share == 0) and uncapped == before_cap and adjustments == after_cap
  } by {
    prove minimum_cost == 0
    prove minimums.all(share => share == 0)
    prove uncapped == before_cap
  }

  prove every at, household in households {
    if is_under_cap(household) { -caps[at].credit <= uncapped[at] <= caps[at].charge }
  }

  prove if capping.held_cents(needs, no_cap_limits).sum() <= 0 {
    every at, need in needs { need <= uncapped[at] }
  }

  proof limits_are_shown(households, wanted, needs, no_cap_limits, caps, before_cap, uncapped)
  prove follows_the_steps(
    households,
    before_cap.map(amount => amount.units),
    after_cap.map(amount => amount.units),
  )

  prove split_uncapped(households, before_cap.map(amount => amount.units), rules)

  Statement { bill: building.bill, households, transfers }
}

fn cap_on(cap: Cap, metered_share: Money) -> Limit {
  claim every cents: Int {
    (-result.credit.units <= cents <= result.charge.units) == is_within(cap, cents, metered_share)
  }

  claim is_agreed_cap(result.charge, cap, metered_share)
  claim result.credit == result.charge

  most: Money = match cap {
    :amount(amount) => amount
    :percent_of_metered_share(portion) => portion_of(metered_share, portion, :down)
  }

  Limit { charge: most, credit: most }
}

fn estimates_among(readings: [meters.Reading], months: [Month]) -> List<Estimate> {
  require months.size == readings.size
  claim lists_estimates(result, readings, months)
  claim are_among(result, readings, months)

  var estimates = List<Estimate>()
  for at, reading in readings {
    invariant estimates.map(estimate => estimate.month)
      == range_list(0, at)
        .filter(done => readings[done].is_estimate)
        .map(done => months[done].month)

    if reading.is_estimate {
      estimates.push(Estimate { month: months[at].month, kwh: reading.kwh })
    }
  }

  estimates
}

spec fn is_fully_metered(building: Building) -> Bool {
  every apartment in building.apartments {
    every at in 0..min(apartment.heat_kwh.size, building.months.size) {
      apartment.heat_kwh[at] is not none
        or building.months[at].outdoor_c >= building.rules.heating_below_c
    }
  }
}

spec fn heating_hours(building: Building) -> [Int] {
  building.months.map(month => season.heating_hours(month, building.rules))
}

spec fn degree_hours(building: Building) -> [Int] {
  building.months.map(month => season.heating_degree_hours(month, building.rules))
}

spec fn is_within(cap: Cap, adjustment: Int, metered_share: Money) -> Bool {
  cents = max(adjustment, -adjustment)
  match cap {
    :amount(amount) => cents <= amount.units
    :percent_of_metered_share(percent) => cents * 100_00 <= metered_share.units * percent.units
  }
}

// A percentage is rounded down to the cent.
spec fn is_agreed_cap(shown: Money, cap: Cap, metered_share: Money) -> Bool {
  match cap {
    :amount(amount) => shown == amount
    :percent_of_metered_share(percent) =>
      shown.units == metered_share.units * percent.units / 100_00
  }
}

spec fn area_cents(households: [Household]) -> Int {
  households.sum(household => household.area_part.units)
}

spec fn is_area_share(cents: Int, total: Int, building: Building, at: Int) -> Bool {
  areas = building.apartments.map(apartment => apartment.area_m2.units)
  0 <= at < areas.size and is_share(cents, total, areas[at], areas.sum())
}

// What the household pays for its own meter's heat.
spec fn meter_cents(household: Household) -> Int {
  household.metered_share.units - household.area_part.units
}

// The meters' part of the bill.
spec fn meter_cost(statement: Statement) -> Int {
  statement.bill.units - area_cents(statement.households)
}

spec fn metered_watt_hours(households: [Household]) -> Int {
  households.sum(household => household.metered_kwh.units)
}

// The estimates are for just the months with no reading, and they're all that's added to the
// readings.
spec fn is_accounted_for(household: Household, given: [MonthlyHeat?], months: [Month]) -> Bool {
  given.size == months.size
    and household.estimates.map(estimate => estimate.month) == months_with_gaps(given, months)
    and household.estimates.all(estimate => estimate.kwh >= 0)
    and household.metered_kwh.units
      == given.sum(reading => (reading else 0).units)
        + household.estimates.sum(estimate => estimate.kwh.units)
}

spec fn has_right_estimates(
  household: Household,
  apartment: Apartment,
  building: Building,
) -> Bool {
  spared = household.drawn_kwh.units + household.sheltered_kwh.units
  every estimate in household.estimates {
    any at, month in building.months {
      month.month == estimate.month
        and meters.is_estimate(
          estimate.kwh.units,
          apartment,
          at,
          spared,
          building.apartments,
          degree_hours(building),
        )
    }
  }
}

spec fn months_with_gaps(given: [MonthlyHeat?], months: [Month]) -> [YearMonth] {
  range_list(0, min(given.size, months.size))
    .filter(at => given[at] is none)
    .map(at => months[at].month)
}

// The amount has the same sign as the one that it came from, or is zero, and is no larger.
spec fn is_shrunk(amount: Int, from: Int) -> Bool { min(from, 0) <= amount <= max(from, 0) }

// The adjustment before any limit.
spec fn wanted_cents(household: Household) -> Int {
  household.for_neighbors.units + household.for_exposure.units
}

// The same, with a credit cut back to what the household paid for heat.
spec fn held_wanted_cents(household: Household) -> Int {
  max(wanted_cents(household), -meter_cents(household))
}

// The adjustment that it would get with no cap, cut back to its cap.
spec fn held_uncapped_cents(household: Household) -> Int {
  max(-household.cap.units, min(household.uncapped.units, household.cap.units))
}

spec fn has_no_minimum(rules: Rules) -> Bool { (rules.minimum_percent else 0) == 0 }

spec fn minimum_cents(households: [Household]) -> Int {
  households.sum(household => household.minimum_share.units)
}

// The adjustment at which the household would pay just its minimum.
spec fn needed_cents(household: Household) -> Int {
  household.minimum_share.units - household.metered_share.units
}

// The same, or at which it would pay just its area part, if that's more.
spec fn least_uncapped_cents(household: Household) -> Int {
  max(needed_cents(household), -meter_cents(household))
}

// The nearest to its minimum that it can get within its cap, and between zero and its `uncapped`.
spec fn least_cents(household: Household) -> Int {
  max(
    min(held_uncapped_cents(household), 0),
    min(needed_cents(household), max(held_uncapped_cents(household), 0)),
  )
}

// `before_cap` is the adjustments once the credits have been cut back, and `after_cap` after the
// cap too.
spec fn follows_the_steps(households: [Household], before_cap: [Int], after_cap: [Int]) -> Bool {
  opaque
  needs = households.map(household => needed_cents(household))
  before_cap.size == households.size
    and after_cap.size == households.size
    and capping.is_matched(before_cap, households.map(household => held_wanted_cents(household)))
    and capping.is_matched(after_cap, held_to_caps(before_cap, households))
    and every at, household in households {
      household.shortfall.units == max(needs[at] - after_cap[at], 0)
    }
    and minimum.is_applied(
      households.map(household => household.uncapped.units),
      before_cap,
      needs,
      least: households.map(household => -meter_cents(household)),
      most: households.map(
        household => max(max(wanted_cents(household), needed_cents(household)), 0)
      ),
    )
    and minimum.is_applied_under_cap(
      households.map(household => household.adjustment.units),
      before_cap,
      after_cap,
      households.map(household => household.uncapped.units),
      needs,
      held_uncapped: households.map(household => held_uncapped_cents(household)),
    )
}

spec fn held_to_caps(cents: [Int], households: [Household]) -> [Int] {
  range_list(0, min(cents.size, households.size))
    .map(at => max(-households[at].cap.units, min(cents[at], households[at].cap.units)))
}

spec fn is_under_cap(household: Household) -> Bool {
  -household.cap.units <= household.uncapped.units <= household.cap.units
}

spec fn has_room(cap: Cap, household: Household) -> Bool {
  is_within(cap, wanted_cents(household), household.metered_share)
    and household.metered_share.units + wanted_cents(household) >= household.area_part.units
    and wanted_cents(household) >= needed_cents(household)
}

spec fn lists_occupants(household: Household, apartment: Apartment, months: [Month]) -> Bool {
  occupants = apartment.occupants else return household.occupants.is_empty()
  subdividing.are_named_and_settled(household.occupants, occupants)
    and calendar.are_days_of(
      household.occupants.map(occupant => occupant.days),
      occupants,
      months.map(entry => entry.month),
    )
}

spec fn occupants_add_up(household: Household) -> Bool {
  occupants = household.occupants
  occupants.sum(each => each.final_share.units) == household.final_share.units
    and occupants.sum(each => each.area_part.units) == household.area_part.units
    and occupants.sum(each => each.metered_share.units) == household.metered_share.units
    and occupants.sum(each => each.uncapped.units) == household.uncapped.units
    and occupants.sum(each => each.adjustment.units) == household.adjustment.units
    and occupants.sum(each => each.metered_kwh.units) == household.metered_kwh.units
    and occupants.sum(each => each.sheltered_kwh.units) == household.sheltered_kwh.units
}

spec fn bills_occupants(household: Household) -> Bool {
  occupants = household.occupants
  subdividing.has_metered_shares(occupants, household.area_part.units, meter_cents(household))
    and subdividing.has_adjustments(occupants, household.adjustment, household.cap)
}

// `before_cap` is the households' adjustments with no cap and no minimum.
spec fn split_uncapped(households: [Household], before_cap: [Int], rules: Rules) -> Bool {
  opaque
  before_cap.size == households.size and every at, household in households {
    dues = NoCapDues {
      for_heat: meter_cents(household) + min(household.uncapped.units, before_cap[at]),
      raise: max(household.uncapped.units - before_cap[at], 0),
      minimum: household.minimum_share.units,
    }

    subdividing.has_uncapped(household.occupants, dues, rules, metered_watt_hours(households) > 0)
  }
}

proof fn columns_add_up(
  households: [Household],
  by_area: [Money],
  by_meter: [Money],
  adjustments: [Money],
) {
  require by_area.size == households.size,
    by_meter.size == households.size,
    adjustments.size == households.size
  require every at, household in households {
    household.metered_share.units == by_area[at].units + by_meter[at].units
      and household.final_share.units == household.metered_share.units + adjustments[at].units
  }

  claim households.sum(household => household.metered_share.units)
    == by_area.sum(part => part.units) + by_meter.sum(part => part.units)
  claim households.sum(household => household.final_share.units)
    == households.sum(household => household.metered_share.units)
      + adjustments.sum(amount => amount.units)
}

proof fn limits_add_up(households: [Household]) {
  require every household in households {
    household.adjustment.units == wanted_cents(household) + household.for_limits.units
  }

  claim households.sum(household => household.for_limits.units)
    == households.sum(household => household.adjustment.units)
      - households.sum(household => household.for_neighbors.units)
      - households.sum(household => household.for_exposure.units)
}

proof fn needs_add_up(needs: [Money], minimums: [Money], by_area: [Money], by_meter: [Money]) {
  require minimums.size == needs.size, by_area.size == needs.size, by_meter.size == needs.size
  require every at, need in needs {
    need.units == minimums[at].units - by_area[at].units - by_meter[at].units
  }

  claim needs.sum(need => need.units)
    == minimums.sum(share => share.units)
      - by_area.sum(part => part.units)
      - by_meter.sum(part => part.units)
}

// The limits that were applied are the ones that the households' figures imply.
proof fn limits_are_shown(
  households: [Household],
  wanted: [Money],
  needs: [Money],
  no_cap_limits: [Limit],
  caps: [Limit],
  before_cap: [Money],
  uncapped: [Money],
) {
  spec size = households.size
  spec least_uncapped = capping.held_cents(needs, no_cap_limits)
  spec least = minimum.nearest_cents(needs, uncapped, caps)

  require wanted.size == size, needs.size == size, no_cap_limits.size == size, caps.size == size
  require before_cap.size == size, uncapped.size == size
  require every at, household in households {
    wanted_cents(household) == wanted[at].units
      and needed_cents(household) == needs[at].units
      and household.uncapped == uncapped[at]
  }

  require every at, household in households {
    no_cap_limits[at].credit.units == meter_cents(household)
      and no_cap_limits[at].charge.units == max(max(wanted[at].units, needs[at].units), 0)
      and caps[at].credit == household.cap
      and caps[at].charge == household.cap
  }

  claim households.map(household => held_wanted_cents(household))
    == capping.held_cents(wanted, no_cap_limits)
  claim households.map(household => held_uncapped_cents(household))
    == capping.held_cents(uncapped, caps)
  claim held_to_caps(before_cap.map(amount => amount.units), households)
    == capping.held_cents(before_cap, caps)
  claim households.map(household => needed_cents(household)) == needs.map(need => need.units)
  claim households.map(household => -meter_cents(household))
    == no_cap_limits.map(limit => -limit.credit.units)
  claim households.map(household => max(max(wanted_cents(household), needed_cents(household)), 0))
    == no_cap_limits.map(limit => limit.charge.units)
  claim households.sum(household => least_uncapped_cents(household)) == least_uncapped.sum()
  claim households.sum(household => least_cents(household)) == least.sum()
  claim every at, household in households {
    least_uncapped_cents(household) == least_uncapped[at] and least_cents(household) == least[at]
  }

  prove households.map(household => least_uncapped_cents(household)) == least_uncapped
  prove households.map(household => least_cents(household)) == least
}

spec fn lists_estimates(
  estimates: [Estimate],
  readings: [meters.Reading],
  months: [Month],
) -> Bool {
  months.size == readings.size
    and estimates.map(estimate => estimate.month)
      == range_list(0, readings.size)
        .filter(at => readings[at].is_estimate)
        .map(at => months[at].month)
    and estimates.sum(estimate => estimate.kwh.units)
      == readings.sum(reading => if reading.is_estimate { reading.kwh.units } else { 0 })
    and if readings.all(reading => not reading.is_estimate or reading.kwh >= 0) {
      estimates.all(estimate => estimate.kwh >= 0)
    }
}

proof fn accounts_for_readings(
  household: Household,
  readings: [meters.Reading],
  given: [MonthlyHeat?],
  months: [Month],
) {
  require meters.is_faithful(readings, given),
    lists_estimates(household.estimates, readings, months)
  require household.metered_kwh.units == readings.sum(reading => reading.kwh.units)
  claim is_accounted_for(household, given, months)
}

// Each estimate is the one that was made for its month.
spec fn are_among(estimates: [Estimate], readings: [meters.Reading], months: [Month]) -> Bool {
  months.size == readings.size and every estimate in estimates {
    any at, reading in readings {
      reading.is_estimate and reading.kwh == estimate.kwh and months[at].month == estimate.month
    }
  }
}

proof fn lists_right_estimates(
  household: Household,
  readings: [meters.Reading],
  apartment: Apartment,
  building: Building,
) {
  require are_among(household.estimates, readings, building.months)
  require meters.are_estimated(
    readings,
    apartment,
    household.drawn_kwh.units + household.sheltered_kwh.units,
    building.apartments,
    degree_hours(building),
  )
  claim has_right_estimates(household, apartment, building)
}
