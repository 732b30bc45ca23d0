// The library's entry point, which divides a building's bill among its households. The terms that
// its claims use are in billing_rules.stet, in the same order.
part billing_rules, proofs/billing

import json { Json }
import time { YearMonth }
import ./adjusting { Limited, Settled, is_agreed_cap, is_shrunk, is_within }
import ./building { Apartment, Building, Cap, Month, Rules }
import ./calendar
import ./capping
import ./exposure
import ./heat { Heat, degree_hours, heating_hours, is_fully_metered }
import ./metered_shares { MeteredShares, goes_by_area, goes_by_meters, is_portion_by_area }
import ./meters
import ./minimum
import ./pricing { Price }
import ./season
import ./subdividing { Dues, NoCapDues, OccupantShare }
import ./units { Kwh, Money, MonthlyHeat, Portion, in_cents, total_cents }
import ./usage { Usage }
import ./walls { Transfer }

pub data Statement is Json {
  bill: Money,
  households: List<Household>,  // One for each apartment, in the same order.
  transfers: List<Transfer>,    // One for each wall, in the same order.
}

pub data Household is Json {
  name: Text,
  metered_kwh: Kwh,  // This includes the estimates.
  estimates: List<Estimate>,
  meter_poorly_read: Bool,   // Its readings cover less than half of the season's degree-hours.
  sensor_poorly_read: Bool,  // The same, of its temperatures.
  drawn_kwh: Kwh,            // From the neighbors. It's negative for a household that warmed them.
  sheltered_kwh: Kwh,        // Saved by being sheltered. It's negative for an exposed apartment.
  area_part: Money,
  metered_share: Money,  // The area's part and the meter's part together.
  for_neighbors: Money,  // Here and below, a negative amount is a credit.
  for_exposure: Money,
  for_limits: Money,  // The change that the credit limit, the cap and the minimum made.
  adjustment: Money,  // The sum of the amounts above whose names begin with "for".
  final_share: Money,
  cap: Money,
  uncapped: Money,  // The adjustment that it would get if there were no cap.
  minimum_share: Money = 0,
  shortfall: Money = 0,                 // How far under its minimum it was before being raised.
  occupants: List<OccupantShare> = [],  // In the order given, and then any vacancy.
}

// Stands in for a month's missing meter reading.
pub data Estimate is Json { month: YearMonth, kwh: Kwh }

// Divides the bill in README.md's six steps, or fails with a building.Problem.
pub fn divide(building: Building) -> Statement {
  // SPEC.md's rules come first. The shares add up to the bill, before and after the adjustments.
  claim if succeeds {
    result.households.sum(household => household.final_share.units) == building.bill.units
      and result.households.sum(household => household.metered_share.units) == building.bill.units
  }

  // No adjustment exceeds the cap, and everyone pays at least their area's part.
  claim if succeeds {
    result.households.size == building.apartments.size
      and every at, household in result.households {
        household.name == building.apartments[at].name
          and household.adjustment == household.final_share - household.metered_share
          and is_within(
            building.rules.cap, household.adjustment.units, household.metered_share.units,
          )
          and 0 <= household.area_part <= household.final_share
      }
  }

  // Each transfer is debited to one household and credited equally to the other.
  claim if succeeds {
    every household in result.households {
      household.drawn_kwh.units == walls.net_drawn(result.transfers, household.name)
    }
  }

  // Each wall has one transfer between its two sides, which is zero if they're equally warm.
  claim if succeeds {
    result.transfers.size == building.walls.size and every at, wall in building.walls {
      walls.joins(result.transfers[at], wall.between.0, wall.between.1)
        and (not walls.is_level(wall, building.apartments) or result.transfers[at].kwh == 0)
    }
  }

  // An invalid building is refused. A valid one is only refused over a gap in a heating month.
  claim if succeeds { building.is_valid() }
  claim if building.is_valid() and is_fully_metered(building) { succeeds }

  // The statement as a whole.
  claim if succeeds {
    result.bill == building.bill and rows_add_up(result.households)
  }

  claim if succeeds { adjustments_cancel(result.households) }
  claim if succeeds { heat_cancels(result.households) }

  // Step 1: gaps.
  claim if succeeds { accounts_for_every_month(result.households, building) }
  claim if succeeds { marks_what_is_poorly_read(result.households, building) }
  claim if succeeds { estimates_by_the_rules(result.households, building) }
  claim if succeeds and meters.recorded_nothing(building.apartments) {
    bills_by_area_alone(result.households, building)
  }

  // Step 2: the metered share.
  claim if succeeds { has_area_parts(result.households, building) }
  claim if succeeds { has_meter_parts(result.households, building) }

  // Step 3: neighbors.
  claim if succeeds { transfers_follow_temperatures(result.transfers, building) }
  claim if succeeds { no_heat_goes_uphill(result.transfers, building) }
  claim if succeeds { charges_only_who_drew_heat(result.households) }
  claim if succeeds { prices_heat_from_neighbors(result.households, building) }

  // Step 4: exposure.
  claim if succeeds { charges_only_the_sheltered(result.households, building) }
  claim if succeeds { prices_heat_saved(result.households, building) }

  // Step 5: limits.
  claim if succeeds { shows_agreed_caps(result.households, building.rules.cap) }
  claim if succeeds { cuts_only_at_a_limit(result.households, building.rules.cap) }
  claim if succeeds { cap_only_shrinks(result.households) }
  claim if succeeds and has_no_minimum(building.rules) { limits_only_shrink(result.households) }
  claim if succeeds and has_no_minimum(building.rules) {
    cap_cuts_only_if_exceeded(result.households)
  }

  // Steps 5 and 6 in full, by way of two lists of adjustments that the statement doesn't show.
  claim if succeeds {
    any before_cap: [Int], after_cap: [Int] {
      follows_the_steps(result.households, before_cap, after_cap)
        and split_uncapped(result.households, before_cap, building.rules)
    }
  }

  // Step 6: the minimum.
  claim if succeeds { has_minimums(result.households, building) }
  claim if succeeds and has_no_minimum(building.rules) { shows_no_minimum(result.households) }
  claim if succeeds { meets_minimums_with_no_cap(result.households) }
  claim if succeeds { meets_minimums_under_cap(result.households) }

  // Occupants.
  claim if succeeds { lists_every_occupant(result.households, building) }
  claim if succeeds { splits_add_up(result.households, building) }
  claim if succeeds { protects_every_occupant(result.households) }
  claim if succeeds { bills_every_occupant(result.households) }

  building.validate()
  rules = building.rules

  // Step 1 fills the gaps. It needs the kWh of steps 3 and 4, so it works those out too.
  kwh = heat.of(building)

  // Step 2 gives the metered shares, and the price of a kWh.
  metered = metered_shares.of(building, kwh.metered)

  // Steps 3 and 4 charge that price for the heat from neighbors, and for the heat saved by shelter.
  for_neighbors = metered.price.charges_for(kwh.drawn, rules.neighbor_percent)
  for_exposure = metered.price.charges_for(kwh.sheltered, rules.exposure_percent)
  wanted = List.filled_by(for_neighbors.size, at => for_neighbors[at] + for_exposure[at])

  // Step 5 applies the limits, and step 6 the minimum.
  limited = adjusting.apply_limits(wanted, metered, rules.cap)
  settled = adjusting.apply_minimum(limited, metered, building)

  sheet = Worksheet { heat: kwh, metered, for_neighbors, for_exposure, limited, settled }
  households = sheet.households(building)

  proof {
    heat_is_shown(households, sheet, building)
    metered_shares_are_shown(households, sheet, building)
    charges_are_shown(households, sheet, building)
    totals_are_shown(households, sheet, building)
    limits_are_shown(households, sheet, building)
    minimum_is_shown(households, sheet, building)
  }

  Statement { bill: building.bill, households, transfers: take sheet.heat.transfers }
}

// What the six steps worked out, in columns that have an entry for each apartment.
data Worksheet {
  heat: Heat,
  metered: MeteredShares,
  for_neighbors: List<Money>,
  for_exposure: List<Money>,
  limited: Limited,
  settled: Settled,
}

// Gathers each household's figures, and divides them among its occupants.
fn Worksheet.households(self, building: Building) -> List<Household> {
  proved require building.is_valid(), @heat.has_readings_of(building)
  proved require @has_size(building.apartments.size), @metered.follow(building, @heat.metered)
  proved require @settled.is_for(@limited, @metered)
  claim @has_heat_in(result, building) and @has_money_in(result)
  claim marks_what_is_poorly_read(result, building)
  claim lists_every_occupant(result, building)
  claim splits_add_up(result, building)
  claim protects_every_occupant(result)
  claim bills_every_occupant(result)
  claim split_uncapped(result, in_cents(@limited.before_cap), building.rules)

  apartments = building.apartments
  usages = usage.by_apartment(building, @heat.demands, @heat.readings, @heat.sheltered)
  households = List.filled_by(apartments.size, at => {
    metered_share = @metered.area_parts[at] + @metered.meter_parts[at]
    adjustment = @settled.adjustments[at]
    Household {
      name: apartments[at].name,
      metered_kwh: @heat.metered[at],
      estimates: estimates_among(@heat.readings[at], building.months),
      meter_poorly_read: season.is_poorly_read(apartments[at].heat_kwh, @heat.demands),
      sensor_poorly_read: season.is_poorly_read(apartments[at].indoor_c, @heat.demands),
      drawn_kwh: @heat.drawn[at],
      sheltered_kwh: @heat.sheltered[at],
      area_part: @metered.area_parts[at],
      metered_share,
      for_neighbors: @for_neighbors[at],
      for_exposure: @for_exposure[at],
      for_limits: adjustment - @limited.wanted[at],
      adjustment,
      final_share: metered_share + adjustment,
      cap: @limited.caps[at].charge,
      uncapped: @settled.uncapped[at],
      minimum_share: @settled.minimums[at],
      shortfall: max(@settled.needs[at] - @limited.after_cap[at], 0),
      occupants: subdividing.among(
        apartments[at].occupants else [],
        usages[at],
        @dues_of(at),
        building.rules,
        is_metered: @metered.price.metered > 0,
      ),
    }
  })

  proof {
    prove households.map(household => household.metered_kwh.units)
      == @heat.metered.map(kwh => kwh.units)
    prove metered_watt_hours(households) == @metered.price.metered.units
    prove every at, household in households {
      household.occupants.map(each => each.days) == usages[at].map(own => own.days)
        and household.metered_kwh.units == @heat.readings[at].sum(reading => reading.kwh.units)
    }

    prove every at, household in households {
      if apartments[at].occupants is not none { occupants_add_up(household) }
    }

    prove every at, household in households {
      lists_occupants(household, apartments[at], building.months)
    }
  }

  households
}

// If the minimum raised the apartment's `uncapped`, its occupants divide that raise separately.
fn Worksheet.dues_of(self, at: Int) -> Dues {
  (before_cap, uncapped) = (@limited.before_cap[at], @settled.uncapped[at])
  Dues {
    area_part: @metered.area_parts[at],
    meter_part: @metered.meter_parts[at],
    for_heat: @metered.meter_parts[at] + min(uncapped, before_cap),
    raise: max(uncapped - before_cap, 0),
    minimum: @settled.minimums[at],
    cap: @limited.caps[at].charge,
    adjustment: @settled.adjustments[at],
  }
}

fn estimates_among(readings: [meters.Reading], months: [Month]) -> List<Estimate> {
  require months.size == readings.size
  claim lists_estimates(result, readings, months)
  claim are_among(result, readings, months)

  var estimates = List<Estimate>()
  for at, reading in readings {
    invariant estimates.map(estimate => estimate.month)
      == range_list(0, at)
        .filter(done => readings[done].is_estimate)
        .map(done => months[done].month)

    if reading.is_estimate {
      estimates.push(Estimate { month: months[at].month, kwh: reading.kwh })
    }
  }

  estimates
}
