// What `divide` claims of a statement, in the order of its claims. None of this runs.
part of billing

// The statement as a whole.

// Each household's Neighbors, Exposure and Limits amounts add up to its adjustment.
spec fn rows_add_up(households: [Household]) -> Bool {
  every household in households {
    household.adjustment.units == wanted_cents(household) + household.for_limits.units
  }
}

// Each of those four columns adds up to zero.
spec fn adjustments_cancel(households: [Household]) -> Bool {
  households.sum(household => household.for_neighbors.units) == 0
    and households.sum(household => household.for_exposure.units) == 0
    and households.sum(household => household.for_limits.units) == 0
    and households.sum(household => household.adjustment.units) == 0
}

// No heat is made or lost, by the walls or by the allowances for exposure.
spec fn heat_cancels(households: [Household]) -> Bool {
  households.sum(household => household.drawn_kwh.units) == 0
    and households.sum(household => household.sheltered_kwh.units) == 0
}

// Step 1: gaps.

// Every reading is billed as it was given, and every gap is listed with its estimate.
spec fn accounts_for_every_month(households: [Household], building: Building) -> Bool {
  households.size == building.apartments.size and every at, household in households {
    is_accounted_for(household, building.apartments[at].heat_kwh, building.months)
  }
}

// The estimates are for just the months with no reading, and they're all that's added to the
// readings.
spec fn is_accounted_for(household: Household, given: [MonthlyHeat?], months: [Month]) -> Bool {
  given.size == months.size
    and household.estimates.map(estimate => estimate.month) == months_with_gaps(given, months)
    and household.estimates.all(estimate => estimate.kwh >= 0)
    and household.metered_kwh.units
      == given.sum(reading => (reading else 0).units)
        + household.estimates.sum(estimate => estimate.kwh.units)
}

spec fn months_with_gaps(given: [MonthlyHeat?], months: [Month]) -> [YearMonth] {
  range_list(0, min(given.size, months.size))
    .filter(at => given[at] is none)
    .map(at => months[at].month)
}

// A meter or a sensor is marked just if its readings cover less than half of the degree-hours.
spec fn marks_what_is_poorly_read(households: [Household], building: Building) -> Bool {
  households.size == building.apartments.size and every at, household in households {
    household.meter_poorly_read
        != season.covers_half(building.apartments[at].heat_kwh, degree_hours(building))
      and household.sensor_poorly_read
        != season.covers_half(building.apartments[at].indoor_c, degree_hours(building))
  }
}

// Only a meter that covers half of them sets its own estimates. Any other's are the building's use,
// less the heat from neighbors and saved by shelter, or zero if no meter recorded any heat.
spec fn estimates_by_the_rules(households: [Household], building: Building) -> Bool {
  households.size == building.apartments.size and every at, household in households {
    has_right_estimates(household, building.apartments[at], building)
  }
}

spec fn has_right_estimates(
  household: Household,
  apartment: Apartment,
  building: Building,
) -> Bool {
  spared = household.drawn_kwh.units + household.sheltered_kwh.units
  every estimate in household.estimates {
    any at, month in building.months {
      month.month == estimate.month
        and meters.is_estimate(
          estimate.kwh.units,
          apartment,
          at,
          spared,
          building.apartments,
          degree_hours(building),
        )
    }
  }
}

// No heat is metered or estimated. The meters' part goes by floor area too, and nothing is owed for
// neighbors or exposure.
spec fn bills_by_area_alone(households: [Household], building: Building) -> Bool {
  goes_by_area(
    households.map(household => meter_cents(household)),
    meter_cost(households, building),
    building,
  )
    and every household in households {
      household.metered_kwh == 0 and household.for_neighbors == 0 and household.for_exposure == 0
    }
}

// Step 2: the metered share.

// The area parts add up to the agreed portion of the bill, and go by floor area.
spec fn has_area_parts(households: [Household], building: Building) -> Bool {
  is_portion_by_area(
    households.map(household => household.area_part.units),
    building.rules.area_percent,
    building,
  )
}

// The rest goes by the meters, or by floor area if none moved.
spec fn has_meter_parts(households: [Household], building: Building) -> Bool {
  goes_by_meters(
    households.map(household => meter_cents(household)),
    meter_cost(households, building),
    households.map(household => household.metered_kwh.units),
    building,
  )
}

// What the household pays for its own meter's heat.
spec fn meter_cents(household: Household) -> Int {
  household.metered_share.units - household.area_part.units
}

// The meters' part of the bill.
spec fn meter_cost(households: [Household], building: Building) -> Int {
  building.bill.units - households.sum(household => household.area_part.units)
}

spec fn metered_watt_hours(households: [Household]) -> Int {
  households.sum(household => household.metered_kwh.units)
}

// Step 3: neighbors.

// Each transfer's size and direction follow from the temperatures in the heating months.
spec fn transfers_follow_temperatures(transfers: [Transfer], building: Building) -> Bool {
  transfers.size == building.walls.size and every at, wall in building.walls {
    walls.is_walls_flow(transfers[at], wall, building.apartments, heating_hours(building))
  }
}

// Nobody is debited for heat from a neighbor who was never warmer.
spec fn no_heat_goes_uphill(transfers: [Transfer], building: Building) -> Bool {
  every transfer in transfers { not walls.is_uphill(transfer, building.apartments) }
}

// Nobody is charged for warming a neighbor, or credited for drawing heat from one.
spec fn charges_only_who_drew_heat(households: [Household]) -> Bool {
  every household in households {
    (household.drawn_kwh > 0 or household.for_neighbors <= 0)
      and (household.drawn_kwh < 0 or household.for_neighbors >= 0)
  }
}

// The heat from neighbors is paid for at the meters' price.
spec fn prices_heat_from_neighbors(households: [Household], building: Building) -> Bool {
  pricing.is_priced(
    households.map(household => household.for_neighbors.units),
    households.map(household => household.drawn_kwh.units),
    building.rules.neighbor_percent,
    meter_cost(households, building),
    metered_watt_hours(households),
  )
}

// Step 4: exposure.

// An exposed apartment is never charged for exposure, nor a sheltered one credited.
spec fn charges_only_the_sheltered(households: [Household], building: Building) -> Bool {
  households.size == building.apartments.size and every at, household in households {
    exposure.is_on_its_side(household.sheltered_kwh, building.apartments[at], building.apartments)
      and (household.sheltered_kwh > 0 or household.for_exposure <= 0)
      and (household.sheltered_kwh < 0 or household.for_exposure >= 0)
  }
}

// The heat saved by shelter is paid for at the meters' price.
spec fn prices_heat_saved(households: [Household], building: Building) -> Bool {
  pricing.is_priced(
    households.map(household => household.for_exposure.units),
    households.map(household => household.sheltered_kwh.units),
    building.rules.exposure_percent,
    meter_cost(households, building),
    metered_watt_hours(households),
  )
}

// Step 5: limits.

spec fn shows_agreed_caps(households: [Household], cap: Cap) -> Bool {
  every household in households {
    is_agreed_cap(household.cap, cap, household.metered_share.units)
  }
}

// Nothing is changed unless someone is over a limit or under their minimum.
spec fn cuts_only_at_a_limit(households: [Household], cap: Cap) -> Bool {
  if households.all(household => has_room(cap, household)) {
    every household in households { household.adjustment.units == wanted_cents(household) }
  }
}

spec fn has_room(cap: Cap, household: Household) -> Bool {
  is_within(cap, wanted_cents(household), household.metered_share.units)
    and household.metered_share.units + wanted_cents(household) >= household.area_part.units
    and wanted_cents(household) >= needed_cents(household)
}

// The cap never makes anyone's adjustment larger.
spec fn cap_only_shrinks(households: [Household]) -> Bool {
  every household in households {
    is_shrunk(household.adjustment.units, from: household.uncapped.units)
  }
}

// Each adjustment is between zero and its Neighbors and Exposure amounts together.
spec fn limits_only_shrink(households: [Household]) -> Bool {
  every household in households {
    is_shrunk(household.adjustment.units, from: wanted_cents(household))
  }
}

// The cap does nothing unless someone's `uncapped` is over it.
spec fn cap_cuts_only_if_exceeded(households: [Household]) -> Bool {
  if households.all(household => is_under_cap(household)) {
    every household in households { household.adjustment == household.uncapped }
  }
}

spec fn is_under_cap(household: Household) -> Bool {
  -household.cap.units <= household.uncapped.units <= household.cap.units
}

spec fn has_no_minimum(rules: Rules) -> Bool { (rules.minimum_percent else 0) == 0 }

// The adjustment before any limit.
spec fn wanted_cents(household: Household) -> Int {
  household.for_neighbors.units + household.for_exposure.units
}

// The same, with a credit cut back to what the household paid for heat.
spec fn held_wanted_cents(household: Household) -> Int {
  max(wanted_cents(household), -meter_cents(household))
}

// The adjustment that it would get with no cap, cut back to its cap.
spec fn held_uncapped_cents(household: Household) -> Int {
  max(-household.cap.units, min(household.uncapped.units, household.cap.units))
}

// Steps 5 and 6 in full.

// A credit stops at what was paid for heat, and the charges shrink to match, which gives
// `before_cap`. Those are held to the cap, and the larger side shrinks, which gives `after_cap`.
// Each shortfall is what that leaves. The minimum is applied to the first list for `uncapped`, and
// to the second for the adjustments, unless nobody is over the cap before or after the minimum.
// cap too.
spec fn follows_the_steps(households: [Household], before_cap: [Int], after_cap: [Int]) -> Bool {
  opaque
  needs = households.map(household => needed_cents(household))
  before_cap.size == households.size
    and after_cap.size == households.size
    and capping.is_matched(before_cap, households.map(household => held_wanted_cents(household)))
    and capping.is_matched(after_cap, held_to_caps(before_cap, households))
    and every at, household in households {
      household.shortfall.units == max(needs[at] - after_cap[at], 0)
    }
    and minimum.is_applied(
      households.map(household => household.uncapped.units),
      before_cap,
      needs,
      least: households.map(household => -meter_cents(household)),
      most: households.map(
        household => max(max(wanted_cents(household), needed_cents(household)), 0)
      ),
    )
    and minimum.is_applied_under_cap(
      households.map(household => household.adjustment.units),
      before_cap,
      after_cap,
      households.map(household => household.uncapped.units),
      needs,
      held_uncapped: households.map(household => held_uncapped_cents(household)),
    )
}

spec fn held_to_caps(cents: [Int], households: [Household]) -> [Int] {
  range_list(0, min(cents.size, households.size))
    .map(at => max(-households[at].cap.units, min(cents[at], households[at].cap.units)))
}

// What the minimum adds to `uncapped` is the raise that the occupants divide, and the rest goes by
// their heat.
spec fn split_uncapped(households: [Household], before_cap: [Int], rules: Rules) -> Bool {
  opaque
  before_cap.size == households.size and every at, household in households {
    dues = NoCapDues {
      for_heat: meter_cents(household) + min(household.uncapped.units, before_cap[at]),
      raise: max(household.uncapped.units - before_cap[at], 0),
      minimum: household.minimum_share.units,
    }

    subdividing.has_uncapped(household.occupants, dues, rules, metered_watt_hours(households) > 0)
  }
}

// Step 6: the minimum.

// The minimums add up to the agreed portion of the bill, and go by floor area.
spec fn has_minimums(households: [Household], building: Building) -> Bool {
  is_portion_by_area(
    households.map(household => household.minimum_share.units),
    building.rules.minimum_percent else 0,
    building,
  )
}

spec fn shows_no_minimum(households: [Household]) -> Bool {
  every household in households { household.minimum_share == 0 and household.shortfall == 0 }
}

// If the other rules leave any way for everyone to pay their minimum, then with no cap they would.
spec fn meets_minimums_with_no_cap(households: [Household]) -> Bool {
  if households.sum(household => least_uncapped_cents(household)) <= 0 {
    every household in households { household.uncapped.units >= least_uncapped_cents(household) }
  }
}

// If there's also a way for everyone to get as near to it as their own limits allow, then they do.
spec fn meets_minimums_under_cap(households: [Household]) -> Bool {
  if households.sum(household => least_uncapped_cents(household)) <= 0
      and households.sum(household => least_cents(household)) <= 0 {
    every household in households { household.adjustment.units >= least_cents(household) }
  }
}

// The adjustment at which the household would pay just its minimum.
spec fn needed_cents(household: Household) -> Int {
  household.minimum_share.units - household.metered_share.units
}

// The same, or at which it would pay just its area part, if that's more.
spec fn least_uncapped_cents(household: Household) -> Int {
  max(needed_cents(household), -meter_cents(household))
}

// The nearest to its minimum that it can get within its cap, and between zero and its `uncapped`.
spec fn least_cents(household: Household) -> Int {
  max(
    min(held_uncapped_cents(household), 0),
    min(needed_cents(household), max(held_uncapped_cents(household), 0)),
  )
}

// Occupants.

// An apartment that's split lists its occupants in order, each with their days and their balance,
// and then the vacancy if any day is left. Any other lists nobody.
spec fn lists_every_occupant(households: [Household], building: Building) -> Bool {
  households.size == building.apartments.size and every at, household in households {
    lists_occupants(household, building.apartments[at], building.months)
  }
}

spec fn lists_occupants(household: Household, apartment: Apartment, months: [Month]) -> Bool {
  occupants = apartment.occupants else return household.occupants.is_empty()
  subdividing.are_named_and_settled(household.occupants, occupants)
    and calendar.are_days_of(
      household.occupants.map(occupant => occupant.days),
      occupants,
      months.map(entry => entry.month),
    )
}

// The occupants' figures add up to their apartment's.
spec fn splits_add_up(households: [Household], building: Building) -> Bool {
  households.size == building.apartments.size and every at, household in households {
    if building.apartments[at].occupants is not none { occupants_add_up(household) }
  }
}

spec fn occupants_add_up(household: Household) -> Bool {
  occupants = household.occupants
  occupants.sum(each => each.final_share.units) == household.final_share.units
    and occupants.sum(each => each.area_part.units) == household.area_part.units
    and occupants.sum(each => each.metered_share.units) == household.metered_share.units
    and occupants.sum(each => each.uncapped.units) == household.uncapped.units
    and occupants.sum(each => each.adjustment.units) == household.adjustment.units
    and occupants.sum(each => each.metered_kwh.units) == household.metered_kwh.units
    and occupants.sum(each => each.sheltered_kwh.units) == household.sheltered_kwh.units
}

// Each pays at least their area's part. Their adjustment is within the apartment's cap, and between
// zero and their own with no cap.
spec fn protects_every_occupant(households: [Household]) -> Bool {
  every household in households {
    every occupant in household.occupants { subdividing.is_protected(occupant, household.cap) }
  }
}

// Their metered shares follow from their days and their heat, and their adjustments from the cap.
spec fn bills_every_occupant(households: [Household]) -> Bool {
  every household in households {
    occupants = household.occupants
    subdividing.has_metered_shares(occupants, household.area_part.units, meter_cents(household))
      and subdividing.has_adjustments(occupants, household.adjustment, household.cap)
  }
}
