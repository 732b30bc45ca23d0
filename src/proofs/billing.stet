// Carries what each step claims of its columns over to the households, which `divide`'s claims are
// about. None of this runs.
part of billing

// Each household has its own entry from each of the columns of kWh.
spec fn Worksheet.has_heat_in(self, households: [Household], building: Building) -> Bool {
  size = households.size
  building.apartments.size == size
    and @heat.readings.size == size
    and @heat.metered.size == size
    and @heat.drawn.size == size
    and @heat.sheltered.size == size
    and every at, household in households {
      household.name == building.apartments[at].name
        and household.metered_kwh == @heat.metered[at]
        and household.drawn_kwh == @heat.drawn[at]
        and household.sheltered_kwh == @heat.sheltered[at]
        and lists_estimates(household.estimates, @heat.readings[at], building.months)
        and are_among(household.estimates, @heat.readings[at], building.months)
    }
}

// The same for the columns of money.
spec fn Worksheet.has_money_in(self, households: [Household]) -> Bool {
  @has_size(households.size) and every at, household in households {
    household.area_part == @metered.area_parts[at]
      and meter_cents(household) == @metered.meter_parts[at].units
      and household.for_neighbors == @for_neighbors[at]
      and household.for_exposure == @for_exposure[at]
      and household.for_limits.units == household.adjustment.units - @limited.wanted[at].units
      and household.adjustment == @settled.adjustments[at]
      and household.final_share.units == household.metered_share.units + household.adjustment.units
      and household.cap == @limited.caps[at].charge
      and household.uncapped == @settled.uncapped[at]
      and household.minimum_share == @settled.minimums[at]
      and household.shortfall.units
        == max(@settled.needs[at].units - @limited.after_cap[at].units, 0)
  }
}

spec fn Worksheet.has_size(self, size: Int) -> Bool {
  @metered.area_parts.size == size
    and @metered.meter_parts.size == size
    and @for_neighbors.size == size
    and @for_exposure.size == size
    and @limited.wanted.size == size
    and @limited.before_cap.size == size
    and @limited.after_cap.size == size
    and @limited.caps.size == size
    and @settled.minimums.size == size
    and @settled.needs.size == size
    and @settled.uncapped.size == size
    and @settled.adjustments.size == size
}

proof fn heat_is_shown(households: [Household], sheet: Worksheet, building: Building) {
  require sheet.heat.has_flows_of(building), sheet.heat.has_readings_of(building)
  require sheet.has_heat_in(households, building)
  claim heat_cancels(households)
  claim accounts_for_every_month(households, building)
  claim estimates_by_the_rules(households, building)
  claim every household in households {
    household.drawn_kwh.units == walls.net_drawn(sheet.heat.transfers, household.name)
  }

  (apartments, readings) = (building.apartments, sheet.heat.readings)
  prove households.map(household => household.drawn_kwh.units)
    == sheet.heat.drawn.map(kwh => kwh.units)
  prove households.map(household => household.sheltered_kwh.units)
    == sheet.heat.sheltered.map(kwh => kwh.units)
  prove every at, household in households {
    is_accounted_for(household, apartments[at].heat_kwh, building.months)
  } by {
    accounts_for_readings(household, readings[at], apartments[at].heat_kwh, building.months)
  }
}

proof fn metered_shares_are_shown(households: [Household], sheet: Worksheet, building: Building) {
  spec metered = sheet.metered

  require metered.divide_up(building.bill), metered.follow(building, sheet.heat.metered)
  require sheet.has_heat_in(households, building), sheet.has_money_in(households)

  claim has_area_parts(households, building)
  claim has_meter_parts(households, building)
  claim meter_cost(households, building) == metered.price.cost.units
  claim metered_watt_hours(households) == metered.price.metered.units

  prove households.map(household => household.area_part.units) == in_cents(metered.area_parts)
  prove households.map(household => meter_cents(household)) == in_cents(metered.meter_parts)
  prove households.map(household => household.metered_kwh.units)
    == sheet.heat.metered.map(kwh => kwh.units)
  prove meter_cost(households, building) == metered.price.cost.units
}

proof fn charges_are_shown(households: [Household], sheet: Worksheet, building: Building) {
  spec price = sheet.metered.price

  require sheet.heat.has_flows_of(building), sheet.heat.has_readings_of(building)
  require are_charges_for(
    sheet.for_neighbors, sheet.heat.drawn, building.rules.neighbor_percent, price,
  )
  require are_charges_for(
    sheet.for_exposure, sheet.heat.sheltered, building.rules.exposure_percent, price,
  )
  require sheet.has_heat_in(households, building), sheet.has_money_in(households)
  require has_meter_parts(households, building)
  require meter_cost(households, building) == price.cost.units
  require metered_watt_hours(households) == price.metered.units

  claim charges_only_who_drew_heat(households)
  claim prices_heat_from_neighbors(households, building)
  claim charges_only_the_sheltered(households, building)
  claim prices_heat_saved(households, building)
  claim if meters.recorded_nothing(building.apartments) {
    bills_by_area_alone(households, building)
  }

  prove households.map(household => household.for_neighbors.units) == in_cents(sheet.for_neighbors)
  prove households.map(household => household.for_exposure.units) == in_cents(sheet.for_exposure)
  prove households.map(household => household.drawn_kwh.units)
    == sheet.heat.drawn.map(kwh => kwh.units)
  prove households.map(household => household.sheltered_kwh.units)
    == sheet.heat.sheltered.map(kwh => kwh.units)
  prove if meters.recorded_nothing(building.apartments) { metered_watt_hours(households) == 0 }
}

// What pricing.stet claims of one column of charges.
spec fn are_charges_for(charges: [Money], heat: [Kwh], portion: Portion, price: Price) -> Bool {
  charges.size == heat.size
    and total_cents(charges) == 0
    and every at, kwh in heat {
      (kwh > 0 or charges[at] <= 0) and (kwh < 0 or charges[at] >= 0)
    }
    and (if price.metered == 0 { charges.all(amount => amount == 0) })
    and pricing.is_priced(
      in_cents(charges),
      heat.map(kwh => kwh.units),
      portion,
      price.cost.units,
      price.metered.units,
    )
}

proof fn totals_are_shown(households: [Household], sheet: Worksheet, building: Building) {
  require sheet.has_money_in(households), sheet.wants_both_charges()
  require sheet.metered.divide_up(building.bill), total_cents(sheet.settled.adjustments) == 0
  require total_cents(sheet.for_neighbors) == 0, total_cents(sheet.for_exposure) == 0
  claim households.sum(household => household.metered_share.units) == building.bill.units
  claim households.sum(household => household.final_share.units) == building.bill.units
  claim rows_add_up(households)
  claim adjustments_cancel(households)

  prove households.sum(household => household.metered_share.units)
    == total_cents(sheet.metered.area_parts) + total_cents(sheet.metered.meter_parts)
  prove households.sum(household => household.for_neighbors.units) == 0
  prove households.sum(household => household.for_exposure.units) == 0
  prove households.sum(household => household.adjustment.units) == 0

  limits_add_up(households)
}

spec fn Worksheet.wants_both_charges(self) -> Bool {
  @for_neighbors.size == @limited.wanted.size
    and @for_exposure.size == @limited.wanted.size
    and every at, amount in @limited.wanted {
      amount.units == @for_neighbors[at].units + @for_exposure[at].units
    }
}

proof fn limits_add_up(households: [Household]) {
  require rows_add_up(households)
  claim households.sum(household => household.for_limits.units)
    == households.sum(household => household.adjustment.units)
      - households.sum(household => household.for_neighbors.units)
      - households.sum(household => household.for_exposure.units)
}

proof fn limits_are_shown(households: [Household], sheet: Worksheet, building: Building) {
  spec cap = building.rules.cap
  spec limited = sheet.limited
  spec settled = sheet.settled

  require sheet.has_money_in(households), sheet.wants_both_charges()
  require sheet.metered.divide_up(building.bill)
  require limited.is_for(sheet.metered, cap), settled.is_for(limited, sheet.metered)
  require if has_no_minimum(building.rules) { settled.changes_nothing_in(limited) }

  claim every household in households {
    is_within(cap, household.adjustment.units, household.metered_share.units)
      and 0 <= household.area_part <= household.final_share
  }

  claim shows_agreed_caps(households, cap)
  claim cuts_only_at_a_limit(households, cap)
  claim cap_only_shrinks(households)
  claim if has_no_minimum(building.rules) { limits_only_shrink(households) }
  claim if has_no_minimum(building.rules) { cap_cuts_only_if_exceeded(households) }
  claim if has_no_minimum(building.rules) { shows_no_minimum(households) }

  prove every household in households {
    is_within(cap, household.adjustment.units, household.metered_share.units)
      and is_within(cap, wanted_cents(household), household.metered_share.units)
        == (-household.cap.units <= wanted_cents(household) <= household.cap.units)
  }

  prove if households.all(household => has_room(cap, household)) {
    settled.adjustments == limited.wanted
  } by {
    prove every at, amount in limited.wanted {
      max(settled.needs[at].units, -sheet.metered.meter_parts[at].units) <= amount.units
        and -limited.caps[at].credit <= amount <= limited.caps[at].charge
    }
  }
}

proof fn minimum_is_shown(households: [Household], sheet: Worksheet, building: Building) {
  spec limited = sheet.limited
  spec settled = sheet.settled

  require sheet.has_money_in(households), sheet.wants_both_charges()
  require limited.is_for(sheet.metered, building.rules.cap)
  require settled.is_for(limited, sheet.metered), settled.is_applied_to(limited, sheet.metered)
  require is_portion_by_area(
    in_cents(settled.minimums),
    building.rules.minimum_percent else 0,
    building,
  )

  claim follows_the_steps(households, in_cents(limited.before_cap), in_cents(limited.after_cap))
  claim has_minimums(households, building)
  claim meets_minimums_with_no_cap(households)
  claim meets_minimums_under_cap(households)

  meter_parts = sheet.metered.meter_parts
  least_uncapped = adjusting.held_to_meter_parts(settled.needs, meter_parts)
  least = minimum.nearest_cents(settled.needs, settled.uncapped, limited.caps)
  prove households.map(household => household.minimum_share.units) == in_cents(settled.minimums)
  prove households.map(household => household.uncapped.units) == in_cents(settled.uncapped)
  prove households.map(household => household.adjustment.units) == in_cents(settled.adjustments)
  prove households.map(household => needed_cents(household)) == in_cents(settled.needs)
  prove households.map(household => held_wanted_cents(household))
    == adjusting.held_to_meter_parts(limited.wanted, meter_parts)
  prove households.map(household => held_uncapped_cents(household))
    == capping.held_cents(settled.uncapped, limited.caps)
  prove held_to_caps(in_cents(limited.before_cap), households)
    == capping.held_cents(limited.before_cap, limited.caps)
  prove households.map(household => -meter_cents(household))
    == adjusting.least_with_no_cap(meter_parts)
  prove households.map(household => max(max(wanted_cents(household), needed_cents(household)), 0))
    == adjusting.most_with_no_cap(limited.wanted, settled.needs)
  prove households.map(household => least_uncapped_cents(household)) == least_uncapped
  prove households.map(household => least_cents(household)) == least
  prove households.sum(household => least_uncapped_cents(household)) == least_uncapped.sum()
  prove households.sum(household => least_cents(household)) == least.sum()
  prove every at, household in households {
    least_uncapped_cents(household) == least_uncapped[at] and least_cents(household) == least[at]
  }
}

spec fn lists_estimates(
  estimates: [Estimate],
  readings: [meters.Reading],
  months: [Month],
) -> Bool {
  months.size == readings.size
    and estimates.map(estimate => estimate.month)
      == range_list(0, readings.size)
        .filter(at => readings[at].is_estimate)
        .map(at => months[at].month)
    and estimates.sum(estimate => estimate.kwh.units)
      == readings.sum(reading => if reading.is_estimate { reading.kwh.units } else { 0 })
    and if readings.all(reading => not reading.is_estimate or reading.kwh >= 0) {
      estimates.all(estimate => estimate.kwh >= 0)
    }
}

// Each estimate is the one that was made for its month.
spec fn are_among(estimates: [Estimate], readings: [meters.Reading], months: [Month]) -> Bool {
  months.size == readings.size and every estimate in estimates {
    any at, reading in readings {
      reading.is_estimate and reading.kwh == estimate.kwh and months[at].month == estimate.month
    }
  }
}

proof fn accounts_for_readings(
  household: Household,
  readings: [meters.Reading],
  given: [MonthlyHeat?],
  months: [Month],
) {
  require meters.is_faithful(readings, given),
    lists_estimates(household.estimates, readings, months)
  require household.metered_kwh.units == readings.sum(reading => reading.kwh.units)
  claim is_accounted_for(household, given, months)
}
