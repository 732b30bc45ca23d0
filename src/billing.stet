// The library's entry point, which divides a building's bill among its households.
import json { Json }
import time { YearMonth }
import ./building { Building, Month }
import ./meters
import ./season
import ./shares
import ./units { Kwh, Money, portion_of }
import ./walls { Transfer }

pub data Statement is Json {
  bill: Money,
  households: List<Household>,  // One for each apartment, in the same order.
  transfers: List<Transfer>,    // One for each wall, in the same order.
}

pub data Household is Json {
  name: Text,
  metered_kwh: Kwh,  // This includes the estimates.
  estimates: List<Estimate>,
  drawn_kwh: Kwh,  // From the neighbors. It's negative for a household that warmed them.
  area_part: Money,
  metered_share: Money,  // The area's part and the meter's part together.
}

// Stands in for a month's missing meter reading.
pub data Estimate is Json { month: YearMonth, kwh: Kwh }

// Divides the bill, or fails with a building.Problem.
pub fn divide(building: Building) -> Statement {
  claim if succeeds {
    result.households.sum(household => household.metered_share.units) == building.bill.units
  }

  claim if succeeds {
    every household in result.households {
      household.drawn_kwh.units == walls.net_drawn(result.transfers, household.name)
    }
  }

  claim if succeeds {
    result.transfers.size == building.walls.size and every at, wall in building.walls {
      if walls.is_level(wall, building.apartments) { result.transfers[at].kwh == 0 }
    }
  }

  building.validate()
  areas = building.apartments.map(apartment => apartment.area_m2.units)
  demands = season.demands(building.months, building.rules)
  readings = meters.fill_gaps(building.apartments, demands)
  metered = readings.map(months => months.sum(reading => reading.kwh))
  transfers = walls.transfers(building.walls, building.apartments, demands)
  drawn = walls.heat_drawn(building.apartments, transfers)

  area_cost = portion_of(building.bill, building.rules.area_percent, :half_even)
  heat_cost = building.bill - area_cost
  area_parts = shares.split(area_cost, areas)

  // If no meter moved, there's still a bill to pay, and only floor area to go by.
  heat_weights = if metered.any(heat => heat > 0) { metered.map(heat => heat.units) } else { areas }
  heat_parts = shares.split(heat_cost, heat_weights)

  households = List.filled_by(building.apartments.size, at => Household {
    name: building.apartments[at].name,
    metered_kwh: metered[at],
    estimates: estimates_among(readings[at], building.months),
    drawn_kwh: drawn[at],
    area_part: area_parts[at],
    metered_share: area_parts[at] + heat_parts[at],
  })

  Statement { bill: building.bill, households, transfers }
}

fn estimates_among(readings: [meters.Reading], months: [Month]) -> List<Estimate> {
  var estimates = List<Estimate>()
  for at, reading in readings {
    if reading.is_estimate {
      estimates.push(Estimate { month: months[at].month, kwh: reading.kwh })
    }
  }

  estimates
}
