// The library's entry point, which divides a building's bill among its households.
import json { Json }
import ./building { Building }
import ./shares
import ./units { Kwh, Money, portion_of }

pub data Statement is Json { bill: Money, households: List<Household> }

pub data Household is Json {
  name: Text,
  metered_kwh: Kwh,
  area_part: Money,
  metered_share: Money,  // The area's part and the meter's part together.
}

// Returns a household for each apartment, in the same order, or fails with a building.Problem.
pub fn divide(building: Building) -> Statement {
  claim if succeeds {
    result.households.sum(household => household.metered_share.units) == building.bill.units
  }

  building.validate()
  areas = building.apartments.map(apartment => apartment.area_m2.units)
  metered = building.apartments.map(apartment => apartment.heat_kwh.sum(heat => Kwh(heat)))

  area_cost = portion_of(building.bill, building.rules.area_percent, :half_even)
  heat_cost = building.bill - area_cost
  area_parts = shares.split(area_cost, areas)

  // If no meter moved, there's still a bill to pay, and only floor area to go by.
  heat_weights = if metered.any(heat => heat > 0) { metered.map(heat => heat.units) } else { areas }
  heat_parts = shares.split(heat_cost, heat_weights)

  households = List.filled_by(building.apartments.size, at => Household {
    name: building.apartments[at].name,
    metered_kwh: metered[at],
    area_part: area_parts[at],
    metered_share: area_parts[at] + heat_parts[at],
  })

  Statement { bill: building.bill, households }
}
