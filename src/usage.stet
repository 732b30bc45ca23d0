// Works out the heat that each of an apartment's occupants had, by their days in each month.
import ./building { Apartment, Building }
import ./calendar { Calendar, Occupancy }
import ./meters { Reading }
import ./season { Demand }
import ./shares
import ./units { Conductance, Kwh, units_per_watt_hour }
import ./walls

// One occupant's part of their apartment's days and heat.
pub data Usage { days: Int, metered: Kwh, drawn: Kwh, sheltered: Kwh }

// A wall as one apartment sees it. `neighbor` is a position among the building's apartments.
data Side { neighbor: Size, w_per_k: Conductance }

// What's known of one wall's temperatures over one occupant's hours in the heating months.
data Comparison {
  measured_hours: Int = 0,
  gap_hours: Int = 0,
  colder_by: Int = 0,  // The measured hours times how much warmer the neighbor was, in hundredths.
}

// Returns a list for each apartment of a valid building, with the usage of each occupant and then
// of any vacancy. It's empty for an apartment that isn't split.
pub fn by_apartment(
  building: Building,
  demands: [Demand],
  readings: [List<Reading>],
  sheltered: [Kwh],
) -> List<List<Usage>> {
  require readings.size == building.apartments.size, sheltered.size == building.apartments.size
  claim result.size == building.apartments.size
  claim every at, apartment in building.apartments {
    if apartment.occupants is some(occupants) {
      calendar.are_days_of(
        result[at].map(own => own.days),
        occupants,
        building.months.map(entry => entry.month),
      ) and has_all_heat(result[at], readings[at].sum(reading => reading.kwh.units), sheltered[at])
    } else {
      result[at].is_empty()
    }
  }

  claim every at, apartment in building.apartments {
    if apartment.occupants is not none and building.months.size > 0 { result[at].size > 0 }
  }

  apartments = building.apartments
  if apartments.all(apartment => apartment.occupants is none) {
    return List.filled(apartments.size, List<Usage>())
  }

  billed = Calendar(building.months)
  sides = sides_of(building)
  List.filled_by(apartments.size, at => {
    occupants = apartments[at].occupants else return List<Usage>()
    occupancy = billed.occupancy(occupants)
    proof calendar.order_is_ignored(occupancy.days, occupants, billed, building.months)
    drawn = drawn_by(apartments[at], sides[at], apartments, demands, occupancy)
    usages_of(occupancy, readings[at], drawn, sheltered[at], demands)
  })
}

fn usages_of(
  occupancy: Occupancy,
  readings: [Reading],
  drawn: [Kwh],
  sheltered: Kwh,
  demands: [Demand],
) -> List<Usage> {
  claim result.map(own => own.days) == occupancy.days
  claim has_all_heat(result, readings.sum(reading => reading.kwh.units), sheltered)

  metered = split_readings(readings, occupancy)
  saved = split_shelter(sheltered, demands, occupancy)
  List.filled_by(occupancy.days.size, who => Usage {
    days: occupancy.days[who],
    metered: metered[who],
    drawn: drawn[who],
    sheltered: saved[who],
  })
}

fn split_readings(readings: [Reading], occupancy: Occupancy) -> List<Kwh> {
  claim result.size == occupancy.days.size
  claim result.sum(kwh => kwh.units) == readings.sum(reading => reading.kwh.units)
  claim every kwh in result { kwh >= 0 }

  var metered = List.filled(occupancy.days.size, Kwh(0))
  for month, reading in readings {
    stays = occupancy.months[month]
    parts = shares.split(reading.kwh, stays.map(stay => Int(stay.days)))
    for at, part in parts { metered[stays[at].who] += part }
  }

  metered
}

fn split_shelter(saved: Kwh, demands: [Demand], occupancy: Occupancy) -> List<Kwh> {
  claim result.size == occupancy.days.size
  claim result.sum(kwh => kwh.units) == saved.units
  claim every kwh in result { min(saved, 0) <= kwh <= max(saved, 0) }

  // This covers a bill with no heating months, which has no degree-hours to go by.
  if saved == 0 { return List.filled(occupancy.days.size, saved) }

  var degree_hours = List.filled(occupancy.days.size, 0)
  for month, demand in demands {
    if demand.hours == 0 { continue }

    degrees = demand.degree_hours / demand.hours
    for stay in occupancy.months[month] { degree_hours[stay.who] += degrees * 24 * stay.days }
  }

  parts = shares.split(saved.abs(), degree_hours)
  if saved > 0 { parts } else { parts.map(part => -part) }
}

// Returns the walls of each apartment.
fn sides_of(building: Building) -> List<List<Side>> {
  positions = walls.positions_of(building.walls, building.apartments)
  var sides = List.filled(building.apartments.size, List<Side>())
  for at, wall in building.walls {
    (first, second) = positions[at]
    sides[first].push(Side { neighbor: second, w_per_k: wall.w_per_k })
    sides[second].push(Side { neighbor: first, w_per_k: wall.w_per_k })
  }

  sides
}

fn drawn_by(
  home: Apartment,
  sides: [Side],
  apartments: [Apartment],
  demands: [Demand],
  occupancy: Occupancy,
) -> List<Kwh> {
  var drawn = List.filled(occupancy.days.size, Kwh(0))
  for side in sides {
    comparisons = compare(home, apartments[side.neighbor], demands, occupancy)
    for who, kwh in drawn_through(side.w_per_k, comparisons) { drawn[who] += kwh }
  }

  drawn
}

fn compare(
  home: Apartment,
  neighbor: Apartment,
  demands: [Demand],
  occupancy: Occupancy,
) -> List<Comparison> {
  var comparisons = List.filled(occupancy.days.size, Comparison {})
  for month, demand in demands {
    if demand.hours == 0 { continue }

    for stay in occupancy.months[month] {
      hours = 24 * stay.days
      edit comparison = comparisons[stay.who]
      if home.indoor_c[month] is some(here) and neighbor.indoor_c[month] is some(there) {
        comparison.measured_hours += hours
        comparison.colder_by += (there - here).units * hours
      } else {
        comparison.gap_hours += hours
      }
    }
  }

  comparisons
}

// Returns the heat that each occupant drew through one wall. A gap takes the wall's mean difference
// over everyone's measured hours, which is the one that its transfer uses.
fn drawn_through(wall: Conductance, comparisons: [Comparison]) -> List<Kwh> {
  measured_hours = i128(comparisons.sum(comparison => comparison.measured_hours))
  colder_by = i128(comparisons.sum(comparison => comparison.colder_by))
  if measured_hours == 0 { return List.filled(comparisons.size, Kwh(0)) }

  comparisons.map(own => {
    // To round just once, this is left as a fraction over `measured_hours`.
    degree_hours = own.colder_by * measured_hours + own.gap_hours * colder_by
    watt_hours = degree_hours.mul_div(wall.units, measured_hours * units_per_watt_hour, :half_even)
      else panic("the ranges of conductances and temperatures keep this within 128 bits")
    Kwh.units(Int(watt_hours))
  })
}

// No heat that was metered or saved is lost or made up, and each part keeps the sign of the whole.
pub spec fn has_all_heat(usages: [Usage], metered: Int, sheltered: Kwh) -> Bool {
  usages.sum(own => own.metered.units) == metered
    and usages.sum(own => own.sheltered.units) == sheltered.units
    and every own in usages {
      own.metered >= 0 and min(sheltered, 0) <= own.sheltered <= max(sheltered, 0)
    }
}
