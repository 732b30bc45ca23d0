// Estimates the heat that passes between apartments in the heating months.
import json { Json }
import ./building { Apartment, Wall, has_distinct_names, has_name }
import ./season { Demand }
import ./units { Conductance, Kwh, is_nearest, units_per_watt_hour }

// The heat that passed through one wall over the season. It's a single number, which is credited to
// `from` and debited to `to`.
pub data Transfer is Json { from: Text, to: Text, kwh: Kwh where it >= 0, basis: Basis }

// Whether both temperatures were known in all of the heating months, in some, or in none, or else
// that the bill has no heating months.
pub type Basis = measured | estimated | unknown | no_heating_months

// Returns a transfer for each wall of a valid building, in the same order.
pub fn transfers(walls: [Wall], apartments: [Apartment], demands: [Demand]) -> List<Transfer> {
  claim result.size == walls.size
  claim every at, wall in walls { joins(result[at], wall.between.0, wall.between.1) }
  claim every at, wall in walls {
    if is_level(wall, apartments) { result[at].kwh == 0 }
  }

  claim if has_distinct_names(apartments) {
    every at, wall in walls {
      is_walls_flow(result[at], wall, apartments, hours_of(demands))
    }
  }

  claim if has_distinct_names(apartments) {
    every transfer in result { not is_uphill(transfer, apartments) }
  }

  positions = positions_of(walls, apartments)
  List.filled_by(walls.size, at => {
    (first, second) = positions[at]
    transfer(apartments[first], apartments[second], walls[at].w_per_k, demands)
  })
}

// Returns, for each wall of a valid building, where its two apartments are among the others.
pub fn positions_of(walls: [Wall], apartments: [Apartment]) -> List<(Size, Size)> {
  claim result.size == walls.size
  claim every at, wall in walls {
    (first, second) = result[at]
    first < apartments.size
      and second < apartments.size
      and apartments[first].name == wall.between.0
      and apartments[second].name == wall.between.1
  }

  var by_name = Map<Text, Size>()
  for at, apartment in apartments {
    invariant every name, position in by_name {
      position < at and apartments[position].name == name
    }

    by_name[apartment.name] = at
  }

  walls.map(wall => {
    first = by_name.get(wall.between.0) else panic("the walls were validated")
    second = by_name.get(wall.between.1) else panic("the walls were validated")
    (first, second)
  })
}

// Heat is conductance times temperature difference times time. Where either temperature is missing,
// the difference is taken to be its mean over the other heating months. Filling in the difference,
// and not each temperature, means that a gap can't invent a flow between two equally warm homes.
fn transfer(first: Apartment, second: Apartment, wall: Conductance, demands: [Demand]) -> Transfer {
  claim joins(result, first.name, second.name)
  claim if are_equally_warm(first, second) { result.kwh == 0 }
  claim if first.name != second.name { is_flow(result, first, second, wall, hours_of(demands)) }
  claim if result.kwh > 0 and first.name != second.name {
    if result.from == first.name {
      was_ever_warmer(first, second)
    } else {
      was_ever_warmer(second, first)
    }
  }

  spec hours = hours_of(demands)
  var heating_hours = 0, measured_hours = 0, degree_hours = 0
  for at, demand in demands {
    invariant if are_equally_warm(first, second) { degree_hours == 0 }
    invariant if degree_hours > 0 { was_ever_warmer(first, second) }
    invariant if degree_hours < 0 { was_ever_warmer(second, first) }
    invariant heating_hours == hours[..at].sum()
    invariant measured_hours == hours_compared(first, second, hours[..at])
    invariant degree_hours == warmer_by(first, second, hours[..at])

    heating_hours += demand.hours
    if first.indoor_c[at] is some(here) and second.indoor_c[at] is some(there) {
      measured_hours += demand.hours
      degree_hours += (here - there).units * demand.hours
    }
  }

  (from, to) = if degree_hours >= 0 { (first.name, second.name) } else { (second.name, first.name) }
  basis = basis_of(measured_hours, heating_hours)
  if measured_hours == 0 { return Transfer { from, to, kwh: 0, basis } }

  watt_hours = (i128(wall.units) * degree_hours.abs()).mul_div(
    heating_hours,
    i128(measured_hours) * units_per_watt_hour,
    :half_even,
  ) else panic("the ranges of conductances and temperatures keep this within 128 bits")
  Transfer { from, to, kwh: Kwh.units(Int(watt_hours)), basis }
}

fn basis_of(measured_hours: Int, heating_hours: Int) -> Basis {
  if heating_hours == 0 { return :no_heating_months }
  if measured_hours == heating_hours { return :measured }
  if measured_hours > 0 { :estimated } else { :unknown }
}

// Returns the heat that each apartment drew from its neighbors, less what it gave them.
pub fn heat_drawn(apartments: [Apartment], transfers: [Transfer]) -> List<Kwh> {
  claim result.size == apartments.size
  claim every at, apartment in apartments {
    result[at].units == net_drawn(transfers, apartment.name)
  }

  claim if has_distinct_names(apartments) and are_inside(transfers, apartments) {
    result.sum(heat => heat.units) == 0
  }

  var drawn = Map<Text, Kwh>()
  for at, transfer in transfers {
    invariant every name: Text {
      (drawn.get(name) else 0).units == net_drawn(transfers[..at], name)
    }

    drawn.get_or_insert(transfer.to, 0) += transfer.kwh
    drawn.get_or_insert(transfer.from, 0) -= transfer.kwh
  }

  prove if has_distinct_names(apartments) and are_inside(transfers, apartments) {
    apartments.sum(apartment => net_drawn(transfers, apartment.name)) == 0
  } by {
    drawn_heat_cancels(apartments, transfers)
  }

  apartments.map(apartment => drawn.get(apartment.name) else 0)
}

// The watt-hours that came to an apartment, less those that left it.
pub spec fn net_drawn(transfers: [Transfer], name: Str) -> Int {
  transfers.sum(transfer => if transfer.to == name { transfer.kwh.units } else { 0 })
    - transfers.sum(transfer => if transfer.from == name { transfer.kwh.units } else { 0 })
}

// Both ends of every transfer are among the apartments.
pub spec fn are_inside(transfers: [Transfer], apartments: [Apartment]) -> Bool {
  every transfer in transfers {
    has_name(apartments, transfer.from) and has_name(apartments, transfer.to)
  }
}

// The transfer is between the two apartments, in either direction.
pub spec fn joins(transfer: Transfer, first: Str, second: Str) -> Bool {
  (transfer.from == first and transfer.to == second)
    or (transfer.from == second and transfer.to == first)
}

// The apartments on the wall's two sides are equally warm.
pub spec fn is_level(wall: Wall, apartments: [Apartment]) -> Bool {
  every first in apartments {
    every second in apartments {
      if first.name == wall.between.0 and second.name == wall.between.1 {
        are_equally_warm(first, second)
      }
    }
  }
}

// The temperatures are equal in every month that has both.
spec fn are_equally_warm(first: Apartment, second: Apartment) -> Bool {
  every at in 0..min(first.indoor_c.size, second.indoor_c.size) {
    if first.indoor_c[at] is some(here) and second.indoor_c[at] is some(there) { here == there }
  }
}

// Heat went to a neighbor from an apartment that was never the warmer of the two.
pub spec fn is_uphill(transfer: Transfer, apartments: [Apartment]) -> Bool {
  transfer.kwh > 0 and transfer.from != transfer.to and any from in apartments {
    any to in apartments {
      from.name == transfer.from and to.name == transfer.to and not was_ever_warmer(from, to)
    }
  }
}

spec fn was_ever_warmer(first: Apartment, second: Apartment) -> Bool {
  any at in 0..min(first.indoor_c.size, second.indoor_c.size) {
    first.indoor_c[at] is some(here) and second.indoor_c[at] is some(there) and here > there
  }
}

// The transfer is the flow between the two apartments that the wall names.
pub spec fn is_walls_flow(
  transfer: Transfer,
  wall: Wall,
  apartments: [Apartment],
  hours: [Int],
) -> Bool {
  every first in apartments {
    every second in apartments {
      if first.name == wall.between.0
          and second.name == wall.between.1
          and first.name != second.name {
        is_flow(transfer, first, second, wall.w_per_k, hours)
      }
    }
  }
}

// To the nearest watt-hour, what the first side sent is the conductance, times how much warmer it
// was on average, times all of the heating hours. The basis says how many of them were measured.
spec fn is_flow(
  transfer: Transfer,
  first: Apartment,
  second: Apartment,
  wall: Conductance,
  hours: [Int],
) -> Bool {
  compared = hours_compared(first, second, hours)
  is_basis = match transfer.basis {
    :measured => 0 < compared == hours.sum()
    :estimated => 0 < compared < hours.sum()
    :unknown => 0 == compared < hours.sum()
    :no_heating_months => hours.sum() == 0
  }

  // A conductance is in millionths, and a temperature in hundredths.
  is_basis
    and if compared == 0 {
      transfer.kwh == 0
    } else {
      is_nearest(
        sent_by(transfer, first.name),
        wall.units * warmer_by(first, second, hours) * hours.sum(),
        compared * 1_000_000 * 100,
      )
    }
}

// The watt-hours that left one side of the wall. They're negative if heat came to it.
pub spec fn sent_by(transfer: Transfer, name: Str) -> Int {
  if transfer.from == name { transfer.kwh.units } else { -transfer.kwh.units }
}

// The hours of the months in which both temperatures were measured.
spec fn hours_compared(first: Apartment, second: Apartment, hours: [Int]) -> Int {
  range_list(0, hours.size)
    .sum(at => if difference(first, second, at) is none { 0 } else { hours[at] })
}

// Those hours times how much warmer the first side was.
spec fn warmer_by(first: Apartment, second: Apartment, hours: [Int]) -> Int {
  range_list(0, hours.size).sum(at => (difference(first, second, at) else 0) * hours[at])
}

spec fn difference(first: Apartment, second: Apartment, month: Int) -> Int? {
  if 0 <= month < min(first.indoor_c.size, second.indoor_c.size)
      and first.indoor_c[month] is some(here)
      and second.indoor_c[month] is some(there) {
    here.units - there.units
  } else {
    none
  }
}

pub spec fn hours_of(demands: [Demand]) -> [Int] { demands.map(demand => demand.hours) }

proof fn drawn_heat_cancels(apartments: [Apartment], transfers: [Transfer]) {
  require has_distinct_names(apartments), are_inside(transfers, apartments)
  claim apartments.sum(apartment => net_drawn(transfers, apartment.name)) == 0

  if transfers.last() is some(last) {
    earlier = transfers[..transfers.size - 1]
    drawn_heat_cancels(apartments, earlier)

    // The last transfer adds to one apartment just what it takes from another.
    prove every apartment in apartments {
      net_drawn(transfers, apartment.name)
        == net_drawn(earlier, apartment.name)
          + (if apartment.name == last.to { last.kwh.units } else { 0 })
          - (if apartment.name == last.from { last.kwh.units } else { 0 })
    }
  }
}
