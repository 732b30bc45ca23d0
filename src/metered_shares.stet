// Divides the bill by floor area and by the meters, before any adjustment.
import ./building { Building }
import ./pricing { Price }
import ./shares { is_share }
import ./units { Kwh, Money, Portion, in_cents, is_nearest, portion_of, total_cents }

// Each household's metered share is its area part and its meter's part together.
pub data MeteredShares { area_parts: List<Money>, meter_parts: List<Money>, price: Price }

// `metered` is each apartment's heat, including any estimates.
pub fn of(building: Building, metered: [Kwh]) -> MeteredShares {
  require metered.size == building.apartments.size
  claim result.divide_up(building.bill) and result.follow(building, metered)

  area_parts = portion_by_area(building, building.rules.area_percent)
  price = Price { cost: building.bill - area_parts.sum(), metered: metered.sum() }

  // If no meter moved, there's still a bill to pay, and only floor area to go by.
  meter_parts = if price.metered > 0 {
    shares.split(price.cost, metered.map(kwh => kwh.units))
  } else {
    split_by_area(price.cost, building)
  }

  prove metered.map(kwh => kwh.units).sum() == price.metered.units
  MeteredShares { area_parts, meter_parts, price }
}

// Rounds a portion of the bill to the cent, and splits it by floor area.
pub fn portion_by_area(building: Building, portion: Portion) -> List<Money> {
  claim result.size == building.apartments.size
  claim total_cents(result) <= building.bill.units and every part in result { part >= 0 }
  claim is_portion_by_area(in_cents(result), portion, building)
  claim if portion == 0 {
    every part in result { part == 0 }
  }

  split_by_area(portion_of(building.bill, portion, :half_even), building)
}

fn split_by_area(total: Money, building: Building) -> List<Money> {
  shares.split(total, building.apartments.map(apartment => apartment.area_m2.units))
}

// The parts add up to the bill, and none is negative.
pub spec fn MeteredShares.divide_up(self, bill: Money) -> Bool {
  @area_parts.size == @meter_parts.size
    and total_cents(@area_parts) + total_cents(@meter_parts) == bill.units
    and total_cents(@meter_parts) == @price.cost.units
    and every at, part in @area_parts { part >= 0 and @meter_parts[at] >= 0 }
}

// The parts are the ones that the owners' rules and the meters give.
pub spec fn MeteredShares.follow(self, building: Building, metered: [Kwh]) -> Bool {
  watt_hours = metered.map(kwh => kwh.units)
  @area_parts.size == metered.size
    and @price.metered.units == watt_hours.sum()
    and is_portion_by_area(in_cents(@area_parts), building.rules.area_percent, building)
    and goes_by_meters(in_cents(@meter_parts), @price.cost.units, watt_hours, building)
}

// The amounts add up to that portion of the bill, to the nearest cent, and go by floor area.
pub spec fn is_portion_by_area(cents: [Int], portion: Portion, building: Building) -> Bool {
  is_nearest(cents.sum(), building.bill.units * portion.units, 100_00)
    and goes_by_area(cents, cents.sum(), building)
}

// The total goes by the meters, or by floor area if none moved.
pub spec fn goes_by_meters(
  cents: [Int],
  total: Int,
  watt_hours: [Int],
  building: Building,
) -> Bool {
  if watt_hours.sum() == 0 { return goes_by_area(cents, total, building) }
  cents.size == watt_hours.size
    and every at, own in watt_hours { is_share(cents[at], total, own, watt_hours.sum()) }
}

pub spec fn goes_by_area(cents: [Int], total: Int, building: Building) -> Bool {
  areas = building.apartments.map(apartment => apartment.area_m2.units)
  cents.size == areas.size
    and every at, area in areas { is_share(cents[at], total, area, areas.sum()) }
}
