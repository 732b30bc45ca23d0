// Allows for corners and top floors, which lose more heat outdoors than the apartments they
// shelter.
import ./building { Apartment }
import ./season { Demand }
import ./shares
import ./units { Kwh, WattsPerKelvin, units_per_watt_hour }

// Returns the heat that each apartment saves by being more sheltered than the building's average
// for its floor area. It's negative for an exposed one. This assumes the agreed comfort
// temperature, so a household can't raise its allowance by turning its heating up.
pub fn heat_saved(apartments: [Apartment], demands: [Demand]) -> List<Kwh> {
  claim result.size == apartments.size
  claim result.sum(heat => heat.units) == 0

  outside = apartments.sum(apartment => WattsPerKelvin(apartment.outside_w_per_k))
  average = shares.split(outside, apartments.map(apartment => apartment.area_m2.units))
  shelter =
    List.filled_by(apartments.size, at => (average[at] - apartments[at].outside_w_per_k).units)

  degree_hours = demands.sum(demand => Int(demand.degree_hours))
  watt_hours = shelter
      .sum(amount => max(amount, 0))
      .mul_div(degree_hours, units_per_watt_hour, :half_even)
    else panic("the building's total conductance was validated")
  shares.balance(shelter, Kwh.units(watt_hours))
}
