// Allows for corners and top floors, which lose more heat outdoors than the apartments they
// shelter.
import ./building { Apartment }
import ./season { Demand }
import ./shares
import ./units { Kwh, WattsPerKelvin, units_per_watt_hour }

// Returns the heat that each apartment saves by being more sheltered than the building's average
// for its floor area. It's negative for an exposed one. This assumes the agreed comfort
// temperature, so a household can't raise its allowance by turning its heating up.
pub fn heat_saved(apartments: [Apartment], demands: [Demand]) -> List<Kwh> {
  claim result.size == apartments.size
  claim result.sum(heat => heat.units) == 0
  claim every at, apartment in apartments { is_on_its_side(result[at], apartment, apartments) }

  outside = apartments.sum(apartment => WattsPerKelvin(apartment.outside_w_per_k))
  average = shares.split(outside, apartments.map(apartment => apartment.area_m2.units))
  shelter =
    List.filled_by(apartments.size, at => (average[at] - apartments[at].outside_w_per_k).units)

  prove every at, apartment in apartments {
    (excess_loss(apartment, apartments) < 0 or shelter[at] <= 0)
      and (excess_loss(apartment, apartments) > 0 or shelter[at] >= 0)
  }

  degree_hours = season.total_degree_hours(demands)
  watt_hours = shelter
      .sum(amount => max(amount, 0))
      .mul_div(degree_hours, units_per_watt_hour, :half_even)
    else panic("the building's total conductance was validated")
  shares.balance(shelter, Kwh.units(watt_hours))
}

// Only an apartment that's more sheltered than the average owes, and only a more exposed one is
// owed.
pub spec fn is_on_its_side(saved: Kwh, apartment: Apartment, apartments: [Apartment]) -> Bool {
  (saved <= 0 or excess_loss(apartment, apartments) < 0)
    and (saved >= 0 or excess_loss(apartment, apartments) > 0)
}

// This is positive if the apartment has more outside W/K for its floor area than the building has.
spec fn excess_loss(apartment: Apartment, apartments: [Apartment]) -> Int {
  apartment.outside_w_per_k.units * apartments.sum(each => each.area_m2.units)
    - apartments.sum(each => each.outside_w_per_k.units) * apartment.area_m2.units
}
