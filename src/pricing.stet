// Turns heat that's owed between households into money.
import ./shares { is_scaled, positive_sum }
import ./units { Kwh, Money, Portion, is_nearest }

// The price of heat is what the meters' part of the bill came to for each kWh on the meters. It's
// kept as a fraction, so that it isn't rounded.
pub data Price { cost: Money where it >= 0, metered: Kwh where it >= 0 }

// Returns what each household owes for a portion of its heat, where the heat adds up to zero and a
// negative amount is a credit.
pub fn Price.charges_for(self, heat: [Kwh], portion: Portion) -> List<Money> {
  claim result.size == heat.size
  claim result.sum(amount => amount.units) == 0
  claim every at, kwh in heat {
    if kwh > 0 { result[at] >= 0 } else if kwh < 0 { result[at] <= 0 } else { result[at] == 0 }
  }

  claim if @metered == 0 { result.all(amount => amount == 0) }
  claim is_priced(
    result.map(amount => amount.units),
    heat.map(kwh => kwh.units),
    portion,
    @cost.units,
    @metered.units,
  )

  // Households can't have passed on more bought heat than they bought. The rest was the sun's.
  moved = min(heat.sum(kwh => max(kwh, 0)), @metered)
  shares.balance(heat.map(kwh => kwh.units), @worth_of(moved, portion))
}

fn Price.worth_of(self, heat: Kwh, portion: Portion) -> Money {
  require 0 <= heat <= @metered
  claim if @metered == 0 {
    result == 0
  } else {
    is_nearest(result.units, @cost.units * heat.units * portion.units, @metered.units * 100_00)
  }

  if heat == 0 { return 0 }

  cents = i128(@cost.units)
      .mul_div(i128(heat.units) * portion.units, i128(@metered.units) * 100_00, :half_even)
    else panic("a part of the heat is worth at most the whole cost")
  Money.units(Int(cents))
}

// The charges together are, to the nearest cent, the portion of what the heat that moved is worth
// at `cost` for all that was `metered`. No more heat counts than that. Each household's charge or
// credit is in proportion to its heat.
pub spec fn is_priced(
  cents: [Int],
  heat: [Int],
  portion: Portion,
  cost: Int,
  metered: Int,
) -> Bool {
  charged = positive_sum(cents)
  is_scaled(cents, heat, charged)
    and if metered == 0 {
      charged == 0
    } else {
      is_nearest(charged, cost * min(positive_sum(heat), metered) * portion.units, metered * 100_00)
    }
}
