// Holds the adjustments within their limits, while keeping their sum at zero, or for an apartment's
// occupants at its own adjustment.
import ./shares { is_scaled, is_share, negative_sum, positive_sum }
import ./units { Money }

// The most that one household may be charged, and the most that it may be credited.
pub data Limit { charge: Money where it >= 0, credit: Money where it >= 0 }

// Cuts each adjustment back to its limit. That can leave more to pay out than there is to collect,
// or the reverse, so the larger side then shrinks in proportion until the two match.
pub fn apply(wanted: [Money], limits: [Limit]) -> List<Money> {
  require limits.size == wanted.size
  claim result.size == wanted.size
  claim result.sum(amount => amount.units) == 0
  claim every at, limit in limits { -limit.credit <= result[at] <= limit.charge }
  claim every at, amount in wanted { min(amount, 0) <= result[at] <= max(amount, 0) }

  // Refusing every adjustment would meet the claims above, but not this one.
  claim if wanted.sum(amount => amount.units) == 0
      and every at, limit in limits { -limit.credit <= wanted[at] <= limit.charge } {
    result == wanted
  }

  // Once someone is over a limit, no more is cut than it takes to make the two sides match.
  claim is_matched(result.map(amount => amount.units), held_cents(wanted, limits))
  claim if held_cents(wanted, limits).sum() <= 0 {
    every at, cents in held_cents(wanted, limits) { result[at].units >= cents }
  }

  claim if held_cents(wanted, limits).sum() >= 0 {
    every at, cents in held_cents(wanted, limits) { result[at].units <= cents }
  }

  held = List.filled_by(wanted.size, at => wanted[at].clamp(-limits[at].credit, limits[at].charge))
  prove held.map(amount => amount.units) == held_cents(wanted, limits)
  prove held.sum(amount => amount.units)
    == positive_sum(held_cents(wanted, limits)) - negative_sum(held_cents(wanted, limits))
  if held.sum(amount => amount.units) == 0 { return held }

  cents = held.map(amount => amount.units)
  charges = cents.sum(amount => max(amount, 0))
  credits = cents.sum(amount => max(-amount, 0))
  shares.balance(cents, Money.units(min(charges, credits)))
}

// Cuts each adjustment back to one cap. If they then add up to more than the total, the charges
// shrink in proportion until they match it, and if to less, the credits do.
pub fn apply_to_total(wanted: [Money], cap: Money, total: Money) -> List<Money> {
  require -cap <= total <= cap
  require min(wanted.sum(), 0) <= total <= max(wanted.sum(), 0)
  claim result.size == wanted.size
  claim result.sum(amount => amount.units) == total.units
  claim every at, amount in wanted {
    -cap <= result[at] <= cap and min(amount, 0) <= result[at] <= max(amount, 0)
  }

  claim is_brought_to(
    total.units,
    result.map(amount => amount.units),
    wanted.map(amount => max(-cap.units, min(amount.units, cap.units))),
  )

  held = wanted.map(amount => amount.clamp(-cap, cap))
  excess = held.sum() - total
  spec cents = wanted.map(amount => max(-cap.units, min(amount.units, cap.units)))
  prove held.map(amount => amount.units) == cents
  prove held.sum(amount => amount.units) == positive_sum(cents) - negative_sum(cents)
  if excess == 0 { return held }

  charges = held.map(amount => max(amount.units, 0))
  credits = held.map(amount => max(-amount.units, 0))
  prove charges.sum() == positive_sum(cents) and credits.sum() == negative_sum(cents)
  if excess > 0 {
    shrunk = shares.split(Money.units(charges.sum()) - excess, charges)
    List.filled_by(held.size, at => if held[at] > 0 { shrunk[at] } else { held[at] })
  } else {
    shrunk = shares.split(Money.units(credits.sum()) + excess, credits)
    List.filled_by(held.size, at => if held[at] < 0 { -shrunk[at] } else { held[at] })
  }
}

// The smaller of the two sides, charges or credits, is kept whole. The other is scaled to match it.
pub spec fn is_matched(cents: [Int], held: [Int]) -> Bool {
  is_scaled(cents, held, min(positive_sum(held), negative_sum(held)))
}

// Only the side that's too large for the total is changed. It's scaled to meet it.
pub spec fn is_brought_to(total: Int, cents: [Int], held: [Int]) -> Bool {
  (charges, credits) = (positive_sum(held), negative_sum(held))
  cents.size == held.size and every at, amount in held {
    if amount > 0 and charges - credits > total {
      is_share(cents[at], total + credits, amount, charges)
    } else if amount < 0 and charges - credits < total {
      is_share(-cents[at], charges - total, -amount, credits)
    } else {
      cents[at] == amount
    }
  }
}

// Each adjustment, cut back to its own limit.
pub spec fn held_cents(wanted: [Money], limits: [Limit]) -> [Int] {
  range_list(0, min(wanted.size, limits.size))
    .map(at => max(-limits[at].credit.units, min(wanted[at].units, limits[at].charge.units)))
}
