// Raises the shares that are under their minimums, at the expense of the others. It works on the
// adjustments, and a household's *need* is the adjustment at which it would pay just its minimum.
import ./capping { Limit }
import ./shares { is_share, negative_sum, positive_sum }
import ./units { Money }

// Raises each adjustment to its need, as far as the limits allow.
pub fn apply(adjustments: [Money], needs: [Money], limits: [Limit]) -> List<Money> {
  require needs.size == adjustments.size, limits.size == adjustments.size
  proved require adjustments.sum(amount => amount.units) == 0, needs.sum(need => need.units) <= 0
  claim result.size == adjustments.size
  claim result.sum(amount => amount.units) == 0
  claim every at, limit in limits { -limit.credit <= result[at] <= limit.charge }
  claim is_applied(
    result.map(amount => amount.units),
    adjustments.map(amount => amount.units),
    needs.map(need => need.units),
    limits.map(limit => -limit.credit.units),
    limits.map(limit => limit.charge.units),
  )

  // If nobody is short or over a limit, nothing changes.
  claim if every at, limit in limits {
    max(needs[at], -limit.credit) <= adjustments[at] <= limit.charge
  } {
    result == adjustments
  }

  // Nobody is raised above their need.
  claim if every at, limit in limits { -limit.credit <= adjustments[at] <= limit.charge } {
    every at, need in needs { result[at] <= max(adjustments[at], need) }
  }

  // If there's any way to raise everyone as far as their own limit allows, then everyone is.
  claim if capping.held_cents(needs, limits).sum() <= 0 {
    every at, least in capping.held_cents(needs, limits) { result[at].units >= least }
  }

  targets = List.filled_by(needs.size, at => min(needs[at], limits[at].charge))
  raised = raise(adjustments, targets)
  held = List.filled_by(needs.size, at => raised[at].clamp(-limits[at].credit, limits[at].charge))

  // What a limit kept from being taken off one household is taken off the others, down to their
  // minimums. If that's too little, the raises shrink, before anyone else goes under a minimum.
  at_minimum = List.filled_by(needs.size, at => max(targets[at], -limits[at].credit))
  unraised =
    List.filled_by(needs.size, at => max(min(targets[at], adjustments[at]), -limits[at].credit))
  spread = take_off(held, at_minimum)
  shrunk = take_off(spread, unraised)

  prove at_minimum.map(amount => amount.units) == capping.held_cents(needs, limits)
  prove every at, amount in held { amount >= at_minimum[at] }
  prove every at, amount in spread { amount >= at_minimum[at] }
  proof margins_add_up(held.map(amount => amount.units), at_minimum.map(amount => amount.units))
  prove if capping.held_cents(needs, limits).sum() <= 0 {
    spread.sum(amount => amount.units) <= 0 and shrunk == spread
  }

  prove capping.held_cents(shrunk, limits) == shrunk.map(amount => amount.units)
  prove targets.map(amount => amount.units)
    == lesser(needs.map(need => need.units), limits.map(limit => limit.charge.units))
  prove is_raised(
    raised.map(amount => amount.units),
    adjustments.map(amount => amount.units),
    targets.map(amount => amount.units),
  )
  prove if every at, limit in limits { -limit.credit <= raised[at] <= limit.charge } {
    held == raised and shrunk == raised
  }

  settled = capping.apply(shrunk, limits)
  prove if every at, limit in limits { -limit.credit <= raised[at] <= limit.charge } {
    settled == raised
  }

  prove if every at, limit in limits { -limit.credit <= adjustments[at] <= limit.charge } {
    every at, need in needs { settled[at] <= max(adjustments[at], need) }
  } by {
    prove every at, amount in raised { amount <= max(adjustments[at], targets[at]) }
    prove every at, amount in raised { amount <= held[at] }
    none_is_less(held, raised)
    prove held.sum(amount => amount.units) >= 0
    prove shrunk.sum(amount => amount.units) >= 0
    prove every at, amount in shrunk { settled[at] <= amount }
  }

  proof applied_by(
    raised.map(amount => amount.units),
    settled.map(amount => amount.units),
    adjustments.map(amount => amount.units),
    needs.map(need => need.units),
    limits.map(limit => -limit.credit.units),
    limits.map(limit => limit.charge.units),
  )
  settled
}

// Applies the minimum after the cap, without letting the cap enlarge an adjustment or change its
// sign. `before_cap` is before both, `after_cap` after the cap alone and `uncapped` after the
// minimum alone.
pub fn apply_under_cap(
  before_cap: [Money],
  after_cap: [Money],
  uncapped: [Money],
  needs: [Money],
  caps: [Limit],
) -> List<Money> {
  spec held_uncapped = capping.held_cents(uncapped, caps)
  spec nearest = nearest_cents(needs, uncapped, caps)

  require after_cap.size == caps.size, uncapped.size == caps.size, needs.size == caps.size
  proved require after_cap.sum(amount => amount.units) == 0, needs.sum(need => need.units) <= 0
  proved require uncapped.sum(amount => amount.units) == 0
  claim result.size == caps.size
  claim result.sum(amount => amount.units) == 0
  claim every at, cap in caps {
    -cap.credit <= result[at] <= cap.charge
      and min(uncapped[at], 0) <= result[at] <= max(uncapped[at], 0)
  }

  claim is_applied_under_cap(
    result.map(amount => amount.units),
    before_cap.map(amount => amount.units),
    after_cap.map(amount => amount.units),
    uncapped.map(amount => amount.units),
    needs.map(need => need.units),
    held_uncapped,
  )

  // If nobody is short, with or without the cap, nothing changes.
  claim if uncapped == before_cap and every at, cap in caps {
    max(needs[at], -cap.credit) <= after_cap[at] <= cap.charge
      and min(before_cap[at], 0) <= after_cap[at] <= max(before_cap[at], 0)
  } {
    result == after_cap
  }

  claim if nearest.sum() <= 0 and every at, need in needs { need <= uncapped[at] } {
    every at, least in nearest { result[at].units >= least }
  }

  // A cap that nobody is over changes nothing. Applying the minimum anew could move an odd cent.
  is_under_cap = every at, cap in caps { -cap.credit <= uncapped[at] <= cap.charge }
  prove is_under_cap == (held_uncapped == uncapped.map(amount => amount.units))
  prove (after_cap == before_cap)
    == (after_cap.map(amount => amount.units) == before_cap.map(amount => amount.units))
  if is_under_cap and after_cap == before_cap { return uncapped }

  limits = List.filled_by(caps.size, at => Limit {
    charge: uncapped[at].clamp(0, caps[at].charge),
    credit: (-uncapped[at]).clamp(0, caps[at].credit),
  })

  prove limits.map(limit => -limit.credit.units) == held_uncapped.map(cents => min(cents, 0))
  prove limits.map(limit => limit.charge.units) == held_uncapped.map(cents => max(cents, 0))
  prove capping.held_cents(needs, limits) == nearest
  apply(after_cap, needs, limits)
}

// Raises each adjustment to its need, and takes the total off those that are above theirs.
fn raise(adjustments: [Money], needs: [Money]) -> List<Money> {
  require needs.size == adjustments.size
  proved require adjustments.sum(amount => amount.units) == 0, needs.sum(need => need.units) <= 0
  claim result.size == adjustments.size
  claim result.sum(amount => amount.units) == 0
  claim is_raised(
    result.map(amount => amount.units),
    adjustments.map(amount => amount.units),
    needs.map(need => need.units),
  )
  claim every at, need in needs { need <= result[at] <= max(adjustments[at], need) }
  claim if every at, need in needs { need <= adjustments[at] } { result == adjustments }

  lifted = List.filled_by(needs.size, at => max(adjustments[at], needs[at]))
  spec over = margins(adjustments.map(amount => amount.units), needs.map(need => need.units))
  spec left = margins(lifted.map(amount => amount.units), needs.map(need => need.units))
  proof margins_add_up(adjustments.map(amount => amount.units), needs.map(need => need.units))
  proof margins_add_up(lifted.map(amount => amount.units), needs.map(need => need.units))
  prove left.size == over.size and every at, margin in over { left[at] == max(margin, 0) }
  prove positive_sum(left) == positive_sum(over)
  prove negative_sum(left) == 0
  prove lifted.sum(amount => amount.units) == negative_sum(over)
  take_off(lifted, needs)
}

// If the amounts add up to more than zero, takes that much off those that are above their least,
// in proportion to how far above they are. If that's too little, they all end at their least.
fn take_off(amounts: [Money], least: [Money]) -> List<Money> {
  spec over = margins(amounts.map(amount => amount.units), least.map(lowest => lowest.units))
  spec owed = max(min(amounts.sum(amount => amount.units), positive_sum(over)), 0)

  require least.size == amounts.size
  claim result.size == amounts.size
  claim result.sum(amount => amount.units) == amounts.sum(amount => amount.units) - owed
  claim every at, amount in amounts { min(amount, least[at]) <= result[at] <= amount }
  claim if owed == 0 { result == amounts }
  claim if owed > 0 {
    every at, amount in amounts {
      is_share(amount.units - result[at].units, owed, max(over[at], 0), positive_sum(over))
    }
  }

  room = List.filled_by(amounts.size, at => max(amounts[at].units - least[at].units, 0))
  total = min(amounts.sum(amount => amount.units), room.sum())
  if total <= 0 { return amounts }

  taken = shares.split(Money.units(total), room)
  List.filled_by(amounts.size, at => amounts[at] - taken[at])
}

// Each is raised to its need, or to the most that it may be, and the total is taken off the others.
// That's what comes after, unless it would put someone outside their least and most.
pub spec fn is_applied(
  after: [Int],
  before: [Int],
  needs: [Int],
  least: [Int],
  most: [Int],
) -> Bool {
  opaque
  least.size == before.size and most.size == before.size and any raised: [Int] {
    is_raised(raised, before, lesser(needs, most))
      and if every at, cents in raised { least[at] <= cents <= most[at] } { after == raised }
  }
}

// `held_uncapped` is each `uncapped` amount, cut back to its cap.
pub spec fn is_applied_under_cap(
  after: [Int],
  before_cap: [Int],
  after_cap: [Int],
  uncapped: [Int],
  needs: [Int],
  held_uncapped: [Int],
) -> Bool {
  opaque
  if after_cap == before_cap and held_uncapped == uncapped {
    after == uncapped
  } else {
    is_applied(
      after,
      after_cap,
      needs,
      held_uncapped.map(cents => min(cents, 0)),
      held_uncapped.map(cents => max(cents, 0)),
    )
  }
}

// The nearest to each need that's within its cap, and between zero and its `uncapped` amount.
pub spec fn nearest_cents(needs: [Money], uncapped: [Money], caps: [Limit]) -> [Int] {
  held_uncapped = capping.held_cents(uncapped, caps)
  range_list(0, min(needs.size, held_uncapped.size))
    .map(at => max(min(held_uncapped[at], 0), min(needs[at].units, max(held_uncapped[at], 0))))
}

// Each that was under its target is just at it. The total is taken off the others, in proportion to
// how far above theirs they were.
spec fn is_raised(after: [Int], before: [Int], targets: [Int]) -> Bool {
  over = margins(before, targets)
  after.size == before.size
    and targets.size == before.size
    and after.sum() == before.sum()
    and every at, margin in over {
      if margin <= 0 {
        after[at] == targets[at]
      } else {
        is_share(before[at] - after[at], negative_sum(over), margin, positive_sum(over))
      }
    }
}

// How far each amount is above its least. It's negative for one that's below.
spec fn margins(amounts: [Int], least: [Int]) -> [Int] {
  range_list(0, min(amounts.size, least.size)).map(at => amounts[at] - least[at])
}

spec fn lesser(these: [Int], those: [Int]) -> [Int] {
  range_list(0, min(these.size, those.size)).map(at => min(these[at], those[at]))
}

proof fn margins_add_up(amounts: [Int], least: [Int]) {
  spec over = margins(amounts, least)

  require least.size == amounts.size

  claim positive_sum(over) - negative_sum(over) == amounts.sum() - least.sum()
}

proof fn none_is_less(these: [Money], those: [Money]) {
  require these.size == those.size, every at, amount in those { amount <= these[at] }
  claim these.sum(amount => amount.units) >= those.sum(amount => amount.units)
}

proof fn applied_by(
  raised: [Int],
  after: [Int],
  before: [Int],
  needs: [Int],
  least: [Int],
  most: [Int],
) {
  require least.size == before.size, most.size == before.size
  require is_raised(raised, before, lesser(needs, most))
  require if every at, cents in raised { least[at] <= cents <= most[at] } { after == raised }
  claim is_applied(after, before, needs, least, most)
}
