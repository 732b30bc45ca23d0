// Raises the shares that are under their minimums, at the expense of the others. It works on the
// adjustments, and a household's *need* is the adjustment at which it would pay just its minimum.
part proofs/minimum

import ./capping { Limit }
import ./shares { is_share, negative_sum, positive_sum }
import ./units { Money, in_cents, total_cents }

// Raises each adjustment to its need, as far as the limits allow.
pub fn apply(adjustments: [Money], needs: [Money], limits: [Limit]) -> List<Money> {
  require needs.size == adjustments.size, limits.size == adjustments.size
  proved require total_cents(adjustments) == 0, total_cents(needs) <= 0
  claim total_cents(result) == 0 and are_within(result, limits)
  claim is_applied(
    in_cents(result),
    in_cents(adjustments),
    in_cents(needs),
    least: limits.map(limit => -limit.credit.units),
    most: limits.map(limit => limit.charge.units),
  )

  // If nobody is short or over a limit, nothing changes.
  claim if every at, limit in limits {
    max(needs[at], -limit.credit) <= adjustments[at] <= limit.charge
  } {
    result == adjustments
  }

  // Nobody is raised above their need.
  claim if are_within(adjustments, limits) {
    every at, need in needs { result[at] <= max(adjustments[at], need) }
  }

  // If there's any way to raise everyone as far as their own limit allows, then everyone is.
  claim if capping.held_cents(needs, limits).sum() <= 0 {
    every at, least in capping.held_cents(needs, limits) { result[at].units >= least }
  }

  targets = List.filled_by(needs.size, at => min(needs[at], limits[at].charge))
  raised = raise(adjustments, targets)
  settled = give_way(raised, adjustments, targets, limits)

  proof raising_is_applying(settled, raised, adjustments, targets, needs, limits)
  prove capping.held_cents(targets, limits) == capping.held_cents(needs, limits)
  settled
}

// Applies the minimum after the cap, without letting the cap enlarge an adjustment or change its
// sign. `before_cap` and `after_cap` have no minimum, and `uncapped` has the minimum but no cap.
pub fn apply_under_cap(
  before_cap: [Money],
  after_cap: [Money],
  uncapped: [Money],
  needs: [Money],
  caps: [Limit],
) -> List<Money> {
  spec nearest = nearest_cents(needs, uncapped, caps)

  require after_cap.size == caps.size, uncapped.size == caps.size, needs.size == caps.size
  proved require total_cents(after_cap) == 0, total_cents(uncapped) == 0, total_cents(needs) <= 0
  claim total_cents(result) == 0 and are_within(result, caps)
  claim every at, amount in uncapped { min(amount, 0) <= result[at] <= max(amount, 0) }
  claim is_applied_under_cap(
    in_cents(result),
    in_cents(before_cap),
    in_cents(after_cap),
    in_cents(uncapped),
    in_cents(needs),
    capping.held_cents(uncapped, caps),
  )

  // If nobody is short, with or without the cap, nothing changes.
  claim if uncapped == before_cap and every at, cap in caps {
    max(needs[at], -cap.credit) <= after_cap[at] <= cap.charge
      and min(before_cap[at], 0) <= after_cap[at] <= max(before_cap[at], 0)
  } {
    result == after_cap
  }

  claim if nearest.sum() <= 0 and every at, need in needs { need <= uncapped[at] } {
    every at, least in nearest { result[at].units >= least }
  }

  proof cents_show_the_cap(before_cap, after_cap, uncapped, caps)

  // A cap that nobody is over changes nothing. Applying the minimum anew could move an odd cent.
  is_under_cap = every at, cap in caps { -cap.credit <= uncapped[at] <= cap.charge }
  if is_under_cap and after_cap == before_cap { return uncapped }

  limits = List.filled_by(caps.size, at => Limit {
    charge: uncapped[at].clamp(0, caps[at].charge),
    credit: (-uncapped[at]).clamp(0, caps[at].credit),
  })

  proof limits_hold_uncapped(limits, uncapped, needs, caps)
  apply(after_cap, needs, limits)
}

// Raises each adjustment to its target, and takes the total off those that are above theirs.
fn raise(adjustments: [Money], targets: [Money]) -> List<Money> {
  require targets.size == adjustments.size
  proved require total_cents(adjustments) == 0, total_cents(targets) <= 0
  claim result.size == adjustments.size
  claim total_cents(result) == 0
  claim is_raised(in_cents(result), in_cents(adjustments), in_cents(targets))
  claim every at, target in targets { target <= result[at] <= max(adjustments[at], target) }
  claim if every at, target in targets { target <= adjustments[at] } { result == adjustments }

  lifted = List.filled_by(targets.size, at => max(adjustments[at], targets[at]))
  proof lifting_keeps_the_room(lifted, adjustments, targets)
  take_off(lifted, targets)
}

// Brings the raised adjustments back within their limits, in the order that NOTES.md gives.
fn give_way(raised: [Money], before: [Money], targets: [Money], limits: [Limit]) -> List<Money> {
  require raised.size == limits.size, before.size == limits.size, targets.size == limits.size
  proved require total_cents(raised) == 0
  proved require every at, target in targets { target <= min(raised[at], limits[at].charge) }
  claim total_cents(result) == 0 and are_within(result, limits)
  claim if are_within(raised, limits) { result == raised }

  // If only credits are over their limits, nobody else is charged more for that than they were.
  claim if every at, limit in limits { raised[at] <= limit.charge } {
    every at, limit in limits { result[at] <= max(raised[at], -limit.credit) }
  }

  claim if capping.held_cents(targets, limits).sum() <= 0 {
    every at, least in capping.held_cents(targets, limits) { result[at].units >= least }
  }

  held = List.filled_by(limits.size, at => raised[at].clamp(-limits[at].credit, limits[at].charge))

  // What a limit kept from being taken off one household is taken off the others, down to their
  // minimums.
  at_minimum = List.filled_by(limits.size, at => max(targets[at], -limits[at].credit))
  spread = take_off(held, at_minimum)

  // If that's too little, the raises shrink, before anyone else goes under a minimum.
  unraised =
    List.filled_by(limits.size, at => max(min(targets[at], before[at]), -limits[at].credit))
  shrunk = take_off(spread, unraised)

  // If charges and credits still differ, the larger side shrinks.
  settled = capping.apply(shrunk, limits)

  proof {
    margins_add_up(in_cents(held), in_cents(at_minimum))
    prove in_cents(at_minimum) == capping.held_cents(targets, limits)
    prove every at, amount in held { amount >= at_minimum[at] }
    prove every at, amount in spread { amount >= at_minimum[at] }
    prove if total_cents(at_minimum) <= 0 { total_cents(spread) <= 0 and shrunk == spread }
    prove capping.held_cents(shrunk, limits) == in_cents(shrunk)
    prove if are_within(raised, limits) { held == raised and shrunk == raised }
    prove if every at, limit in limits { raised[at] <= limit.charge } {
      every at, amount in shrunk { settled[at] <= amount }
    } by {
      none_is_less(held, raised)
      prove total_cents(shrunk) >= 0
    }
  }

  settled
}

// If the amounts add up to more than zero, takes that much off those that are above their least,
// in proportion to how far above they are. If that's too little, they all end at their least.
fn take_off(amounts: [Money], least: [Money]) -> List<Money> {
  spec over = margins(in_cents(amounts), in_cents(least))
  spec owed = max(min(total_cents(amounts), positive_sum(over)), 0)

  require least.size == amounts.size
  claim result.size == amounts.size
  claim total_cents(result) == total_cents(amounts) - owed
  claim every at, amount in amounts { min(amount, least[at]) <= result[at] <= amount }
  claim if owed == 0 { result == amounts }
  claim if owed > 0 {
    every at, amount in amounts {
      is_share(amount.units - result[at].units, owed, max(over[at], 0), positive_sum(over))
    }
  }

  room = List.filled_by(amounts.size, at => max(amounts[at].units - least[at].units, 0))
  total = min(amounts.sum(amount => amount.units), room.sum())
  prove room == over.map(margin => max(margin, 0)) and room.sum() == positive_sum(over)
  if total <= 0 { return amounts }

  taken = shares.split(Money.units(total), room)
  List.filled_by(amounts.size, at => amounts[at] - taken[at])
}

// There's an adjustment for each limit, and it's within it.
pub spec fn are_within(adjustments: [Money], limits: [Limit]) -> Bool {
  adjustments.size == limits.size
    and every at, limit in limits { -limit.credit <= adjustments[at] <= limit.charge }
}

// Each is raised to its need, or to the most that it may be, and the total is taken off the others.
// That's what comes after, unless it would put someone outside their least and most.
pub spec fn is_applied(
  after: [Int],
  before: [Int],
  needs: [Int],
  least: [Int],
  most: [Int],
) -> Bool {
  opaque
  least.size == before.size and most.size == before.size and any raised: [Int] {
    is_raised(raised, before, lesser(needs, most))
      and if every at, cents in raised { least[at] <= cents <= most[at] } { after == raised }
  }
}

// `held_uncapped` is each `uncapped` amount, cut back to its cap.
pub spec fn is_applied_under_cap(
  after: [Int],
  before_cap: [Int],
  after_cap: [Int],
  uncapped: [Int],
  needs: [Int],
  held_uncapped: [Int],
) -> Bool {
  opaque
  if after_cap == before_cap and held_uncapped == uncapped {
    after == uncapped
  } else {
    is_applied(
      after,
      after_cap,
      needs,
      held_uncapped.map(cents => min(cents, 0)),
      held_uncapped.map(cents => max(cents, 0)),
    )
  }
}

// The nearest to each need that's within its cap, and between zero and its `uncapped` amount.
pub spec fn nearest_cents(needs: [Money], uncapped: [Money], caps: [Limit]) -> [Int] {
  held_uncapped = capping.held_cents(uncapped, caps)
  range_list(0, min(needs.size, held_uncapped.size))
    .map(at => max(min(held_uncapped[at], 0), min(needs[at].units, max(held_uncapped[at], 0))))
}

// Each that was under its target is just at it. The total is taken off the others, in proportion to
// how far above theirs they were.
spec fn is_raised(after: [Int], before: [Int], targets: [Int]) -> Bool {
  over = margins(before, targets)
  after.size == before.size
    and targets.size == before.size
    and after.sum() == before.sum()
    and every at, margin in over {
      if margin <= 0 {
        after[at] == targets[at]
      } else {
        is_share(before[at] - after[at], negative_sum(over), margin, positive_sum(over))
      }
    }
}

// How far each amount is above its least. It's negative for one that's below.
spec fn margins(amounts: [Int], least: [Int]) -> [Int] {
  range_list(0, min(amounts.size, least.size)).map(at => amounts[at] - least[at])
}

spec fn lesser(these: [Int], those: [Int]) -> [Int] {
  range_list(0, min(these.size, those.size)).map(at => min(these[at], those[at]))
}
