// Takes the adjustments that the heat calls for through their limits, and then through the minimum.
// Every list here has an entry for each apartment.
//
//     wanted -> before_cap -> after_cap -> adjustments
//                   |                          ^
//                   +------> uncapped ---------+
//
// The minimum is applied twice. From `before_cap` it gives `uncapped`, the adjustments with no cap.
// From `after_cap` it gives the final ones, which have to stay between zero and those.
import ./building { Building, Cap }
import ./capping { Limit }
import ./metered_shares { MeteredShares, is_portion_by_area }
import ./minimum { are_within }
import ./units { Money, in_cents, portion_of, total_cents }

// The adjustments with no minimum.
pub data Limited {
  wanted: List<Money>,      // For neighbors and exposure together, before any limit.
  before_cap: List<Money>,  // Once each credit has stopped at what was paid for heat.
  after_cap: List<Money>,
  caps: List<Limit>,
}

// What the minimum makes of them.
pub data Settled {
  minimums: List<Money>,
  needs: List<Money>,  // The adjustment at which each would pay just its minimum.
  uncapped: List<Money>,
  adjustments: List<Money>,
}

// Stops each credit at what was paid for heat, and then applies the cap. In the other order,
// capping one charge would leave more for the others to pay.
pub fn apply_limits(take wanted: List<Money>, metered: MeteredShares, cap: Cap) -> Limited {
  require metered.area_parts.size == wanted.size, metered.meter_parts.size == wanted.size
  proved require total_cents(wanted) == 0
  claim result.wanted == old wanted and result.is_for(metered, cap)

  limits = List.filled_by(wanted.size, at => no_cap_limit(wanted[at], metered.meter_parts[at]))
  before_cap = capping.apply(wanted, limits)

  caps =
    List.filled_by(wanted.size, at => cap_on(cap, metered.area_parts[at] + metered.meter_parts[at]))
  after_cap = capping.apply(before_cap, caps)

  prove capping.held_cents(wanted, limits) == held_to_meter_parts(wanted, metered.meter_parts)
  Limited { wanted, before_cap, after_cap, caps }
}

// Raises the shares that are under their minimums, as far as it can without undoing the limits.
pub fn apply_minimum(limited: Limited, metered: MeteredShares, building: Building) -> Settled {
  require limited.wanted.size == building.apartments.size
  proved require metered.divide_up(building.bill), limited.is_for(metered, building.rules.cap)
  claim is_portion_by_area(
    in_cents(result.minimums),
    building.rules.minimum_percent else 0,
    building,
  )
  claim result.is_for(limited, metered)
  claim result.is_applied_to(limited, metered)
  claim if (building.rules.minimum_percent else 0) == 0 { result.changes_nothing_in(limited) }

  (area_parts, meter_parts) = (metered.area_parts, metered.meter_parts)
  minimums = metered_shares.portion_by_area(building, building.rules.minimum_percent else 0)
  needs = List.filled_by(minimums.size, at => minimums[at] - area_parts[at] - meter_parts[at])
  proof needs_add_up(needs, minimums, area_parts, meter_parts)

  // With no cap, the minimum may charge a household more than was wanted, up to its need.
  limits = List.filled_by(
    needs.size,
    at => no_cap_limit(max(limited.wanted[at], needs[at]), meter_parts[at]),
  )
  uncapped = minimum.apply(limited.before_cap, needs, limits)
  adjustments =
    minimum.apply_under_cap(limited.before_cap, limited.after_cap, uncapped, needs, limited.caps)

  proof {
    prove are_within(limited.before_cap, limits)
    prove limits.map(limit => -limit.credit.units) == least_with_no_cap(meter_parts)
    prove limits.map(limit => limit.charge.units) == most_with_no_cap(limited.wanted, needs)
    prove capping.held_cents(needs, limits) == held_to_meter_parts(needs, meter_parts)
    prove if held_to_meter_parts(needs, meter_parts).sum() <= 0 {
      every at, need in needs { need <= uncapped[at] }
    }

    prove if every at, need in needs { need <= limited.before_cap[at] } {
      uncapped == limited.before_cap
    }
  }

  Settled { minimums, needs, uncapped, adjustments }
}

// A credit stops at what the household paid for heat, so that it still pays its area's part. Only
// the cap limits a charge, but a Limit needs a figure. So this one is the `highest` adjustment that
// can be asked for, which it never cuts, or zero if even that is a credit.
fn no_cap_limit(highest: Money, meter_part: Money) -> Limit {
  Limit { charge: max(highest, 0), credit: meter_part }
}

fn cap_on(cap: Cap, metered_share: Money) -> Limit {
  claim every cents: Int {
    (-result.credit.units <= cents <= result.charge.units)
      == is_within(cap, cents, metered_share.units)
  }

  claim is_agreed_cap(result.charge, cap, metered_share.units)
  claim result.credit == result.charge

  most: Money = match cap {
    :amount(amount) => amount
    :percent_of_metered_share(portion) => portion_of(metered_share, portion, :down)
  }

  Limit { charge: most, credit: most }
}

// Each of the two cuts only shrinks adjustments, and no more than it takes to match the two sides.
pub spec fn Limited.is_for(self, metered: MeteredShares, cap: Cap) -> Bool {
  (size, held_wanted) = (@wanted.size, held_to_meter_parts(@wanted, metered.meter_parts))
  metered.area_parts.size == size
    and metered.meter_parts.size == size
    and @caps.size == size
    and @before_cap.size == size
    and are_within(@after_cap, @caps)
    and total_cents(@before_cap) == 0
    and total_cents(@after_cap) == 0
    and capping.is_matched(in_cents(@before_cap), held_wanted)
    and capping.is_matched(in_cents(@after_cap), capping.held_cents(@before_cap, @caps))
    and every at, limit in @caps {
      metered_share = metered.area_parts[at].units + metered.meter_parts[at].units
      is_agreed_cap(limit.charge, cap, metered_share)
        and limit.credit == limit.charge
        and is_shrunk(@before_cap[at].units, from: held_wanted[at])
        and is_shrunk(@after_cap[at].units, from: @before_cap[at].units)
    }
    and (if every at, amount in @wanted { amount.units == held_wanted[at] } {
      @before_cap == @wanted
    })
    and (if are_within(@before_cap, @caps) { @after_cap == @before_cap })
}

// The minimum keeps to the limits, and changes nothing if nobody is under it.
pub spec fn Settled.is_for(self, limited: Limited, metered: MeteredShares) -> Bool {
  size = @needs.size
  metered.area_parts.size == size
    and metered.meter_parts.size == size
    and limited.before_cap.size == size
    and limited.after_cap.size == size
    and limited.caps.size == size
    and @minimums.size == size
    and @uncapped.size == size
    and are_within(@adjustments, limited.caps)
    and total_cents(@adjustments) == 0
    and every at, need in @needs {
      meter_part = metered.meter_parts[at].units
      need.units == @minimums[at].units - metered.area_parts[at].units - meter_part
        and -meter_part <= @uncapped[at].units <= max(limited.before_cap[at].units, need.units)
        and is_shrunk(@adjustments[at].units, from: @uncapped[at].units)
    }
    and if every at, need in @needs { need <= min(limited.before_cap[at], limited.after_cap[at]) } {
      @uncapped == limited.before_cap and @adjustments == limited.after_cap
    }
}

// Every minimum is zero, and the adjustments are as the limits left them.
pub spec fn Settled.changes_nothing_in(self, limited: Limited) -> Bool {
  @uncapped == limited.before_cap
    and @adjustments == limited.after_cap
    and every share in @minimums { share == 0 }
}

// What minimum.stet claims of who's raised and who pays, with no cap and then with it.
pub spec fn Settled.is_applied_to(self, limited: Limited, metered: MeteredShares) -> Bool {
  least_uncapped = held_to_meter_parts(@needs, metered.meter_parts)
  least = minimum.nearest_cents(@needs, @uncapped, limited.caps)
  minimum.is_applied(
    in_cents(@uncapped),
    in_cents(limited.before_cap),
    in_cents(@needs),
    least_with_no_cap(metered.meter_parts),
    most_with_no_cap(limited.wanted, @needs),
  )
    and minimum.is_applied_under_cap(
      in_cents(@adjustments),
      in_cents(limited.before_cap),
      in_cents(limited.after_cap),
      in_cents(@uncapped),
      in_cents(@needs),
      capping.held_cents(@uncapped, limited.caps),
    )
    and if least_uncapped.sum() <= 0 {
      are_at_least(@uncapped, least_uncapped)
        and if least.sum() <= 0 { are_at_least(@adjustments, least) }
    }
}

pub spec fn are_at_least(amounts: [Money], least: [Int]) -> Bool {
  amounts.size == least.size and every at, cents in least { amounts[at].units >= cents }
}

// Each amount, with a credit cut back to what the household paid for heat.
pub spec fn held_to_meter_parts(amounts: [Money], meter_parts: [Money]) -> [Int] {
  range_list(0, min(amounts.size, meter_parts.size))
    .map(at => max(amounts[at].units, -meter_parts[at].units))
}

pub spec fn least_with_no_cap(meter_parts: [Money]) -> [Int] {
  meter_parts.map(part => -part.units)
}

pub spec fn most_with_no_cap(wanted: [Money], needs: [Money]) -> [Int] {
  range_list(0, min(wanted.size, needs.size))
    .map(at => max(max(wanted[at].units, needs[at].units), 0))
}

pub spec fn is_within(cap: Cap, adjustment: Int, metered_share: Int) -> Bool {
  cents = max(adjustment, -adjustment)
  match cap {
    :amount(amount) => cents <= amount.units
    :percent_of_metered_share(percent) => cents * 100_00 <= metered_share * percent.units
  }
}

// A percentage is rounded down to the cent.
pub spec fn is_agreed_cap(shown: Money, cap: Cap, metered_share: Int) -> Bool {
  match cap {
    :amount(amount) => shown == amount
    :percent_of_metered_share(percent) => shown.units == metered_share * percent.units / 100_00
  }
}

// The amount has the same sign as the one that it came from, or is zero, and is no larger.
pub spec fn is_shrunk(amount: Int, from: Int) -> Bool { min(from, 0) <= amount <= max(from, 0) }

proof fn needs_add_up(needs: [Money], minimums: [Money], by_area: [Money], by_meter: [Money]) {
  require minimums.size == needs.size, by_area.size == needs.size, by_meter.size == needs.size
  require every at, need in needs {
    need.units == minimums[at].units - by_area[at].units - by_meter[at].units
  }

  claim total_cents(needs) == total_cents(minimums) - total_cents(by_area) - total_cents(by_meter)
}
