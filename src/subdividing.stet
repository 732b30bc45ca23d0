// Divides an apartment's share of the bill among its occupants.
part proofs/subdividing

import json { Json }
import ./building { Occupant, Rules }
import ./capping
import ./shares { is_share }
import ./units { Kwh, Money, in_cents, total_cents }
import ./usage { Usage }

// One occupant's part of their household's figures. The days that nobody covers make one more
// occupant, the vacancy.
pub data OccupantShare {
  name: Text?,  // This is none for the vacancy.
  days: Int,    // In the bill's months.
  metered_kwh: Kwh,
  drawn_kwh: Kwh,  // These may miss the household's by rounding.
  sheltered_kwh: Kwh,
  area_part: Money,
  metered_share: Money,  // The area's part and the meter's part together.
  uncapped: Money,       // The adjustment that they would get if there were no cap.
  adjustment: Money,
  final_share: Money,
  paid: Money,
  balance: Money,  // What's left to pay. A negative amount is a refund.
}

pub OccupantShare is Json { writes_null = true }

// The apartment's amounts, which its occupants' have to add up to, and its limits. With no cap, it
// would pay `area_part`, `for_heat` and `raise`.
pub data Dues {
  area_part: Money,
  meter_part: Money,
  for_heat: Money,             // The meter's part and the adjustment with no cap, before any raise.
  raise: Money where it >= 0,  // What the minimum adds to that.
  minimum: Money,
  cap: Money,
  adjustment: Money,
}

// Returns a share for each usage. One that comes after the occupants' is the vacancy's.
// `is_metered` says whether any meter in the building recorded heat.
pub fn among(
  occupants: [Occupant],
  usages: [Usage],
  dues: Dues,
  rules: Rules,
  is_metered: Bool,
) -> List<OccupantShare> {
  proved require dues.raise == 0
    or dues.area_part.units + dues.for_heat.units + dues.raise.units <= dues.minimum.units
  claim result.size == usages.size
  claim result.map(share => share.days) == usages.map(own => own.days)
  claim result.sum(share => share.metered_kwh.units) == usages.sum(own => own.metered.units)
  claim result.sum(share => share.sheltered_kwh.units) == usages.sum(own => own.sheltered.units)
  claim are_named_and_settled(result, occupants)
  claim every share in result { is_protected(share, dues.cap) }
  claim if not usages.is_empty() { add_up_to(result, dues) }
  claim has_metered_shares(result, dues.area_part.units, dues.meter_part.units)
  claim has_uncapped(result, dues.with_no_cap(), rules, is_metered)
  claim has_adjustments(result, dues.adjustment, dues.cap)

  if usages.is_empty() { return [] }

  // The metered shares.
  days = usages.map(own => own.days)
  metered = usages.map(own => own.metered.units)
  area_parts = shares.split(dues.area_part, days)
  meter_parts = shares.split(dues.meter_part, if metered.sum() > 0 { metered } else { days })

  // With no cap, each pays for the heat that they had, and then their part of any raise.
  heat = usages.map(own => heat_had(own, rules))
  for_heat = if is_metered and heat.sum() > 0 {
    shares.split_wide(dues.for_heat, heat)
  } else {
    shares.split(dues.for_heat, days)
  }

  raises = split_raise(dues, area_parts, for_heat, days)
  uncapped = List.filled_by(usages.size, at => for_heat[at] + raises[at] - meter_parts[at])

  // The cap.
  adjustments = capping.apply_to_total(uncapped, dues.cap, dues.adjustment)

  parts = List.filled_by(usages.size, at => {
    final_share = area_parts[at] + meter_parts[at] + adjustments[at]
    paid: Money = occupants.get(at)?.paid else 0
    OccupantShare {
      name: occupants.get(at)?.name,
      days: usages[at].days,
      metered_kwh: usages[at].metered,
      drawn_kwh: usages[at].drawn,
      sheltered_kwh: usages[at].sheltered,
      area_part: area_parts[at],
      metered_share: area_parts[at] + meter_parts[at],
      uncapped: uncapped[at],
      adjustment: adjustments[at],
      final_share,
      paid,
      balance: final_share - paid,
    }
  })

  proof {
    raises_add_up(uncapped, for_heat, raises, meter_parts)
    columns_are_shown(parts, area_parts, meter_parts, uncapped, adjustments)
    metered_shares_are_split(parts, days, metered, area_parts, meter_parts, dues)
    prove every at, share in parts { weight_of(share, rules) == heat[at] }
    uncapped_is_split(parts, days, heat, area_parts, for_heat, raises, dues, rules, is_metered)
  }

  parts
}

// Splits the minimum by days, and the raise by how far each share is under its part of that.
fn split_raise(dues: Dues, area_parts: [Money], for_heat: [Money], days: [Int]) -> List<Money> {
  spec unraised = added_cents(area_parts, for_heat)

  require area_parts.size == days.size, for_heat.size == days.size
  proved require dues.raise == 0
    or total_cents(area_parts) + total_cents(for_heat) + dues.raise.units <= dues.minimum.units
  claim result.size == days.size
  claim total_cents(result) == dues.raise.units
  claim every amount in result { amount >= 0 }
  claim is_raise_split(in_cents(result), dues.with_no_cap(), unraised, days)

  if dues.raise == 0 { return List.filled(days.size, dues.raise) }

  minimums = shares.split(dues.minimum, days)
  under =
    List.filled_by(days.size, at => max((minimums[at] - area_parts[at] - for_heat[at]).units, 0))
  raises = shares.split(dues.raise, under)

  proof {
    prove unraised.sum() == total_cents(area_parts) + total_cents(for_heat)
    prove under == amounts_under(in_cents(minimums), unraised)
    prove under.sum() >= total_cents(minimums) - unraised.sum()
    prove fills_toward(in_cents(minimums), in_cents(raises), dues.raise.units, unraised)
  }

  raises
}

// The metered heat and the agreed portions of the rest, or zero if that's negative. It's in
// ten-thousandths of a watt-hour, so that it isn't rounded.
fn heat_had(own: Usage, rules: Rules) -> i128 {
  heat = i128(own.metered.units) * 100_00
    + i128(own.drawn.units) * rules.neighbor_percent.units
    + i128(own.sheltered.units) * rules.exposure_percent.units
  max(heat, 0)
}

// The shares are the occupants', in order, and any other is the vacancy's, which has paid nothing.
pub spec fn are_named_and_settled(parts: [OccupantShare], occupants: [Occupant]) -> Bool {
  every at, share in parts {
    share.final_share.units == share.metered_share.units + share.adjustment.units
      and share.balance.units == share.final_share.units - share.paid.units
      and if at < occupants.size {
        share.name is some(name) and name == occupants[at].name and share.paid == occupants[at].paid
      } else {
        share.name is none and share.paid == 0
      }
  }
}

// Each of their amounts adds up to the apartment's.
pub spec fn add_up_to(parts: [OccupantShare], dues: Dues) -> Bool {
  metered_share = dues.area_part.units + dues.meter_part.units
  parts.sum(share => share.area_part.units) == dues.area_part.units
    and parts.sum(share => share.metered_share.units) == metered_share
    and parts.sum(share => share.uncapped.units)
      == dues.for_heat.units + dues.raise.units - dues.meter_part.units
    and parts.sum(share => share.adjustment.units) == dues.adjustment.units
    and parts.sum(share => share.final_share.units) == metered_share + dues.adjustment.units
}

// They pay at least their area's part, and their adjustment is within the cap, and between zero and
// the one that they'd get with no cap.
pub spec fn is_protected(share: OccupantShare, cap: Money) -> Bool {
  0 <= share.area_part <= share.final_share
    and -cap.units <= share.adjustment.units <= cap.units
    and min(share.uncapped.units, 0) <= share.adjustment.units <= max(share.uncapped.units, 0)
}

// The area's part goes by days, and the meter's part by metered heat, or by days if there's none.
pub spec fn has_metered_shares(parts: [OccupantShare], area_part: Int, meter_part: Int) -> Bool {
  days = parts.sum(share => share.days)
  metered = parts.sum(share => share.metered_kwh.units)
  every share in parts {
    is_share(share.area_part.units, area_part, share.days, days)
      and if metered > 0 {
        is_share(meter_cents(share), meter_part, share.metered_kwh.units, metered)
      } else {
        is_share(meter_cents(share), meter_part, share.days, days)
      }
  }
}

// The dues that decide the occupants' `uncapped`, in cents.
pub spec data NoCapDues { for_heat: Int, raise: Int, minimum: Int }

pub spec fn Dues.with_no_cap(self) -> NoCapDues {
  NoCapDues { for_heat: @for_heat.units, raise: @raise.units, minimum: @minimum.units }
}

// With no cap, each pays their part of what's due for heat, and of the raise.
pub spec fn has_uncapped(
  parts: [OccupantShare],
  dues: NoCapDues,
  rules: Rules,
  is_metered: Bool,
) -> Bool {
  opaque
  parts.is_empty() or any raises: [Int] {
    goes_by_heat(parts, raises, dues.for_heat, rules, is_metered)
      and is_raise_split(
        raises,
        dues,
        unraised_cents(parts, raises),
        parts.map(share => share.days),
      )
  }
}

// Before the raises, what the apartment pays for heat goes by the heat that each had, or else by
// days.
spec fn goes_by_heat(
  parts: [OccupantShare],
  raises: [Int],
  for_heat: Int,
  rules: Rules,
  is_metered: Bool,
) -> Bool {
  days = parts.sum(share => share.days)
  heat = parts.sum(share => weight_of(share, rules))
  raises.size == parts.size and every at, share in parts {
    cents = meter_cents(share) + share.uncapped.units - raises[at]
    if is_metered and heat > 0 {
      is_share(cents, for_heat, weight_of(share, rules), heat)
    } else {
      is_share(cents, for_heat, share.days, days)
    }
  }
}

// What each would pay with no cap, before the raises.
spec fn unraised_cents(parts: [OccupantShare], raises: [Int]) -> [Int] {
  range_list(0, min(parts.size, raises.size))
    .map(at => parts[at].metered_share.units + parts[at].uncapped.units - raises[at])
}

// Any raise takes the shares toward their parts of the minimum, which go by days.
spec fn is_raise_split(raises: [Int], dues: NoCapDues, unraised: [Int], days: [Int]) -> Bool {
  opaque
  if dues.raise == 0 { return raises.all(cents => cents == 0) }
  any minimums: [Int] {
    goes_by_days(minimums, dues.minimum, days)
      and fills_toward(minimums, raises, dues.raise, unraised)
  }
}

spec fn goes_by_days(cents: [Int], total: Int, days: [Int]) -> Bool {
  cents.size == days.size
    and cents.sum() == total
    and every at, own in days { is_share(cents[at], total, own, days.sum()) }
}

// The raise goes by how far each is under their minimum. It takes nobody above theirs, and costs
// nothing to one who pays it already.
spec fn fills_toward(minimums: [Int], raises: [Int], raise: Int, unraised: [Int]) -> Bool {
  under = amounts_under(minimums, unraised)
  raises.size == under.size and every at, cents in raises {
    is_share(cents, raise, under[at], under.sum())
      and unraised[at] <= unraised[at] + cents <= max(unraised[at], minimums[at])
  }
}

spec fn added_cents(these: [Money], those: [Money]) -> [Int] {
  range_list(0, min(these.size, those.size)).map(at => these[at].units + those[at].units)
}

spec fn amounts_under(minimums: [Int], cents: [Int]) -> [Int] {
  range_list(0, min(minimums.size, cents.size)).map(at => max(minimums[at] - cents[at], 0))
}

// Each is cut back to the cap, and then one side shrinks to meet the apartment's adjustment.
pub spec fn has_adjustments(parts: [OccupantShare], adjustment: Money, cap: Money) -> Bool {
  capping.is_brought_to(
    adjustment.units,
    parts.map(share => share.adjustment.units),
    parts.map(share => max(-cap.units, min(share.uncapped.units, cap.units))),
  )
}

spec fn meter_cents(share: OccupantShare) -> Int {
  share.metered_share.units - share.area_part.units
}

// A percentage is in hundredths.
spec fn weight_of(share: OccupantShare, rules: Rules) -> Int {
  agreed = rules.neighbor_percent.units * share.drawn_kwh.units
    + rules.exposure_percent.units * share.sheltered_kwh.units
  max(100 * 100 * share.metered_kwh.units + agreed, 0)
}
