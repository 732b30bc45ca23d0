// Divides an apartment's share of the bill among its occupants.
import json { Json }
import ./building { Occupant, Rules }
import ./capping
import ./shares { is_share }
import ./units { Kwh, Money }
import ./usage { Usage }

// One occupant's part of their household's figures. The days that nobody covers make one more
// occupant, the vacancy.
pub data OccupantShare {
  name: Text?,  // This is none for the vacancy.
  days: Int,    // In the bill's months.
  metered_kwh: Kwh,
  drawn_kwh: Kwh,  // These may miss the household's by rounding.
  sheltered_kwh: Kwh,
  area_part: Money,
  metered_share: Money,  // The area's part and the meter's part together.
  uncapped: Money,       // The adjustment that they would get if there were no cap.
  adjustment: Money,
  final_share: Money,
  paid: Money,
  balance: Money,  // What's left to pay. A negative amount is a refund.
}

pub OccupantShare is Json { writes_null = true }

// The apartment's amounts, which its occupants' have to add up to, and its limits.
pub data Dues {
  area_part: Money,
  meter_part: Money,
  uncapped: Money,
  adjustment: Money,
  cap: Money,
  minimum: Money,
  // How much the minimum added to `uncapped`. It's zero if it took some off.
  raise: Money where it >= 0,
}

// Returns a share for each usage. One that comes after the occupants' is the vacancy's.
// `is_metered` says whether any meter in the building recorded heat.
pub fn among(
  occupants: [Occupant],
  usages: [Usage],
  dues: Dues,
  rules: Rules,
  is_metered: Bool,
) -> List<OccupantShare> {
  proved require dues.raise == 0
    or dues.area_part.units + dues.meter_part.units + dues.uncapped.units <= dues.minimum.units
  claim result.size == usages.size
  claim result.map(share => share.days) == usages.map(own => own.days)
  claim result.sum(share => share.metered_kwh.units) == usages.sum(own => own.metered.units)
  claim result.sum(share => share.sheltered_kwh.units) == usages.sum(own => own.sheltered.units)
  claim are_named_and_settled(result, occupants)
  claim every share in result { is_protected(share, dues.cap) }
  claim if not usages.is_empty() {
    result.sum(share => share.area_part.units) == dues.area_part.units
      and result.sum(share => share.metered_share.units)
        == dues.area_part.units + dues.meter_part.units
      and result.sum(share => share.uncapped.units) == dues.uncapped.units
      and result.sum(share => share.adjustment.units) == dues.adjustment.units
      and result.sum(share => share.final_share.units)
        == dues.area_part.units + dues.meter_part.units + dues.adjustment.units
  }

  claim has_metered_shares(result, dues.area_part.units, dues.meter_part.units)
  claim has_uncapped(
    result,
    dues.meter_part.units + dues.uncapped.units - dues.raise.units,
    dues.raise.units,
    dues.minimum.units,
    rules,
    is_metered,
  )
  claim has_adjustments(result, dues.adjustment, dues.cap)

  if usages.is_empty() { return [] }

  days = usages.map(own => own.days)
  metered = usages.map(own => own.metered.units)
  area_parts = shares.split(dues.area_part, days)
  meter_parts = shares.split(dues.meter_part, if metered.sum() > 0 { metered } else { days })

  heat = usages.map(own => heat_had(own, rules))
  unraised_for_heat = dues.meter_part + dues.uncapped - dues.raise
  for_heat = if is_metered and heat.sum() > 0 {
    shares.split_wide(unraised_for_heat, heat)
  } else {
    shares.split(unraised_for_heat, days)
  }

  unraised = List.filled_by(usages.size, at => area_parts[at] + for_heat[at])
  prove unraised.sum(amount => amount.units) == dues.area_part.units + unraised_for_heat.units
  raises = split_raise(dues.raise, dues.minimum, unraised, days)
  uncapped = List.filled_by(usages.size, at => for_heat[at] + raises[at] - meter_parts[at])
  adjustments = capping.apply_to_total(uncapped, dues.cap, dues.adjustment)

  proof raises_add_up(uncapped, for_heat, raises, meter_parts)
  prove uncapped.sum(amount => amount.units) == dues.uncapped.units
  parts = List.filled_by(usages.size, at => {
    final_share = area_parts[at] + meter_parts[at] + adjustments[at]
    paid: Money = occupants.get(at)?.paid else 0
    OccupantShare {
      name: occupants.get(at)?.name,
      days: usages[at].days,
      metered_kwh: usages[at].metered,
      drawn_kwh: usages[at].drawn,
      sheltered_kwh: usages[at].sheltered,
      area_part: area_parts[at],
      metered_share: area_parts[at] + meter_parts[at],
      uncapped: uncapped[at],
      adjustment: adjustments[at],
      final_share,
      paid,
      balance: final_share - paid,
    }
  })

  prove parts.map(share => share.uncapped.units) == uncapped.map(amount => amount.units)
  prove parts.map(share => share.area_part.units) == area_parts.map(amount => amount.units)
  prove parts.map(share => meter_cents(share)) == meter_parts.map(amount => amount.units)
  prove parts.map(share => share.adjustment.units) == adjustments.map(amount => amount.units)
  proof columns_add_up(parts)
  prove parts.sum(share => share.area_part.units) == dues.area_part.units
  prove parts.sum(share => meter_cents(share)) == dues.meter_part.units
  prove parts.sum(share => share.uncapped.units) == dues.uncapped.units
  prove parts.sum(share => share.metered_kwh.units) == metered.sum()
  prove parts.sum(share => share.days) == days.sum()
  prove parts.sum(share => share.adjustment.units) == dues.adjustment.units
  prove has_metered_shares(parts, dues.area_part.units, dues.meter_part.units)
  prove has_adjustments(parts, dues.adjustment, dues.cap)
  prove has_uncapped(
    parts, unraised_for_heat.units, dues.raise.units, dues.minimum.units, rules, is_metered,
  ) by {
    prove every at, share in parts { weight_of(share, rules) == heat[at] }
    prove parts.sum(share => weight_of(share, rules)) == heat.sum()
    prove every at, share in parts {
      meter_cents(share) + share.uncapped.units - raises[at].units == for_heat[at].units
    }

    spec raised_by = raises.map(amount => amount.units)
    prove parts.map(share => share.days) == days
    prove unraised_cents(parts, raised_by) == unraised.map(amount => amount.units)
    prove goes_by_heat(parts, raised_by, unraised_for_heat.units, rules, is_metered)
    prove is_raise_split(
      raised_by,
      dues.raise.units,
      dues.minimum.units,
      unraised_cents(parts, raised_by),
      parts.map(share => share.days),
    )
  }

  parts
}

// Splits the minimum by days, and the raise by how far each share is under its part of that.
fn split_raise(raise: Money, minimum: Money, unraised: [Money], days: [Int]) -> List<Money> {
  require days.size == unraised.size
  proved require raise == 0 or unraised.sum(amount => amount.units) + raise.units <= minimum.units
  claim result.size == days.size
  claim result.sum(amount => amount.units) == raise.units
  claim every amount in result { amount >= 0 }
  claim is_raise_split(
    result.map(amount => amount.units),
    raise.units,
    minimum.units,
    unraised.map(amount => amount.units),
    days,
  )

  if raise == 0 { return List.filled(days.size, raise) }

  minimums = shares.split(minimum, days)
  under = List.filled_by(days.size, at => max(minimums[at].units - unraised[at].units, 0))
  prove under.sum() >= minimums.sum(amount => amount.units) - unraised.sum(amount => amount.units)
  raises = shares.split(raise, under)
  prove under
    == amounts_under(minimums.map(amount => amount.units), unraised.map(amount => amount.units))
  raises
}

// The metered heat and the agreed portions of the rest, or zero if that's negative. It's in
// ten-thousandths of a watt-hour, so that it isn't rounded.
fn heat_had(own: Usage, rules: Rules) -> i128 {
  heat = i128(own.metered.units) * 100_00
    + i128(own.drawn.units) * rules.neighbor_percent.units
    + i128(own.sheltered.units) * rules.exposure_percent.units
  max(heat, 0)
}

// The shares are the occupants', in order, and any other is the vacancy's, which has paid nothing.
pub spec fn are_named_and_settled(parts: [OccupantShare], occupants: [Occupant]) -> Bool {
  every at, share in parts {
    share.final_share.units == share.metered_share.units + share.adjustment.units
      and share.balance.units == share.final_share.units - share.paid.units
      and if at < occupants.size {
        share.name is some(name) and name == occupants[at].name and share.paid == occupants[at].paid
      } else {
        share.name is none and share.paid == 0
      }
  }
}

// They pay at least their area's part, and their adjustment is within the cap, and between zero and
// the one that they'd get with no cap.
pub spec fn is_protected(share: OccupantShare, cap: Money) -> Bool {
  0 <= share.area_part <= share.final_share
    and -cap.units <= share.adjustment.units <= cap.units
    and min(share.uncapped.units, 0) <= share.adjustment.units <= max(share.uncapped.units, 0)
}

// The area's part goes by days, and the meter's part by metered heat, or by days if there's none.
pub spec fn has_metered_shares(parts: [OccupantShare], area_part: Int, meter_part: Int) -> Bool {
  days = parts.sum(share => share.days)
  metered = parts.sum(share => share.metered_kwh.units)
  every share in parts {
    is_share(share.area_part.units, area_part, share.days, days)
      and if metered > 0 {
        is_share(meter_cents(share), meter_part, share.metered_kwh.units, metered)
      } else {
        is_share(meter_cents(share), meter_part, share.days, days)
      }
  }
}

// With no cap, each pays their part of `for_heat`, which is before any raise, and of the raise.
pub spec fn has_uncapped(
  parts: [OccupantShare],
  for_heat: Int,
  raise: Int,
  minimum: Int,
  rules: Rules,
  is_metered: Bool,
) -> Bool {
  opaque
  parts.is_empty() or any raises: [Int] {
    goes_by_heat(parts, raises, for_heat, rules, is_metered)
      and is_raise_split(
        raises,
        raise,
        minimum,
        unraised_cents(parts, raises),
        parts.map(share => share.days),
      )
  }
}

// Before the raises, what the apartment pays for heat goes by the heat that each had, or else by
// days.
spec fn goes_by_heat(
  parts: [OccupantShare],
  raises: [Int],
  for_heat: Int,
  rules: Rules,
  is_metered: Bool,
) -> Bool {
  days = parts.sum(share => share.days)
  heat = parts.sum(share => weight_of(share, rules))
  raises.size == parts.size and every at, share in parts {
    cents = meter_cents(share) + share.uncapped.units - raises[at]
    if is_metered and heat > 0 {
      is_share(cents, for_heat, weight_of(share, rules), heat)
    } else {
      is_share(cents, for_heat, share.days, days)
    }
  }
}

// What each would pay with no cap, before the raises.
spec fn unraised_cents(parts: [OccupantShare], raises: [Int]) -> [Int] {
  range_list(0, min(parts.size, raises.size))
    .map(at => parts[at].metered_share.units + parts[at].uncapped.units - raises[at])
}

// Any raise takes the shares toward their parts of the minimum, which go by days.
spec fn is_raise_split(
  raises: [Int],
  raise: Int,
  minimum: Int,
  unraised: [Int],
  days: [Int],
) -> Bool {
  opaque
  if raise == 0 { return raises.all(cents => cents == 0) }
  any minimums: [Int] {
    goes_by_days(minimums, minimum, days) and fills_toward(minimums, raises, raise, unraised)
  }
}

spec fn goes_by_days(cents: [Int], total: Int, days: [Int]) -> Bool {
  cents.size == days.size
    and cents.sum() == total
    and every at, own in days { is_share(cents[at], total, own, days.sum()) }
}

// The raise goes by how far each is under their minimum. It takes nobody above theirs, and costs
// nothing to one who pays it already.
spec fn fills_toward(minimums: [Int], raises: [Int], raise: Int, unraised: [Int]) -> Bool {
  under = amounts_under(minimums, unraised)
  raises.size == under.size and every at, cents in raises {
    is_share(cents, raise, under[at], under.sum())
      and unraised[at] <= unraised[at] + cents <= max(unraised[at], minimums[at])
  }
}

spec fn amounts_under(minimums: [Int], cents: [Int]) -> [Int] {
  range_list(0, min(minimums.size, cents.size)).map(at => max(minimums[at] - cents[at], 0))
}

// Each is cut back to the cap, and then one side shrinks to meet the apartment's adjustment.
pub spec fn has_adjustments(parts: [OccupantShare], adjustment: Money, cap: Money) -> Bool {
  capping.is_brought_to(
    adjustment.units,
    parts.map(share => share.adjustment.units),
    parts.map(share => max(-cap.units, min(share.uncapped.units, cap.units))),
  )
}

spec fn meter_cents(share: OccupantShare) -> Int {
  share.metered_share.units - share.area_part.units
}

// A percentage is in hundredths.
spec fn weight_of(share: OccupantShare, rules: Rules) -> Int {
  agreed = rules.neighbor_percent.units * share.drawn_kwh.units
    + rules.exposure_percent.units * share.sheltered_kwh.units
  max(100 * 100 * share.metered_kwh.units + agreed, 0)
}

proof fn raises_add_up(uncapped: [Money], for_heat: [Money], raises: [Money], by_meter: [Money]) {
  require for_heat.size == uncapped.size,
    raises.size == uncapped.size,
    by_meter.size == uncapped.size
  require every at, amount in uncapped {
    amount.units == for_heat[at].units + raises[at].units - by_meter[at].units
  }

  claim uncapped.sum(amount => amount.units)
    == for_heat.sum(part => part.units)
      + raises.sum(part => part.units)
      - by_meter.sum(part => part.units)
}

proof fn columns_add_up(parts: [OccupantShare]) {
  require every share in parts {
    share.final_share.units == share.metered_share.units + share.adjustment.units
  }

  claim parts.sum(share => share.metered_share.units)
    == parts.sum(share => share.area_part.units) + parts.sum(share => meter_cents(share))
  claim parts.sum(share => share.final_share.units)
    == parts.sum(share => share.metered_share.units) + parts.sum(share => share.adjustment.units)
}
