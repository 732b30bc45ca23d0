// The lemmas behind subdividing.stet's claims. None of this runs.
part of subdividing

proof fn raises_add_up(
  uncapped: [Money],
  for_heat: [Money],
  raises: [Money],
  meter_parts: [Money],
) {
  require for_heat.size == uncapped.size,
    raises.size == uncapped.size,
    meter_parts.size == uncapped.size
  require every at, amount in uncapped {
    amount.units == for_heat[at].units + raises[at].units - meter_parts[at].units
  }

  claim total_cents(uncapped)
    == total_cents(for_heat) + total_cents(raises) - total_cents(meter_parts)
}

// The shares have the amounts that were worked out, so they have the same totals.
proof fn columns_are_shown(
  parts: [OccupantShare],
  area_parts: [Money],
  meter_parts: [Money],
  uncapped: [Money],
  adjustments: [Money],
) {
  require area_parts.size == parts.size, meter_parts.size == parts.size
  require uncapped.size == parts.size, adjustments.size == parts.size
  require every at, share in parts {
    share.area_part == area_parts[at]
      and meter_cents(share) == meter_parts[at].units
      and share.uncapped == uncapped[at]
      and share.adjustment == adjustments[at]
      and share.final_share.units == share.metered_share.units + share.adjustment.units
  }

  claim parts.map(share => share.adjustment.units) == in_cents(adjustments)
  claim parts.sum(share => share.area_part.units) == total_cents(area_parts)
  claim parts.sum(share => share.uncapped.units) == total_cents(uncapped)
  claim parts.sum(share => share.adjustment.units) == total_cents(adjustments)
  claim parts.sum(share => share.metered_share.units)
    == total_cents(area_parts) + total_cents(meter_parts)
  claim parts.sum(share => share.final_share.units)
    == total_cents(area_parts) + total_cents(meter_parts) + total_cents(adjustments)
}

proof fn metered_shares_are_split(
  parts: [OccupantShare],
  days: [Int],
  metered: [Int],
  area_parts: [Money],
  meter_parts: [Money],
  dues: Dues,
) {
  spec weights = if metered.sum() > 0 { metered } else { days }

  require area_parts.size == parts.size, meter_parts.size == parts.size
  require parts.map(share => share.days) == days,
    parts.map(share => share.metered_kwh.units) == metered
  require every at, share in parts {
    share.area_part == area_parts[at] and meter_cents(share) == meter_parts[at].units
  }

  require every at, own in days {
    is_share(area_parts[at].units, dues.area_part.units, own, days.sum())
  }

  require every at, weight in weights {
    is_share(meter_parts[at].units, dues.meter_part.units, weight, weights.sum())
  }

  claim has_metered_shares(parts, dues.area_part.units, dues.meter_part.units)
}

proof fn uncapped_is_split(
  parts: [OccupantShare],
  days: [Int],
  heat: [i128],
  area_parts: [Money],
  for_heat: [Money],
  raises: [Money],
  dues: Dues,
  rules: Rules,
  is_metered: Bool,
) {
  require heat.size == parts.size, area_parts.size == parts.size
  require for_heat.size == parts.size, raises.size == parts.size
  require parts.map(share => share.days) == days
  require every at, share in parts {
    weight_of(share, rules) == heat[at]
      and share.area_part == area_parts[at]
      and meter_cents(share) + share.uncapped.units == for_heat[at].units + raises[at].units
  }

  require if is_metered and heat.sum() > 0 {
    every at, had in heat {
      is_share(for_heat[at].units, dues.for_heat.units, had, heat.sum())
    }
  } else {
    every at, own in days {
      is_share(for_heat[at].units, dues.for_heat.units, own, days.sum())
    }
  }

  require is_raise_split(
    in_cents(raises),
    dues.with_no_cap(),
    added_cents(area_parts, for_heat),
    days,
  )
  claim has_uncapped(parts, dues.with_no_cap(), rules, is_metered)

  prove unraised_cents(parts, in_cents(raises)) == added_cents(area_parts, for_heat)
  prove goes_by_heat(parts, in_cents(raises), dues.for_heat.units, rules, is_metered)
}
