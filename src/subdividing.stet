// Divides an apartment's share of the bill among its occupants.
import json { Json }
import ./building { Occupant, Rules }
import ./capping
import ./shares
import ./units { Kwh, Money }
import ./usage { Usage }

// One occupant's part of their household's figures. The days that nobody covers make one more
// occupant, the vacancy.
pub data OccupantShare {
  name: Text?,  // This is none for the vacancy.
  days: Int,    // In the bill's months.
  metered_kwh: Kwh,
  drawn_kwh: Kwh,  // These may miss the household's by rounding.
  sheltered_kwh: Kwh,
  area_part: Money,
  metered_share: Money,  // The area's part and the meter's part together.
  uncapped: Money,       // The adjustment that they would get if there were no cap.
  adjustment: Money,
  final_share: Money,
  paid: Money,
  balance: Money,  // What's left to pay. A negative amount is a refund.
}

pub OccupantShare is Json { writes_null = true }

// The apartment's amounts, which its occupants' have to add up to, and its cap.
pub data Dues {
  area_part: Money,
  meter_part: Money,
  uncapped: Money,
  adjustment: Money,
  cap: Money,
}

// Returns a share for each usage. One that comes after the occupants' is the vacancy's.
// `is_metered` says whether any meter in the building recorded heat.
pub fn among(
  occupants: [Occupant],
  usages: [Usage],
  dues: Dues,
  rules: Rules,
  is_metered: Bool,
) -> List<OccupantShare> {
  if usages.is_empty() { return [] }

  days = usages.map(own => own.days)
  metered = usages.map(own => own.metered.units)
  area_parts = shares.split(dues.area_part, days)
  meter_parts = shares.split(dues.meter_part, if metered.sum() > 0 { metered } else { days })

  heat = usages.map(own => heat_had(own, rules))
  for_heat = if is_metered and heat.sum() > 0 {
    shares.split_wide(dues.meter_part + dues.uncapped, heat)
  } else {
    shares.split(dues.meter_part + dues.uncapped, days)
  }

  uncapped = List.filled_by(usages.size, at => for_heat[at] - meter_parts[at])
  adjustments = capping.apply_to_total(uncapped, dues.cap, dues.adjustment)

  List.filled_by(usages.size, at => {
    final_share = area_parts[at] + meter_parts[at] + adjustments[at]
    paid: Money = occupants.get(at)?.paid else 0
    OccupantShare {
      name: occupants.get(at)?.name,
      days: usages[at].days,
      metered_kwh: usages[at].metered,
      drawn_kwh: usages[at].drawn,
      sheltered_kwh: usages[at].sheltered,
      area_part: area_parts[at],
      metered_share: area_parts[at] + meter_parts[at],
      uncapped: uncapped[at],
      adjustment: adjustments[at],
      final_share,
      paid,
      balance: final_share - paid,
    }
  })
}

// The metered heat and the agreed portions of the rest, or zero if that's negative. It's in
// ten-thousandths of a watt-hour, so that it isn't rounded.
fn heat_had(own: Usage, rules: Rules) -> i128 {
  heat = i128(own.metered.units) * 100_00
    + i128(own.drawn.units) * rules.neighbor_percent.units
    + i128(own.sheltered.units) * rules.exposure_percent.units
  max(heat, 0)
}
