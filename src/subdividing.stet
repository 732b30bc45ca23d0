// Divides an apartment's share of the bill among its occupants.
import json { Json }
import ./building { Occupant }
import ./units { Kwh }
import ./usage { Usage }

// One occupant's part of their household's figures. The days that nobody covers make one more
// occupant, the vacancy.
pub data OccupantShare {
  name: Text?,  // This is none for the vacancy.
  days: Int,    // In the bill's months.
  metered_kwh: Kwh,
  drawn_kwh: Kwh,  // These may miss the household's by rounding.
  sheltered_kwh: Kwh,
}

pub OccupantShare is Json { writes_null = true }

// Returns a share for each usage. One that comes after the occupants' is the vacancy's.
pub fn among(occupants: [Occupant], usages: [Usage]) -> List<OccupantShare> {
  List.filled_by(usages.size, at => OccupantShare {
    name: occupants.get(at)?.name,
    days: usages[at].days,
    metered_kwh: usages[at].metered,
    drawn_kwh: usages[at].drawn,
    sheltered_kwh: usages[at].sheltered,
  })
}
