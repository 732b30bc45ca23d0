// Divides a building's bill, and picks out what a test wants to look at.
import ./billing { Household, Statement }
import ./building { Building }
import ./subdividing { OccupantShare }
import ./units { Money }

pub fn homes_of(building: Building) -> List<Household> { billing.divide(building).households }

pub fn final_shares(building: Building) -> List<Money> {
  homes_of(building).map(home => home.final_share)
}

pub fn occupants_of(building: Building, at: Int) -> List<OccupantShare> {
  homes_of(building)[at].occupants
}

pub fn occupants_pay(building: Building, at: Int) -> List<Money> {
  occupants_of(building, at).map(each => each.final_share)
}

// Returns none for a generated building that has nothing to estimate from, so that a test can skip
// it. Any other refusal fails the test. The two models check which buildings are refused.
pub fn divide_ordinary(building: Building) -> Statement? {
  billing.divide(building) catch :nothing_to_estimate_from(_) { return none }
}

// The same for a building whose values may be so extreme that an estimate is too large.
pub fn divide_extreme(building: Building) -> Statement? {
  divide_ordinary(building) catch :estimate_too_large(_) { return none }
}
