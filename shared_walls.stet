// Divides a heating bill, allowing for the heat that passes between a building's apartments. This
// is all that other projects can use. The types are described where they're declared, in src/.

pub module

import json
import ./src/billing
import ./src/building
import ./src/subdividing
import ./src/units
import ./src/walls

// Reads a building from JSON. An unknown field is refused, since it may be a misspelled one.
pub fn parse(source: [u8]) -> Building fails json.Error { building.parse(source) }

// Divides the bill under the owners' rules. README.md gives the method, and what's proved of it.
pub fn divide(given: Building) -> Statement fails Problem { billing.divide(given) }

// What the manager supplies.
pub type Building = building.Building
pub type Rules = building.Rules
pub type Cap = building.Cap
pub type Month = building.Month
pub type Apartment = building.Apartment
pub type Occupant = building.Occupant
pub type Wall = building.Wall
pub type Name = building.Name

// What comes back.
pub type Statement = billing.Statement
pub type Household = billing.Household
pub type Estimate = billing.Estimate
pub type OccupantShare = subdividing.OccupantShare
pub type Transfer = walls.Transfer
pub type Basis = walls.Basis
pub type Problem = building.Problem

// The quantities in them.
pub type Money = units.Money
pub type Kwh = units.Kwh
pub type SquareMeters = units.SquareMeters
pub type Percent = units.Percent
pub type Celsius = units.Celsius
pub type WattsPerKelvin = units.WattsPerKelvin

// The ranges that the input has to be in.
pub type Amount = units.Amount
pub type MonthlyHeat = units.MonthlyHeat
pub type FloorArea = units.FloorArea
pub type Portion = units.Portion
pub type Temperature = units.Temperature
pub type Conductance = units.Conductance
