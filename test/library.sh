#!/bin/sh
# Checks that another project can add the library and call it. It runs in an empty folder.
set -eu

project="$(dirname "$0")/.."

stet new caller tool empty > /dev/null
cd caller
stet add "$project" heat/shared_walls

# A caller can build the input without JSON, name each part of the statement, and tell why a
# building was refused.
cat > src/main.stet <<'END'
import time { Date, YearMonth }
import heat/shared_walls {
  Apartment, Basis, Building, Cap, Estimate, Household, Kwh, Money, Month, Occupant, OccupantShare,
  Problem, Rules, Statement, Transfer, Wall,
}

fn pair() -> Building {
  Building {
    bill: 1000,
    rules: Rules {
      area_percent: 30,
      comfort_c: 20,
      heating_below_c: 12,
      neighbor_percent: 100,
      exposure_percent: 0,
      cap: Cap.amount(100),
    },
    months: [Month { month: YearMonth { year: 2026, month: 4 }, outdoor_c: 10 }],
    apartments: [
      Apartment { name: "A", area_m2: 50, outside_w_per_k: 0, heat_kwh: [350], indoor_c: [21] },
      Apartment { name: "B", area_m2: 50, outside_w_per_k: 0, heat_kwh: [none], indoor_c: [19] },
    ],
    walls: [Wall { between: ("A", "B"), w_per_k: 100 }],
  }
}

fn main() {
  statement: Statement = shared_walls.divide(pair())
  household: Household = statement.households[1]
  estimate: Estimate = household.estimates[0]
  transfer: Transfer = statement.transfers[0]
  pays: Money = household.final_share
  drew: Kwh = transfer.kwh
  Console.print("{pays} {estimate.kwh} {drew} {transfer.basis == Basis.measured}")
  Console.print("{household.meter_poorly_read} {household.sensor_poorly_read}")

  var leased = pair()
  from = Date { year: 2026, month: 4, day: 11 }
  leased.apartments[1].occupants = [Occupant { name: "Lease", from, to: none, paid: 400 }]
  for at in 0..2 {
    share: OccupantShare = shared_walls.divide(leased).households[1].occupants[at]
    Console.print("{share.name else "nobody"} {share.days} {share.balance}")
  }

  var agreed = pair()
  agreed.rules.minimum_percent = 100
  raised: Household = shared_walls.divide(agreed).households[0]
  Console.print("{raised.minimum_share} {raised.shortfall} {raised.final_share}")

  _ = shared_walls.divide(Building { ..pair(), months: [] }) catch problem {
    Console.print("{problem == Problem.no_months}: {problem}")
  }
}
END
stet run > printed
printf '%s\n' '509.35 206.000 144.000 true' 'true false' 'Lease 20 -64.77' 'nobody 10 174.12' \
  '500.00 9.35 500.00' 'true: there are no months' | diff - printed
