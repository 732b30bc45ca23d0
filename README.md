# Heat Through Shared Walls

In a very well insulated building, one household can turn its heating off and live on warmth from next door.
This program divides the building's heating bill with that in mind. From meter readings, temperatures, floor
areas and walls, it estimates who warmed whom, and adjusts each household's share under the owners' rules.
It's a Stet library, with a small command that drives it.

## Dividing a bill
Run these commands in this folder:

    stet build
    tmp/main example/building.json           # a report for people
    tmp/main --json < example/building.json  # the same figures for programs

In the example, 1 Middle has turned its heating off. The report begins:

    Of the bill of 1260.00, 378.00 goes by floor area, and 882.00 pays for 5010.270 kWh.

    Apartment  Metered share  Neighbors  Exposure  Limits  Adjustment  Final share
    1 West            341.68     -32.89     +3.30    0.00      -29.59       312.09
    1 Middle           69.52     +76.26    +35.49    0.00     +111.75       181.27
    1 East            321.49     -26.46     +3.29    0.00      -23.17       298.32
    Top               527.31     -16.91    -42.08    0.00      -58.99       468.32
    Total            1260.00       0.00      0.00    0.00        0.00      1260.00

It goes on to list the heat behind those amounts, and each estimate and limit that applied. The command exits
with 1 for a mistake in the building, 2 for a wrong option or an unreadable file, and 3 if its output was lost.

**Read [the warnings](#before-you-send-the-bills) before you send anyone a bill.**

## The input
Start from [example/building.json](example/building.json). Every field is required, except
`minimum_percent` and `occupants`.

| Field | Meaning |
|-|-|
| `bill` | The amount to divide, in any currency with cents. |
| `rules.area_percent` | How much of the bill goes by floor area. The rest goes by the meters. |
| `rules.heating_below_c` | A month that's colder than this outdoors is a *heating month*. |
| `rules.comfort_c` | The indoor temperature that estimates and allowances assume. |
| `rules.neighbor_percent` | How much of the heat through shared walls is paid for. |
| `rules.exposure_percent` | How much of an exposed apartment's extra loss is made good. |
| `rules.cap` | `{"amount": 120.00}` or `{"percent_of_metered_share": 25}`. |
| `rules.minimum_percent` | How much of the bill sets [each household's minimum](#a-minimum-share). Missing or `null` means none. |
| `months` | Each `month`, with its mean `outdoor_c`. |
| `apartments` | Each `name` and `area_m2`, and `outside_w_per_k` for all its outside surfaces together. |
| | The `heat_kwh` used in each month and its mean `indoor_c`, with `null` for a gap. |
| | `occupants`, to split its share among [those who moved in and out](#occupants-who-move-in-and-out). |
| `walls` | Each shared wall, floor or ceiling: the two names it's `between`, and its `w_per_k`. |
| | If two apartments share several, name the pair in one order, or the building is refused. |

A surface's W/K is its area times its U-value. Numbers are exact decimals, with up to 3 places for kWh,
6 for W/K and 2 for the rest. A percentage is from 0 to 100. So that nothing overflows, a bill is at most
10¹², an area or a reading at most a million, a temperature within ±100 °C, and all walls together at most
ten million W/K.

## How the bill is divided
1. **Gaps.** A missing meter reading is estimated from the household's own use in other heating months,
   scaled by *degree-hours*: a month's hours times how far it was below `comfort_c` outdoors. A meter or a
   sensor is *poorly read* if its readings cover less than half of the heating months' degree-hours. A poorly
   read meter's gap is instead the building's use for that floor area, less the month's part of the
   household's heat in steps 3 and 4, and at least zero. A gap is zero outside the heating months, or if no
   reading in the building is above zero.
2. **The metered share** is an *area part*, which goes by floor area, and a *meter's part*, which goes by the
   meters, or by floor area if none moved. The meters' parts set the price of a kWh.
3. **Neighbors.** In heating months, a wall passes its W/K times the difference in temperature times the
   hours. Where a temperature is missing, the wall's mean difference in the other heating months stands in.
   The colder side pays the warmer one.
4. **Exposure.** An apartment with more outside W/K than the building's average for its floor area is
   credited that excess times the degree-hours. Those with less pay for the heat that they saved by shelter.
5. **Limits.** A household's *adjustment* starts as its amounts from steps 3 and 4 together. First, a credit is
   cut back to the meter's part. Then each charge or credit is cut back to the cap. After each cut, the larger
   side, charges or credits, shrinks in proportion until the two match.
6. **The minimum,** if the owners set one, raises the shares that are under it.

In the JSON, `uncapped` is the adjustment that all six steps would give if there were no cap.
[NOTES.md](NOTES.md) has the finer rules.

### A minimum share
`minimum_percent` of the bill is rounded and split by floor area, just as the area parts are, which gives each
household's `minimum_share`. A share that comes out of step 5 under its minimum is raised to it, and its
`shortfall` is how far under it was. The total is taken off the other households, in proportion to how far
above their minimums they are. The change shows under Limits.

In the example, set `"minimum_percent": 70` and make all of 1 Middle's temperatures `null`. It then pays
162.20 in place of 105.01, and the report says:

    1 Middle: its share came out 57.19 under the minimum of 162.20.

The cap outranks the minimum. With a cap of 50.00, 1 Middle is raised only to 119.52, and the report adds:

    1 Middle: the limits leave its share 42.68 under the minimum of 162.20.

### Occupants who move in and out
To split an apartment's share among its tenants, list them. That changes no apartment's figures. Add this
to 1 East in the example:

```json
"occupants": [
  {"name": "Lease 2", "from": "2023-04-01", "to": "2025-12-15", "paid": 120.00},
  {"name": "Lease 3", "from": "2026-01-10", "to": null, "paid": 130.00}
],
```

The report then has this table after its first one, and the JSON has more figures in each household's
`occupants`. A negative balance is a refund.

    Apartment  Occupant  Days  Metered share  Adjustment  Final share    Paid  Balance
    1 East     Lease 2     45         107.19       -6.29       100.90  120.00   -19.10
    1 East     Lease 3     50         143.34      -11.64       131.70  130.00    +1.70
    1 East     (vacant)    25          70.96       -5.24        65.72    0.00   +65.72

Both dates are included, and `to` is `null` for someone who's staying. `paid` is their advance payments, and
has the bill's range. Names may repeat, but no two occupants may share a date. Only days in the bill's months
count, and each occupant needs at least one. The days that nobody covers make one more occupant, the *vacancy*,
whose name in the JSON is `null`. An empty list means that the apartment was vacant throughout.

- Each month's reading or estimate goes by their days in that month. Steps 3 and 4 go by the hours and the
  degree-hours of their days.
- The area part goes by days. The meter's part goes by their metered kWh, or by days if that's all zero.
- What the apartment would pay for heat with no cap, before any raise to its minimum, goes by the heat that each
  had. That's their metered kWh plus the agreed percentages of their kWh in steps 3 and 4, and at least zero.
  It goes by days if nobody had any, or if the building metered none.
- A raise goes by how far each would then be under their days' part of the minimum. Those two amounts, less
  their meter's part, are their `uncapped`.
- Each `uncapped` is cut back to the apartment's cap. If they then add up to more than the apartment's
  adjustment, the charges shrink in proportion, and if to less, the credits do.

## Before you send the bills
**Check the input,** because the program can't notice these mistakes:
- A reading has to be the heat used in that month, and not the meter's running total.
- A wall that's listed twice in the same order is counted twice.

**Look for poorly read meters and sensors.** The report has a note for each, and the JSON has
`meter_poorly_read` and `sensor_poorly_read`.
- An estimate is a guess, and the household may really have used more or less.
- A poorly read sensor's few readings stand in for the whole season, and with none, its walls transfer nothing.
  A household can gain either way. In the example, 1 Middle would pay 105.01 with no sensor, and 69.52 with
  just a first reading of 22, in place of 181.27. Enter temperatures that the owners agree on, or set a minimum.
- If no meter moved, the whole bill goes by floor area. But any reading above zero, however small, brings back
  the usual estimates, which can then take nearly all of the meters' part.

**If there's a minimum, check the cap.**
- A household can still pay less than its minimum. A cap that's a percentage is smallest for a household that
  turns its heating off, so it can cancel that household's raise.
- With a low cap, a minimum can cost a household that's above its own, or lower a share until it's under its own.
- To have the minimums paid, agree on a cap that no `uncapped` is over. The cap comes first, so it can move
  shares even then, and the report says so if it did.

**If tenants moved, check their bills.**
- A month's heat is spread evenly over its days, so a move in mid-month is approximate.
- A gap in a tenant's temperature takes the wall's mean difference, empty months included. So a tenant who was
  as warm as their neighbor can be billed for heat from them. Enter an agreed temperature for the gap.
- A gap in a tenant's meter reading follows the apartment's use, whoever lived there. Enter an agreed reading.
- A credit that one occupant can't take, having paid too little for heat, goes to the other occupants.
- When one occupant is over the cap, the report says so, and the others' amounts can move too.
- Each listed lease has the whole cap, so list a renewed lease as one occupant.

## The library
`shared_walls.divide` takes a `Building`, which you can parse or build yourself. It returns a `Statement`,
or fails with a `Problem`. It reads no files. [shared_walls.stet](shared_walls.stet) lists the types.
In your own project, run `stet add DIR heat/shared_walls`, where DIR is this folder. Then save this as
src/main.stet, and run `stet run < DIR/example/building.json`:

```stet
import io
import heat/shared_walls

fn main() {
  statement = shared_walls.divide(shared_walls.parse(io.read_stdin()))
  for household in statement.households {
    Console.print("{household.name} pays {household.final_share}")
  }
}
```

## What's proved, and what's tested
The brief's rules are proved of every statement that `divide` returns:
- The final shares add up to the bill, to the cent.
- No household's adjustment is more than the agreed cap, up or down.
- The heat that's credited to one apartment is debited equally to its neighbor.
- A wall transfers nothing if its two sides were equally warm whenever both were measured.

These are proved too, with each split of money right to within a cent, and heat to the nearest watt-hour:
- Nobody pays less than their area part, and the table of shares adds up, across and down.
- Every reading is billed as given, and every gap has the estimate that step 1 gives from the statement's heat.
  A meter or a sensor is marked if it's poorly read, and not otherwise.
- The metered shares follow step 2, and each wall's heat follows step 3. If no meter moved, the metered shares
  go by floor area, and nothing is owed for neighbors or exposure.
- The heat in steps 3 and 4 is paid for at the agreed percentages of the meters' price, up to as much as was
  metered. A household that warmed its neighbors on balance, or is more exposed than the average, is never
  charged for that.
- Step 5 cuts no more than it says, and each adjustment is between zero and its `uncapped`.
- The minimums and the shortfalls are as described. So are the raises and who pays for them, unless that could
  break a limit, even by an odd cent. The cap and the area part hold with any minimum.
- Occupants' days are counted rightly, and their shares add up to their apartment's. Each pays at least their
  area part, and has an adjustment within the cap. Their money is split as described, given their heat.
- A building whose parts don't fit together, as with a repeated name or a wall to nowhere, is refused. No other
  is, if its meters were read in every heating month.

These are only tested, by worked examples and on generated buildings, where whole statements have to equal a
separate model's:
- The heat that's saved by shelter, and each occupant's part of their apartment's heat.
- Who pays how much when the minimum has to give way to a limit, which is common with a low cap.
- Who gets an odd cent, which way a half is rounded, and when a gap can't be estimated.
- That `uncapped` is what a run with no cap gives, that a minimum changes no kWh and no amount before Limits,
  and that listing occupants changes no apartment's figures.

The JSON, the report, the reasons for refusals, the exit codes and this page's examples are only tested too.
Ranges and overflow are checked as the program runs, and the proofs don't rule out a panic. Scripts run the
largest numbers over 120,000 months, and 10,000 apartments over ten years, which takes under a second.

`divide`'s claims are in [src/billing.stet](src/billing.stet), which is the place to start reading the code. To
check a change, run `stet prove --thorough` and then `stet test --thorough --scripts`.
