# Heat Through Shared Walls

Divides a very well insulated building's heating bill, allowing for apartments that stay warm on their
neighbors' heat. It's a Stet library, with a small command that drives it.

    stet build
    tmp/main example/building.json           # a report for people
    tmp/main --json < example/building.json  # the same figures for programs

In the example, 1 Middle has turned its heating off. The report begins:

    Of the bill of 1260.00, 378.00 goes by floor area, and 882.00 pays for 5010.270 kWh.

    Apartment  Metered share  Neighbors  Exposure  Limits  Adjustment  Final share
    1 West            341.68     -32.89     +3.30    0.00      -29.59       312.09
    1 Middle           69.52     +76.26    +35.49    0.00     +111.75       181.27
    1 East            321.49     -26.46     +3.29    0.00      -23.17       298.32
    Top               527.31     -16.91    -42.08    0.00      -58.99       468.32
    Total            1260.00       0.00      0.00    0.00        0.00      1260.00

It goes on to list the heat behind those amounts, wall by wall, and each estimate and limit that
applied. The command exits with 1 for a mistake in the building, 2 for a wrong option or an unreadable
file, and 3 if its output was lost.

## The input
Start from [example/building.json](example/building.json). Every field is required, except
`minimum_percent` and `occupants`.

| Field | Meaning |
|-|-|
| `bill` | The amount to divide, in any currency with cents. |
| `rules.area_percent` | How much of the bill goes by floor area. The rest goes by the meters. |
| `rules.heating_below_c` | A month that's colder than this outdoors is a *heating month*. |
| `rules.comfort_c` | The indoor temperature that estimates and allowances assume. |
| `rules.neighbor_percent` | How much of the heat through shared walls is paid for. |
| `rules.exposure_percent` | How much of an exposed apartment's extra loss is made good. |
| `rules.cap` | `{"amount": 120.00}` or `{"percent_of_metered_share": 25}`. |
| `rules.minimum_percent` | How much of the bill sets [each household's minimum](#a-minimum-share). Missing or `null` means none. |
| `months` | Each `month`, with its mean `outdoor_c`. |
| `apartments` | Each `name` and `area_m2`, and `outside_w_per_k` for all its outside surfaces together. |
| | `heat_kwh` used and mean `indoor_c`, with an entry for each month and `null` for a gap. |
| | `occupants`, to split its share among [those who moved in and out](#occupants-who-move-in-and-out). |
| `walls` | Each shared wall, floor or ceiling: the two names it's `between`, and its `w_per_k`. |
| | List each once. If two apartments share several, name the pair in one order, or it's refused. |

A surface's W/K is its area times its U-value. Numbers are exact decimals, with up to 3 places for kWh,
6 for W/K and 2 for the rest. So that nothing overflows, a bill is at most 10¹², an area or a reading
at most a million, a temperature within ±100 °C, and all walls together at most ten million W/K.

## How the bill is divided
1. **Gaps.** A missing meter reading is the household's own use in other heating months, scaled by
   *degree-hours*: a month's hours times how far it was below `comfort_c` outdoors. A meter or a sensor is
   *poorly read* if its readings cover less than half of the heating months' degree-hours. A poorly read
   meter's gap is instead the building's use for that floor area, less the month's part of the
   household's heat from neighbors and saved by shelter (steps 3 and 4), and at least zero. Outside the
   heating months, a gap is zero. If no reading in the building is above zero, in any month, every gap is
   zero and the whole bill goes by floor area. **Any reading above zero, however small, brings back the
   usual estimates,** which can then take nearly all of the meters' part.
2. **The metered share** is a part by floor area and a part by the meters. The meters' part also sets
   the price of a kWh.
3. **Neighbors.** In heating months, a wall passes its W/K times the difference in temperature times
   the hours. Where a temperature is missing, the wall's mean difference in the other heating months
   stands in. The colder side pays the warmer one.
4. **Exposure.** An apartment with more outside W/K than the building's average for its floor area is
   credited that excess times the degree-hours. Those with less than the average pay for it.
5. **Limits.** First, each net credit is cut back to what the household paid for heat, and the charges
   shrink in proportion to match. That's the adjustment with no cap, `uncapped` in the JSON. Then each is
   cut back to the cap. If charges and credits then differ, the larger side shrinks in proportion.
6. **The minimum,** if the owners set one, comes last. `uncapped` allows for it too.

[NOTES.md](NOTES.md) has the finer rules, and any question that's still open.

## A minimum share
`minimum_percent` of the bill, from 0 to 100, is rounded and split by floor area, just as the area parts
are. That gives each household's `minimum_share`. A share that comes out of step 5 under its minimum is
raised to it, and its `shortfall` is how far under it was. The total is taken off the households that are
above theirs, in proportion to how far above they are. The change is part of the adjustment, and shows
under Limits.

In the example, set `"minimum_percent": 70` and make all of 1 Middle's temperatures `null`. It then pays
162.20 in place of 105.01, and the report says:

    1 Middle: its share came out 57.19 under the minimum of 162.20.

**The cap outranks the minimum, so a household can still pay less than its minimum.** With a cap of 50.00,
1 Middle is raised only to 119.52. Every household that ends under its minimum is told by how much:

    1 Middle: the limits leave its share 42.68 under the minimum of 162.20.

The minimum also never takes anyone under their area part, or gives anyone an adjustment that isn't between
zero and their `uncapped`. What can't be taken off one household is taken off the others, and if they have no
room, the raises shrink. If charges and credits still differ, the larger side shrinks. So with a low cap, a
minimum can cost a household that's above its own, or lower a share until it's under its own. To have the
minimums paid, agree on a cap that no `uncapped` is over. The cap comes first, so it can move shares even
then, and the report has a line if it did.

## Occupants who move in and out
To split an apartment's share among its tenants, list them. That changes no apartment's figures. Add this
to 1 East in the example:

```json
"occupants": [
  {"name": "Lease 2", "from": "2023-04-01", "to": "2025-12-15", "paid": 120.00},
  {"name": "Lease 3", "from": "2026-01-10", "to": null, "paid": 130.00}
],
```

The report then has this table after its first one, and the JSON has more figures in each household's
`occupants`. A negative balance is a refund.

    Apartment  Occupant  Days  Metered share  Adjustment  Final share    Paid  Balance
    1 East     Lease 2     45         107.19       -6.29       100.90  120.00   -19.10
    1 East     Lease 3     50         143.34      -11.64       131.70  130.00    +1.70
    1 East     (vacant)    25          70.96       -5.24        65.72    0.00   +65.72

Both dates are included, and `to` is `null` for someone who's staying. `paid` is their advance payments,
and has the bill's range. Names may repeat. Only days in the bill's months count, and each occupant needs
at least one. No two may share a date. The days that nobody covers make one more occupant, the *vacancy*,
whose name in the JSON is `null`. So an empty list means vacant throughout.

- **Heat.** Each month's reading or estimate goes by their days in that month. Each wall is worked out as
  in step 3, over their days, with the wall's mean difference standing in for a gap. The heat saved by
  shelter goes by the degree-hours of their days.
- **The metered share.** The area part goes by days, and the meter's part by their metered kWh, or by days
  if that's all zero.
- **With no cap,** the apartment would pay its meter's part plus its `uncapped` for heat. That goes by the
  heat that each had: their metered kWh, plus the agreed percentages of their kWh from neighbors and saved
  by shelter, and at least zero. It goes by days if all are zero, or if the building metered no heat. That
  amount, less their meter's part, is their `uncapped`.
- **The minimum.** If it raises the apartment's `uncapped`, that split is made without the raise. The
  apartment's minimum is then split by days. The raise goes in proportion to how far each is under their
  part of it, and is added to their `uncapped`. One who isn't under gets none.
- **The cap.** Each `uncapped` is cut back to the apartment's cap. If they then add up to more than the
  apartment's adjustment, the charges shrink in proportion to match, and if to less, the credits do. So
  when one occupant is over the cap, the others' amounts can move too. The report has a note for each
  who is over it.

**A month's heat is spread evenly over its days, so a move in mid-month is approximate.**

**A gap in a tenant's temperature takes the wall's mean difference, empty months included.** So a tenant
who was as warm as their neighbor whenever measured can be billed for heat from them, because the apartment
was colder while it stood empty. The remedy is to enter an agreed temperature for the gap.

There are three more limits to know of:
- A gap in a tenant's meter reading follows the apartment's use, whoever lived there. The remedy is to enter
  an agreed reading.
- A credit that one occupant can't take, having paid too little for heat, goes to the apartment's other
  occupants.
- Each listed lease has the whole cap, so list a renewed lease as one occupant.

## Before you send the bills
Look for poorly read meters and sensors. The report has a note for each, before that household's others,
and the JSON has `meter_poorly_read` and `sensor_poorly_read` for every household.

An estimate is a guess, and the household may really have used more or less. **A poorly read sensor's few
readings are used, and stand in for the whole season.** With no readings, its walls transfer nothing, because
nobody is charged without evidence. A household can gain either way. In the example, 1 Middle pays 181.27.
It would pay 105.01 with no sensor, and 69.52 with the temperatures 22, `null`, `null` and `null`. One remedy
is to enter temperatures that the owners agree on. A second is [a minimum share](#a-minimum-share), which
limits what it can gain.

## The library
`shared_walls.divide` takes a `Building`, which you can parse or build yourself. It returns a `Statement`,
or fails with a `Problem`. It reads no files. [shared_walls.stet](shared_walls.stet) lists the types.
In your own project, run `stet add DIR heat/shared_walls`, where DIR is this folder. Then save this as
src/main.stet, and run `stet run < DIR/example/building.json`:

```stet
import io
import heat/shared_walls

fn main() {
  statement = shared_walls.divide(shared_walls.parse(io.read_stdin()))
  for household in statement.households {
    Console.print("{household.name} pays {household.final_share}")
  }
}
```

## What's proved, and what's tested
These are proved of every statement that `divide` returns.

**The bill**
- The final shares add up to the bill to the cent, and so do the metered shares.
- The area parts add up to the agreed portion of the bill, to the nearest cent. Each is within a cent
  of its floor area's share of that. The rest goes by the meters in the same way, or by floor area if
  none moved.
- If no reading is above zero, everyone's metered heat is zero, whatever gaps there are. The meters' part
  goes by floor area too, and every Neighbors and Exposure amount is zero. A minimum can still move odd cents.
- Nobody pays less than their area part, which is never negative.
- A household's Neighbors, Exposure and Limits amounts add up to its adjustment. Each of those four
  columns adds up to zero.

**Readings**
- A household's metered heat is exactly the readings that were given, plus its listed estimates. There's
  one estimate for each month with no reading and none for any other, and none is negative.
- A meter or a sensor is marked as poorly read if its readings cover less than half of the heating months'
  degree-hours, and otherwise it isn't.
- Each estimate is what step 1 gives, to the nearest watt-hour, given the statement's heat from neighbors
  and saved by shelter. So a poorly read meter's own readings count only as part of the building's use.

**Heat**
- Each wall has one transfer, between the two apartments that it names. A household's heat from
  neighbors is exactly the transfers to it, less those from it, so credits and debits are equal.
- A transfer has the direction and size that step 3 gives, to the nearest watt-hour, and says truly
  whether its temperatures were measured in all of the heating months, in some or in none, or that
  there were no heating months.
- A wall transfers nothing if its two sides were equally warm whenever both were measured, and no heat
  goes from a side that was never the warmer one.

**Money for heat**
- The Neighbors charges add up to the agreed portion of the heat drawn, at the meters' price and to the
  nearest cent, counting no more heat than was metered. Each charge or credit is within a cent of its
  heat's share of that. The same holds for Exposure, given the heat saved by shelter on the statement.
- A household that gave its neighbors more heat than it drew is never charged under Neighbors, and
  one that drew more is never credited there.
- An apartment with more outside W/K than the average for its floor area is never charged under
  Exposure, and one with less is never credited there.

**Limits**
- The cap on the statement is the agreed one, and no final share differs from its metered share by more.
- Each adjustment is just the household's Neighbors and Exposure amounts together, unless that would put
  someone over a limit or under their minimum. With no minimum, it's always between zero and that sum.
- An adjustment is between zero and the household's `uncapped`. It equals that if nobody is over the cap,
  before or after the minimum. That a run with no cap gives just those amounts is only tested.
- Step 5 cuts no more than it says. After each of its two cuts, the smaller side, charges or credits, is
  kept whole, and the other shrinks in proportion, each to within a cent. A minimum can then cut further.

**The minimum**
- The minimums add up to the agreed portion of the bill, to the nearest cent, and each is within a cent of
  its floor area's share of that.
- With no minimum, every `minimum_share` and `shortfall` is zero, and step 5 alone sets the adjustments.
- A shortfall is how far step 5 left the share under its minimum, or zero if it didn't. It doesn't say
  whether the final share is under.
- A share with a shortfall is raised to its minimum, or as far as its own limits allow. The total is taken
  off the others in proportion, each to within a cent. `uncapped` is worked out in the same way, with no cap.
- If everyone can be raised that far without breaking a limit, then everyone pays at least that much. This
  leaves out a bill where, by odd cents, they can't all pay both their minimum and their area part.

The limits here are the cap, the area part, and an adjustment between zero and `uncapped`. They're proved
to hold with any minimum. But if taking the total off in proportion could break one, even by an odd cent,
then who pays how much instead is only tested, apart from the last rule above. That's common with a low cap.

**Occupants**
- An apartment that's split lists its occupants in the order given, each with their days in the bill's
  months, and then the vacancy, if any days are left. Any other apartment lists nobody.
- Their final shares add up to the apartment's, to the cent. So do their area parts, metered shares,
  `uncapped` amounts and adjustments, and to the watt-hour their metered heat and heat saved by shelter.
- Each pays at least their area part, and has an adjustment within the apartment's cap, between zero and
  their own `uncapped`.
- Each split of their money is the one described above, to within a cent, given the days and the heat on
  the statement. How much of the heat each of them had is only tested.
- With no cap, a raise takes nobody above their days' part of the minimum, and costs nothing to one who
  already pays that. The proof leaves open who gets the odd cents of those parts, and of what each would pay
  with no minimum. That it holds to the cent, against a run with no minimum, is only tested.
- A final share is the metered share plus the adjustment, and a balance is that less what they paid.

It's also proved that a building whose parts don't fit together, such as one with a repeated name, a
wall to nowhere, a wall that's listed from both sides or two occupants who share a date, gets no
statement, and that no other is refused if its meters were read in every heating month.

**Only tested:**
- The size of the heat saved by shelter, who gets an odd cent, which way a half is rounded, when a gap
  can't be estimated, and the reason given for a refusal, with the wall or the occupants that it names.
  Worked examples cover these, and whole statements have to equal a separate, exact model's, on generated
  buildings of up to 40 apartments and 30 months. A second model, which doesn't round, is compared on
  buildings of four apartments, where an adjustment before the minimum may differ from it by 12 cents.
- That a minimum changes no kWh, metered share, Neighbors or Exposure amount by even an odd cent, on
  generated buildings with and without one.
- Each occupant's heat, which the exact model works out from who was there on each date, and that listing
  occupants changes no apartment's figures, on generated buildings with and without them.
- Reading and writing JSON, the printed report and the exit codes. On generated buildings, the report
  has to show each household's, occupant's and wall's figures, every estimate and shortfall, every share
  that's left under its minimum, everyone who's over the cap and every poorly read meter or sensor. It has to
  name the cap if that changed what anyone pays, and to spell a name in its notes as in its tables. Scripts
  run this page's examples, and call the library from another project.

**Checked at run time:** the ranges, as the input is read, and overflow. The proofs don't rule out a
panic. A test runs the largest numbers over 120,000 months, and another runs 10,000 apartments over ten
years, which takes well under a second. Both are run again with occupants, up to 100,000 in an apartment,
and with a minimum.
