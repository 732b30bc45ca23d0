# Reviews
Nothing below is still open. The second review's bug is mended, and so are the first one's cases 4, 5 and 6.
The owner has settled the rest as the program answers them, and README.md gives those limits.

## 2027-01-09, after the minimum share (f508e2f)
**No bug found.** Every answer that I saw is one that SPEC.md, README.md and NOTES.md allow.

What I tried, through the built command:
- 20,000 random buildings, with gaps, ties, unsorted months, occupants, both kinds of cap and minimums up
  to 100 percent, against a separate exact model of the rules in README.md and NOTES.md. The apartments'
  amounts agreed to the cent, and so did the occupants' days, heat and `uncapped`. Wherever the ticket's
  rule for the minimum broke no limit, the program followed it. Each `uncapped` matched a run with no cap.
- 10,000 buildings at the ends of the ranges, with no panic. 20,000 apartments with 200,000 occupants over
  ten years take under 2 seconds.
- Odd numbers, dates and names, repeated and misspelled fields, other encodings, a file cut short or given
  twice, the program's own output, a link and a full disk. Each was read rightly or refused.
- The library from another project, with a building that was edited, written as JSON and read back.

### For the owner to decide
These follow the rules as written, but could hurt someone. The worst is first, and the cases are TICKET.md's.
The first four come from the cap outranking the minimum, which is NOTES.md's open question.

1. **A minimum can lower the share of a household with its heating off, and put another under its minimum.**
   Take case 4 with 0, 30, 50 and 320 kWh, a cap of 30.00, A and B at 19 °C, and walls of 50 W/K between A
   and C and between B and D. With no minimum they pay 30.00, 60.00, 20.00 and 290.00. With minimums of 50.00
   they pay 18.00, 42.00, 50.00 and 290.00. The report says that B is left 8.00 under, but its `shortfall` in
   the JSON is 0.00. Of the random buildings, 59 had a share that was lowered and ended under its minimum.
2. **A minimum that raises nobody can still move money between the others.** Take case 4 with 0, 100, 100 and
   200 kWh, a cap of 50 percent, B at 19 °C, and walls from B to C of 30 W/K and to D of 10. A pays 0.00 with
   or without the minimum. But B goes from 129.76 to 113.81, C from 77.68 to 89.64 and D from 192.56 to
   196.55. So the two who warmed B pay more, though all three are above their minimums.
3. **A percentage cap can cancel the minimum for the household that it's meant for.** In case 1 with a cap of
   25 percent, 1 Middle pays 86.90 with or without its minimum of 162.20.
4. **The report doesn't say that a raise fell short.** In case 1 with a cap of 50.00, 1 Middle's note on the
   minimum is word for word the one that it gets when it's fully raised, though it's left 42.68 under. Only
   its note on the cap hints at that.
5. **One tenant can pay the whole raise for months when the apartment stood empty.** Take case 1 with
   `exposure_percent` 0, 1 Middle's readings 0, 0, 0 and 10, and a tenant from 2026-02-01. The minimum takes
   the tenant from 17.98 to 108.90, for 28 days and 10 kWh. The vacancy pays 53.30 for 92 days either way.
6. **The cap can change shares with no word of it in the report.** Take case 4 with 50, 100, 55 and 195 kWh, a
   cap of 12.00, B at 19 °C, and a wall of 20 W/K between B and C. D pays 190.10, against 188.17 with no cap,
   and no note names the cap. Nor is there a note on an occupant who's over it.

The gaps that the owner has settled are as README.md and NOTES.md describe them. In the example, 1 Middle
saves 76.26 by having no sensor, and there's a note. There's none when the first wall is listed twice in the
same order (1 West pays 20.56 less), when 1 West's readings are running totals (187.33 more), or when a
tenant's missing temperature is filled in from the empty months.

## 2027-01-09, a second look at the same code (c7c84fa)
**One bug found,** in a rare case where two rules meet. I looked where the review above didn't.

What I tried, through the built command:
- The occupants' bills. In 20,000 random buildings, 55,772 split apartments agreed with a separate model,
  down to each adjustment, final share and balance. The model took the apartments' figures as given.
- The printed report, which agreed word for word with the JSON on those buildings, notes included.
- Shuffling the months and the walls, and turning the walls round, which changed no household's figures.
  Shuffling the apartments moved a share by 3 cents at most.
- 4,000 lists of occupants, most of them wrong. Each refusal named the right occupants and date.
- Lopsided sizes: 366,000 one-day stays, an apartment with 9,999 walls and 3,650 occupants, 499,500 walls,
  200,000 equal apartments and 1.2 million estimates. Each took under a second.
- Misshapen caps and walls, names that look like the report's own lines, odd options, slow pipes and closed
  streams. From another project, about 3,000 statements were written as JSON and read back unchanged.

### Bug
1. **When no meter recorded any heat, one household's gaps can put the meters' whole part on it.**
   - **Input:** example/building.json with every `heat_kwh` entry 0, except that Top's are
     `[0, null, null, null]`.
   - **Right answer:** 296.90, 231.72, 296.90 and 434.48, with no adjustments. NOTES.md says "If no meter
     recorded any heat, the whole bill goes by floor area and there are no adjustments", and README.md says
     "by floor area if none moved". The program gives that if Top's gaps are zeros, or if they're 1 Middle's.
   - **What it did:** they pay 89.07, 189.52, 89.07 and **892.34**. Top is estimated at 457.691 kWh, and its
     metered share has all 882.00 of the meters' part. With those gaps in 1 West, it pays 851.07 for 119.087 kWh.
   - **A likelier input:** the example with only 1 Middle's meter read, whose heating is off, and every other
     `heat_kwh` entry `null`. The right answer is the same, but they pay 206.49, 189.52, 168.33 and 695.66.

   The estimates themselves follow the settled rule for a poorly read meter, and the report lists them. If the
   owner wants estimates alone to set the shares, then it's those two sentences that are wrong.

### For the owner to decide
These follow the rules as written, but could hurt someone. Each changes example/building.json.

1. **A new tenant's missing reading follows whoever was there before.** Give 1 East the readings 245, 360, 400
   and `null`, and a new tenant from 2026-02-01 who keeps the heating off. They pay 70.81, against 20.78 if
   it's read. After three empty months at 0 kWh, one who used 330 pays 20.78, against 68.30. The report lists
   the estimate, but README.md only warns of this for a tenant's temperatures.
2. **One temperature reading sets the whole season, and can gain more than having no sensor.** With 22, `null`,
   `null` and `null`, 1 Middle pays just its area part, 69.52, against 105.01 with no sensor. 1 West and 1 East
   are charged for heat from an apartment that metered none. There's a note, but README.md's "A poorly read
   sensor changes no amount" could be read as saying that such a reading isn't used.
3. **One tenant can get the credit for heat that another gave.** With `exposure_percent` 0, give 1 Middle the
   readings 200, 0, 0 and 0, one tenant for November and another after. If the second keeps it at 22 °C, the
   first one's bill falls from 63.27 to 18.13. They drew 71.136 kWh from neighbors and are credited 33.10. The
   second gave 266.651 kWh and is credited nothing.
4. **Listing a renewed lease as two occupants moves money between tenants.** With a cap of 50.00, give 1 Middle
   one tenant until 2026-01-31 and another after. They pay 85.20 and 34.32. Split the first one's lease at
   2025-12-16, and they pay 90.61 and 28.91, since each lease has the whole cap.
