# Reviews

## 2027-01-09, after the minimum share (f508e2f)
**No bug found.** Every answer that I saw is one that SPEC.md, README.md and NOTES.md allow.

What I tried, through the built command:
- 20,000 random buildings, with gaps, ties, unsorted months, occupants, both kinds of cap and minimums up
  to 100 percent, against a separate exact model of the rules in README.md and NOTES.md. The apartments'
  amounts agreed to the cent, and so did the occupants' days, heat and `uncapped`. Wherever the ticket's
  rule for the minimum broke no limit, the program followed it. Each `uncapped` matched a run with no cap.
- 10,000 buildings at the ends of the ranges, with no panic. 20,000 apartments with 200,000 occupants over
  ten years take under 2 seconds.
- Odd numbers, dates and names, repeated and misspelled fields, other encodings, a file cut short or given
  twice, the program's own output, a link and a full disk. Each was read rightly or refused.
- The library from another project, with a building that was edited, written as JSON and read back.

### For the owner to decide
These follow the rules as written, but could hurt someone. The worst is first, and the cases are TICKET.md's.
The first four come from the cap outranking the minimum, which is NOTES.md's open question.

1. **A minimum can lower the share of a household with its heating off, and put another under its minimum.**
   Take case 4 with 0, 30, 50 and 320 kWh, a cap of 30.00, A and B at 19 °C, and walls of 50 W/K between A
   and C and between B and D. With no minimum they pay 30.00, 60.00, 20.00 and 290.00. With minimums of 50.00
   they pay 18.00, 42.00, 50.00 and 290.00. The report says that B is left 8.00 under, but its `shortfall` in
   the JSON is 0.00. Of the random buildings, 59 had a share that was lowered and ended under its minimum.
2. **A minimum that raises nobody can still move money between the others.** Take case 4 with 0, 100, 100 and
   200 kWh, a cap of 50 percent, B at 19 °C, and walls from B to C of 30 W/K and to D of 10. A pays 0.00 with
   or without the minimum. But B goes from 129.76 to 113.81, C from 77.68 to 89.64 and D from 192.56 to
   196.55. So the two who warmed B pay more, though all three are above their minimums.
3. **A percentage cap can cancel the minimum for the household that it's meant for.** In case 1 with a cap of
   25 percent, 1 Middle pays 86.90 with or without its minimum of 162.20.
4. **The report doesn't say that a raise fell short.** In case 1 with a cap of 50.00, 1 Middle's note on the
   minimum is word for word the one that it gets when it's fully raised, though it's left 42.68 under. Only
   its note on the cap hints at that.
5. **One tenant can pay the whole raise for months when the apartment stood empty.** Take case 1 with
   `exposure_percent` 0, 1 Middle's readings 0, 0, 0 and 10, and a tenant from 2026-02-01. The minimum takes
   the tenant from 17.98 to 108.90, for 28 days and 10 kWh. The vacancy pays 53.30 for 92 days either way.
6. **The cap can change shares with no word of it in the report.** Take case 4 with 50, 100, 55 and 195 kWh, a
   cap of 12.00, B at 19 °C, and a wall of 20 W/K between B and C. D pays 190.10, against 188.17 with no cap,
   and no note names the cap. Nor is there a note on an occupant who's over it.

The gaps that the owner has settled are as README.md and NOTES.md describe them. In the example, 1 Middle
saves 76.26 by having no sensor, and there's a note. There's none when the first wall is listed twice in the
same order (1 West pays 20.56 less), when 1 West's readings are running totals (187.33 more), or when a
tenant's missing temperature is filled in from the empty months.
