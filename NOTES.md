# Notes

## Open questions for the owner
None.

## Rules that must always hold
For the bill and each household:

1. Our shares add up to the bill, to the cent.
2. My adjustment is never more than the agreed cap, up or down.
3. The heat that I'm credited for a wall is exactly what my neighbor is debited.
4. If my neighbor and I keep the same temperature, no heat is transferred between us, even if some
   readings are missing. This holds for apartments, and not for their occupants.
5. I always pay at least my floor area's part, so nobody is paid to live here.
6. The cap only ever shrinks my adjustment. Capping someone else never turns my credit into a
   charge, or makes my charge larger than it would be with no cap.
7. A reading that my meter gave is never replaced by an estimate, and I'm told of every estimate.
8. My own readings set my estimates only if they cover at least half of the season's degree-hours.
   Otherwise they only count toward the building's use, like anyone else's, even if they're all
   that it has.
9. If my meter or sensor is poorly read, the statement says so, and otherwise it doesn't.
10. If no meter recorded any heat, the whole bill goes by floor area, whatever gaps there are. Nobody
    then has an adjustment, but for the odd cents by which a share can miss its minimum.
11. The minimum changes none of my kWh, nor my metered share, Neighbors or Exposure amount.
12. If my share came out under my minimum, the statement says by how much, and if my final share is under
    it, the report says how far. Neither is said otherwise.

For an apartment's occupants, of whom the vacancy is one:

13. Our final shares add up to our apartment's, to the cent, and listing us changes no apartment's figures.
14. Each of us pays at least our own area part, and has an adjustment within the apartment's cap, between
    zero and our own `uncapped`.
15. With no cap, my apartment's raise never takes me above my days' part of its minimum, and costs me
    nothing if I already pay that.

## Other rules
These are the rules that neither SPEC.md nor README.md gives. The owner has settled them, except for those
marked *(ours)*, which are the program's own choices.

**Refusals**
- If a wall is between A and B and another is between B and A, the building is refused whatever their W/K.
  The message names the first wall that reverses an earlier one.
- A building is refused if an occupant's `to` is before their `from`, or if two in one apartment share a
  date, even one that the bill doesn't cover. Of several such pairs, the message names the one that starts
  sharing first, and that date *(ours)*.
- A bill is refused if a heating month has a gap and no meter was read in any heating month, or if an
  estimate comes out larger than a reading may be *(ours)*.

**Input**
- Names that differ only in case or spacing, such as "1 West" and "1 West ", are two apartments.
- An occupant with no `to` is staying, and `"occupants": null` is the same as no field *(ours)*.

**Heat**
- With no heating months, no meter or sensor is poorly read.
- A poorly read meter's estimate takes off the household's whole kWh from neighbors and saved by shelter,
  whatever the owners' percentages, and a negative figure adds. A month's part of it goes by degree-hours.
- Heat that a meter recorded outside the heating months is billed, but isn't part of the use that an
  estimate follows *(ours)*.
- Each wall gets its own line, even if two apartments share several. Its months are netted, so heat that
  went one way in autumn cancels heat that came back in spring *(ours)*.
- The allowance for exposure assumes the comfort temperature, whatever a household really kept *(ours)*.
- If households drew more heat from their neighbors than was metered in all, estimates included, only
  that much is paid for, shared in proportion. The rest must have been free, such as sunshine. The heat
  saved by shelter has the same limit, separately. The report doesn't point either out *(ours)*.

**Limits**
- The cap applies to the Neighbors and Exposure amounts together *(ours)*.
- What the cap cuts is shared by the whole building, and not just by the capped household's neighbors. So a
  lower cap may cost a household more than a higher one.
- Every occupant has the apartment's whole cap, however short their stay, and even if it's a percentage.
- Rules 2, 5 and 6 outrank the minimum. Where it would break one, and only there, it gives way in this order:
  1. A share is raised no further than its cap allows. Its `shortfall` is still all that it was under.
  2. Each adjustment is held within its cap and between zero and its `uncapped`, and each share at or above
     its area part. So a minimum can move shares with no shortfall on the statement, if there would be one
     with no cap, and it can move money between others while raising nobody.
  3. What can't be taken off one household is taken off the others, in proportion to the room that they
     have left above their minimums. If that isn't enough, the raises shrink in proportion.
  4. If charges and credits still differ, the larger side shrinks in proportion. Only this can leave a share
     further under its minimum than it came out.

**Rounding**
- An odd cent or watt-hour goes to the part that lost most by rounding, and in a tie to the one that's listed
  first. That holds for what a minimum takes off, for occupants, whoever moved in first and with the vacancy
  last, and for apartments' other amounts *(ours)*.
- A poorly read meter's estimate is rounded once, and an occupant's heat from neighbors once for each wall,
  with a half going to the even watt-hour. So the occupants' figures may miss the apartment's by rounding.
- A cap that's a percentage is rounded down to the cent *(ours)*.

**The report's notes**
- A household's notes come in this order: a poorly read meter, a poorly read sensor, its estimates, its limits,
  its shortfall, and how far under its minimum it's left. Its occupants' follow, in their table's order.
- A note on the cap goes by `uncapped`, up or down. An occupant has one even if they're the only occupant, and
  it brings on the report's last line.
- If some household's adjustment differs from its `uncapped` but no household's is over its cap, a line after
  all the notes, and before any last line, says that the cap cut an adjustment before the minimum was applied.
- Every note shows a name just as the tables do, and the JSON keeps it as given.
