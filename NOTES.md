# Notes

## Open questions for the owner
None.

## Rules that must always hold
1. Our shares add up to the bill, to the cent.
2. My adjustment is never more than the agreed cap, up or down.
3. The heat that I'm credited for a wall is exactly what my neighbor is debited.
4. If my neighbor and I keep the same temperature, no heat is transferred between us, even if some
   readings are missing.
5. I always pay at least my floor area's part, so nobody is paid to live here.
6. The cap only ever shrinks my adjustment. Capping someone else never turns my credit into a
   charge, or makes my charge larger than it would be with no cap.
7. A reading that my meter gave is never replaced by an estimate, and I'm told of every estimate.
8. My own readings set my estimates only if they cover at least half of the season's degree-hours.
   Otherwise they only count toward the building's use, like anyone else's, even if they're all
   that it has.
9. If my meter or sensor is poorly read, the statement says so, and otherwise it doesn't.

Those are an apartment's rules. These are its occupants', and the vacancy counts as one of them:

10. Our final shares add up to our apartment's, to the cent, and listing us changes no apartment's figures.
11. Each of us pays at least our own area part, and has an adjustment within the apartment's cap, between
    zero and our own `uncapped`.

These are the minimum's:

12. With no minimum, every amount is what the other rules alone give.
13. The minimum changes none of my kWh, nor my metered share, Neighbors or Exposure amount.
14. If my share came out under my minimum, the statement says by how much, and otherwise it doesn't.
15. With no cap, my apartment's raise never takes me above my days' part of its minimum, and costs me
    nothing if I already pay that.
16. If my apartment's final share is under its minimum, the report says by how much it's left under, and
    otherwise it doesn't.

And this is the whole bill's:

17. If no meter recorded any heat, the whole bill goes by floor area, whatever gaps there are.

## Other rules
The owner has settled these:
- A meter or a sensor is *poorly read* if the heating months in which it was read hold less than half of
  the degree-hours of all heating months. Exactly half is enough. With no heating months, none is.
- A poorly read meter's gap in a heating month is the building's use for that floor area and month, less
  that month's part, by degree-hours, of the household's kWh "From neighbors" and "Saved by shelter". A
  negative figure adds, and the owners' percentages play no part. It's rounded once, to the nearest
  watt-hour, with a half going to the even one. Below zero, it's zero.
- If no reading in the building is above zero, in any month, every gap is estimated as 0 and listed as
  usual. A bill with nothing to estimate from is still refused.
- If a poorly read meter is the only one that was read in any heating month, its readings are the
  building's use, so they set everyone's estimates, its own too. The bill is still divided.
- A poorly read sensor's few readings are used, and stand in for the whole season. If a temperature was
  never measured, that apartment's walls transfer nothing, since nobody is charged without evidence.
- The report has a note for a poorly read meter and then one for a poorly read sensor, before that
  household's others. Every note shows a name just as the tables do, and the JSON keeps it as given.
- A building is refused if one wall is between A and B and another is between B and A, whatever their
  W/K. The message names the first wall that reverses an earlier one.
- Names that differ only in case or spacing, such as "1 West" and "1 West ", are two apartments.
- A meter reading is the heat used in one month, and not the meter's running total.
- A gap outside the heating months is estimated as 0, even if the neighbors' meters ran that month.
- A credit never exceeds what the household paid for heat, even if sunshine made it the warmer one.
- The cap is an amount or a percentage, as the owners choose, and limits credits as well as charges. A
  percentage is of the metered share, so it's smallest for a household that turns its heating off.
- If the cap leaves less to collect than to pay out, every credit in the building shrinks in proportion,
  and the other way round for charges. The loss doesn't all fall on a capped household's own neighbors.
- So a lower cap may cost a household more than a higher one, though never more than no cap.
- A building is refused if an occupant's `to` is before their `from`, if one has no day in the bill's
  months, or if two in one apartment share any date, even one that the bill doesn't cover.
- An occupant's odd cent or watt-hour goes to the share that lost most by rounding. In a tie, it goes to
  the one who's listed first, whoever moved in first, and the vacancy comes last.
- An occupant's heat from neighbors is rounded once for each wall, with a half going to the even
  watt-hour. So the occupants' figures may miss the apartment's by rounding.
- Every occupant has the apartment's whole cap, however short their stay, and even if it's a percentage.
- A gap in a tenant's temperature takes the wall's mean difference, the months when it stood empty
  included. So rule 4 is an apartment's, and not an occupant's.
- The minimums are `minimum_percent` of the bill, rounded and split just as the area parts are.
- Where the minimum raises an apartment's `uncapped`, the raise goes to its occupants by how far each is
  under their days' part of that minimum, with no cap and no minimum. Where it lowers it, what's left to pay
  for heat goes by the heat that each had.
- The cap outranks the minimum, and so do rules 5 and 6. So a household can still pay less than its minimum,
  and under a low cap a minimum can lower a share, or move money between others while raising nobody.
- The minimum comes after the cap. Each share that's under it is raised to it, and the total is taken off
  the others, in proportion to how far above theirs they are. An odd cent is taken off the one whose part
  lost most by rounding, and in a tie, the one that's listed first.
- A household's note on its shortfall comes after its others, but before any on how far under it's left.
- Each occupant whose `uncapped` is over the cap, up or down, has a note, even if they're the only one. These
  follow their apartment's own notes, in the table's order, and bring on the report's last line.
- A note on the cap goes by `uncapped`, which allows for the minimum. If some household's adjustment differs
  from its `uncapped` but no household's is over its cap, a line after all the notes, and before any last
  line, says that the cap cut an adjustment before the minimum was applied.

These are the program's own choices:
- A cent that can't be split goes to the share that lost most by rounding. In a tie, it goes to the
  apartment that's listed first.
- Heat that a meter recorded outside the heating months is billed, but doesn't affect any estimate.
- A bill is refused if a heating month has a gap and no meter was read in any heating month, or if an
  estimate comes out larger than a reading may be.
- Two apartments may share several walls, named in the same order, and each gets its own line. A wall's
  months are netted, so heat that went one way in autumn cancels heat that came back in spring.
- A bill with no recorded heat has no adjustments, but for the odd cents by which a share can miss its
  minimum.
- If households drew more heat from their neighbors than was metered in all, estimates included, only
  that much is paid for, shared in proportion. The rest must have been free, such as sunshine. The heat
  saved by shelter has the same limit, separately. The report doesn't point either out.
- A cap that's a percentage is rounded down to the cent.
- The allowance for exposure assumes the comfort temperature, whatever a household really kept. The
  cap applies to it and the neighbors' amount together.
- An occupant with no `to` is staying, as if it were null. `"occupants": null` is the same as no field.
- Of several pairs of occupants who share a date, the message names the one that starts sharing first,
  and that date.

Where the minimum would break rule 2, 5 or 6, and only there, it gives way, as the owner has settled:
- A share is raised no further than its cap allows. Its `shortfall` is still all that it was under.
- Each adjustment is then held within its cap and between zero and its `uncapped`, and each share at or
  above its area part. So a minimum can move shares with no shortfall on the statement, if there would be
  one with no cap.
- What can't be taken off one household is taken off the others, in proportion to the room that they have
  left above their minimums. If that isn't enough, the raises shrink in proportion. If charges and credits
  still differ, the larger side shrinks in proportion.
- Only that last step can leave a share further under its minimum than it came out.
