# Notes

## Open questions for the owner
SPEC.md leaves these open. Each says what the program does until the owners say otherwise.

1. **May a lower cap cost me more than a higher one?** Never more than no cap would, which is rule 6.
   But of charges of 10.00, 100.00 and 100.00 against credits of 170.00 and 40.00, the first shrinks to
   6.67 under a cap of 100.00, and only to 8.89 under one of 40.00. That comes of sharing the cut in
   proportion (question 3).
2. **Is the cap an amount or a percentage?** The owners choose either. It limits credits as well as
   charges. A percentage is of the household's metered share, so it's smallest for the household
   that turns its heating off, and is zero for it if nothing goes by floor area. In the example, a cap
   of 25% leaves 17.38 of 1 Middle's 111.75. An amount suits that case better.
3. **Who bears what the cap cuts off?** Heat is always credited and debited equally, wall by wall.
   Money is capped household by household. If the cap then leaves less to collect than to pay out,
   every credit in the building shrinks in proportion, and the other way round for charges. So
   the loss is shared, and doesn't all fall on a capped household's own neighbors.
4. **What about an apartment whose temperature was never measured?** Its walls transfer nothing, and
   the statement says so. Nobody is charged without evidence, but a household could escape a charge
   by removing its sensor for the whole season. In the example, that saves 1 Middle 76.26. The other
   choice is to assume a temperature for it.
5. **What is a meter reading?** The heat used in one month, in kWh, and not the meter's running total.
6. **Can a credit exceed what a household paid for heat?** No. Sunshine can make an unheated
   apartment the warmer one, and it would otherwise be paid for heat that it never bought.
7. **How few readings may stand for a season?** One is enough. In the example, if Top's meter read 0 in
   November and then failed, the rest is estimated at 0, and Top pays 130.34 in place of 468.32. If
   1 Middle's sensor read 21 °C in November and then failed, it pays 103.08 in place of 181.27. The other
   choice is to need some part of the heating months, and else use the building's habit or refuse.
8. **Should a gap outside the heating months cost nothing?** It's estimated as 0, even if the neighbors'
   meters ran that month. The other choice is the building's use in that month, for the floor area.
9. **Should what looks like a double entry be refused?** It isn't. A wall that's listed once from each
   side counts twice, and doing that to every wall in the example doubles the Neighbors amounts. Names
   that differ only in case or spacing, such as "1 West" and "1 West ", are two apartments.

## Rules that must always hold
1. Our shares add up to the bill, to the cent.
2. My adjustment is never more than the agreed cap, up or down.
3. The heat that I'm credited for a wall is exactly what my neighbor is debited.
4. If my neighbor and I keep the same temperature, no heat is transferred between us, even if some
   readings are missing.
5. I always pay at least my floor area's part, so nobody is paid to live here.
6. The cap only ever shrinks my adjustment. Capping someone else never turns my credit into a
   charge, or makes my charge larger than it would be with no cap.
7. A reading that my meter gave is never replaced by an estimate, and I'm told of every estimate.

## Other rules
- A cent that can't be split goes to the share that lost most by rounding. In a tie, it goes to the
  apartment that's listed first.
- Heat that a meter recorded outside the heating months is billed, but doesn't affect any estimate.
- A bill is refused if a heating month has a gap and no meter was read in any heating month, or if an
  estimate comes out larger than a reading may be.
- Two apartments may share several walls, and each gets its own line. A wall's months are netted, so
  heat that went one way in autumn cancels heat that came back in spring.
- If no meter recorded any heat, the whole bill goes by floor area and there are no adjustments.
- If households drew more heat from their neighbors than was metered in all, estimates included, only
  that much is paid for, shared in proportion. The rest must have been free, such as sunshine. The heat
  saved by shelter has the same limit, separately. The report doesn't point either out.
- A cap that's a percentage is rounded down to the cent.
- The allowance for exposure assumes the comfort temperature, whatever a household really kept. The
  cap applies to it and the neighbors' amount together.
