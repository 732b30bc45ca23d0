// Raises the shares that are under their minimums, at the expense of the others. It works on the
// adjustments, and a household's *need* is the adjustment at which it would pay just its minimum.
import ./capping { Limit }
import ./shares
import ./units { Money }

// Raises each adjustment to its need, as far as the limits allow.
pub fn apply(adjustments: [Money], needs: [Money], limits: [Limit]) -> List<Money> {
  require needs.size == adjustments.size, limits.size == adjustments.size

  targets = List.filled_by(needs.size, at => min(needs[at], limits[at].charge))
  raised = raise(adjustments, targets)
  held = List.filled_by(needs.size, at => raised[at].clamp(-limits[at].credit, limits[at].charge))

  // What a limit kept from being taken off one household is taken off the others, down to their
  // minimums. If that's too little, the raises shrink, before anyone else goes under a minimum.
  at_minimum = List.filled_by(needs.size, at => max(targets[at], -limits[at].credit))
  unraised =
    List.filled_by(needs.size, at => max(min(targets[at], adjustments[at]), -limits[at].credit))
  capping.apply(take_off(take_off(held, at_minimum), unraised), limits)
}

// Raises each adjustment to its need, and takes the total off those that are above theirs.
fn raise(adjustments: [Money], needs: [Money]) -> List<Money> {
  require needs.size == adjustments.size

  take_off(List.filled_by(needs.size, at => max(adjustments[at], needs[at])), needs)
}

// If the amounts add up to more than zero, takes that much off those that are above their floors,
// in proportion to how far above they are. If that's too little, they all end at their floors.
fn take_off(amounts: [Money], floors: [Money]) -> List<Money> {
  require floors.size == amounts.size

  room = List.filled_by(amounts.size, at => max(amounts[at].units - floors[at].units, 0))
  total = min(amounts.sum(amount => amount.units), room.sum())
  if total <= 0 { return amounts }

  taken = shares.split(Money.units(total), room)
  List.filled_by(amounts.size, at => amounts[at] - taken[at])
}
