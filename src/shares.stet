// Divides amounts so that no cent is lost or made up.

// Splits a total in proportion to the weights.
pub fn split<D: Decimal>(total: D, weights: [Int]) -> List<D> {
  require total.units >= 0
  claim result.size == weights.size
  claim result.sum(share => share.units) == total.units
  claim every share in result { share.units >= 0 }
  claim every at, weight in weights {
    if weight == 0 { result[at].units == 0 }
  }

  claim every at, weight in weights {
    is_share(result[at].units, total.units, weight, weights.sum())
  }

  claim if total.units <= weights.sum() {
    every at, weight in weights { result[at].units <= weight }
  }

  total.split_by_weights(weights) else panic("no weight is negative, and one is positive")
}

// Returns amounts in proportion to the given ones, with the same signs, such that the positive ones
// add up to `total` and the negative ones to its opposite.
pub fn balance<D: Decimal>(amounts: [Int], total: D) -> List<D> {
  require total.units >= 0
  claim result.size == amounts.size
  claim result.sum(share => share.units) == 0
  claim every at, amount in amounts {
    (amount > 0 or result[at].units <= 0) and (amount < 0 or result[at].units >= 0)
  }

  claim if total.units <= amounts.sum(amount => max(amount, 0))
      and total.units <= amounts.sum(amount => max(-amount, 0)) {
    every at, amount in amounts { min(amount, 0) <= result[at].units <= max(amount, 0) }
  }

  if total.units == 0 { return List.filled(amounts.size, total) }

  ups = split(total, amounts.map(amount => max(amount, 0)))
  downs = split(total, amounts.map(amount => max(-amount, 0)))
  List.filled_by(amounts.size, at => ups[at] - downs[at])
}

// The share is `weight / whole` of the total, rounded up or down to a whole number.
pub spec fn is_share(share: Int, total: Int, weight: Int, whole: Int) -> Bool {
  (share - 1) * whole < total * weight < (share + 1) * whole
}
