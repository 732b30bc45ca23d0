// Divides amounts so that no cent is lost or made up.

// Splits a total in proportion to the weights.
pub fn split<D: Decimal>(total: D, weights: [Int]) -> List<D> {
  require total.units >= 0
  claim result.size == weights.size
  claim result.sum(share => share.units) == total.units
  claim every share in result { share.units >= 0 }

  total.split_by_weights(weights) else panic("no weight is negative, and one is positive")
}
