// Divides amounts so that no cent is lost or made up.
import ./units { Money }

// Splits a total in proportion to the weights.
pub fn split<D: Decimal>(total: D, weights: [Int]) -> List<D> {
  require total.units >= 0
  claim result.size == weights.size
  claim result.sum(share => share.units) == total.units
  claim every share in result { share.units >= 0 }
  claim every at, weight in weights {
    if weight == 0 { result[at].units == 0 }
  }

  claim every at, weight in weights {
    is_share(result[at].units, total.units, weight, weights.sum())
  }

  claim if total.units <= weights.sum() {
    every at, weight in weights { result[at].units <= weight }
  }

  total.split_by_weights(weights) else panic("no weight is negative, and one is positive")
}

// Splits a total just as `split` does, by weights that may not fit in an Int. The total times any
// weight has to fit in 128 bits.
pub fn split_wide(total: Money, weights: [i128]) -> List<Money> {
  require total >= 0
  require weights.all(weight => weight >= 0) and weights.sum() > 0
  claim result.size == weights.size
  claim result.sum(share => share.units) == total.units
  claim every share in result { share >= 0 }
  claim every at, weight in weights {
    is_share(result[at].units, total.units, weight, weights.sum())
  }

  whole = weights.sum()
  var cents = weights.map(weight => Int(total.units * weight / whole))
  lost = weights.map(weight => total.units * weight % whole)
  order = List.filled_by(weights.size, at => at).sorted_by(at => -lost[at])
  odd_cents = total.units - cents.sum()
  spec rounded_down = cents
  proof odd_cents_are_owed(rounded_down, lost, order, weights, total.units)

  for rank, at in order[..odd_cents] {
    invariant cents.size == rounded_down.size and cents.sum() == rounded_down.sum() + rank
    invariant every later in rank..order.size { cents[order[later]] == rounded_down[order[later]] }
    invariant every each, share in cents {
      share == rounded_down[each] or (share == rounded_down[each] + 1 and lost[each] > 0)
    }

    cents[at] += 1
  }

  cents.map(share => Money.units(share))
}

// Returns amounts in proportion to the given ones, with the same signs, such that the positive ones
// add up to `total` and the negative ones to its opposite.
pub fn balance<D: Decimal>(amounts: [Int], total: D) -> List<D> {
  require total.units >= 0
  claim result.size == amounts.size
  claim result.sum(share => share.units) == 0
  claim every at, amount in amounts {
    (amount > 0 or result[at].units <= 0) and (amount < 0 or result[at].units >= 0)
  }

  claim is_scaled(result.map(share => share.units), amounts, total.units)
  claim if total.units <= amounts.sum(amount => max(amount, 0))
      and total.units <= amounts.sum(amount => max(-amount, 0)) {
    every at, amount in amounts { min(amount, 0) <= result[at].units <= max(amount, 0) }
  }

  if total.units == 0 { return List.filled(amounts.size, total) }

  ups = split(total, amounts.map(amount => max(amount, 0)))
  downs = split(total, amounts.map(amount => max(-amount, 0)))
  balanced = List.filled_by(amounts.size, at => ups[at] - downs[at])
  proof sides_are_scaled(
    balanced.map(share => share.units),
    ups.map(share => share.units),
    downs.map(share => share.units),
    amounts,
    total.units,
  )
  balanced
}

// The share is `weight / whole` of the total, rounded up or down to a whole number.
pub spec fn is_share(share: Int, total: Int, weight: Int, whole: Int) -> Bool {
  (share - 1) * whole < total * weight < (share + 1) * whole
}

// Each side of the amounts, positive and negative, has been scaled in proportion to add up to the
// total.
pub spec fn is_scaled(shares: [Int], amounts: [Int], total: Int) -> Bool {
  shares.size == amounts.size
    and positive_sum(shares) == total
    and negative_sum(shares) == total
    and every at, amount in amounts {
      if amount > 0 {
        is_share(shares[at], total, amount, positive_sum(amounts))
      } else if amount < 0 {
        is_share(-shares[at], total, -amount, negative_sum(amounts))
      } else {
        shares[at] == 0
      }
    }
}

pub spec fn positive_sum(amounts: [Int]) -> Int { amounts.sum(amount => max(amount, 0)) }

// How far the negative amounts together are below zero.
pub spec fn negative_sum(amounts: [Int]) -> Int { amounts.sum(amount => max(-amount, 0)) }

proof fn sides_are_scaled(shares: [Int], ups: [Int], downs: [Int], amounts: [Int], total: Int) {
  require shares.size == amounts.size, ups.size == amounts.size, downs.size == amounts.size
  require ups.sum() == total, downs.sum() == total
  require every at, amount in amounts {
    shares[at] == ups[at] - downs[at]
      and ups[at] >= 0
      and downs[at] >= 0
      and (amount > 0 or ups[at] == 0)
      and (amount < 0 or downs[at] == 0)
  }

  require every at, amount in amounts {
    is_share(ups[at], total, max(amount, 0), positive_sum(amounts))
  }

  require every at, amount in amounts {
    is_share(downs[at], total, max(-amount, 0), negative_sum(amounts))
  }

  claim is_scaled(shares, amounts, total)
}

// The odd cents go to different shares, each of which lost something by being rounded down.
proof fn odd_cents_are_owed(
  rounded_down: [Int],
  lost: [i128],
  order: [Int],
  weights: [i128],
  total: Int,
) {
  spec whole = weights.sum()
  spec odd_cents = total - rounded_down.sum()

  require rounded_down.size == weights.size, lost.size == weights.size
  require every at, weight in weights {
    rounded_down[at] * whole + lost[at] == total * weight and 0 <= lost[at] < whole
  }

  require is_permutation(order, range_list(0, weights.size))
  require every rank, at in order {
    0 <= at < weights.size and every earlier in 0..rank { lost[order[earlier]] >= lost[at] }
  }

  claim every rank, at in order {
    every earlier in 0..rank { order[earlier] != at }
  }

  claim every rank, at in order {
    if rank < odd_cents { lost[at] > 0 }
  }

  losses_add_up(rounded_down, lost, weights, total, whole)
  ranked = order.map(at => lost[at])
  prove ranked.sum() == lost.sum()

  prove every rank, at in order {
    if rank < odd_cents { lost[at] > 0 }
  } by {
    if rank < odd_cents { largest_lost_something(ranked, whole, odd_cents, rank) }
  }
}

proof fn losses_add_up(rounded_down: [Int], lost: [i128], weights: [i128], total: Int, whole: Int) {
  require rounded_down.size == weights.size, lost.size == weights.size
  require every at, weight in weights { rounded_down[at] * whole + lost[at] == total * weight }
  claim rounded_down.sum() * whole + lost.sum() == total * weights.sum()

  if weights.size > 0 {
    last = weights.size - 1
    losses_add_up(rounded_down[..last], lost[..last], weights[..last], total, whole)
  }
}

// Each share lost less than a cent, so at least as many lost something as there are odd cents.
proof fn largest_lost_something(ranked: [i128], whole: Int, odd_cents: Int, rank: Int) {
  require 0 <= rank < min(odd_cents, ranked.size), ranked.sum() == odd_cents * whole
  require every at, loss in ranked {
    0 <= loss < whole and every earlier in 0..at { ranked[earlier] >= loss }
  }

  claim ranked[rank] > 0
}
