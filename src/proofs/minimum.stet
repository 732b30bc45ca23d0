// The lemmas behind minimum.stet's claims. None of this runs.
part of minimum

// What's claimed in cents follows from what `raise` and `give_way` did.
proof fn raising_is_applying(
  settled: [Money],
  raised: [Money],
  before: [Money],
  targets: [Money],
  needs: [Money],
  limits: [Limit],
) {
  spec least = limits.map(limit => -limit.credit.units)
  spec most = limits.map(limit => limit.charge.units)

  require before.size == limits.size, needs.size == limits.size
  require is_raised(in_cents(raised), in_cents(before), in_cents(targets))
  require every at, target in targets { target == min(needs[at], limits[at].charge) }
  require if are_within(raised, limits) { settled == raised }

  claim is_applied(in_cents(settled), in_cents(before), in_cents(needs), least, most)

  prove in_cents(targets) == lesser(in_cents(needs), most)
}

// Whether the cap cut anything, before or after the minimum, can be told from the cents.
proof fn cents_show_the_cap(
  before_cap: [Money],
  after_cap: [Money],
  uncapped: [Money],
  caps: [Limit],
) {
  require uncapped.size == caps.size
  claim (after_cap == before_cap) == (in_cents(after_cap) == in_cents(before_cap))
  claim are_within(uncapped, caps) == (capping.held_cents(uncapped, caps) == in_cents(uncapped))
}

// The limits allow just what's between zero and each `uncapped`, once that's held to its cap.
proof fn limits_hold_uncapped(limits: [Limit], uncapped: [Money], needs: [Money], caps: [Limit]) {
  spec held_uncapped = capping.held_cents(uncapped, caps)

  require limits.size == caps.size, uncapped.size == caps.size, needs.size == caps.size
  require every at, limit in limits {
    limit.charge.units == max(held_uncapped[at], 0)
      and limit.credit.units == max(-held_uncapped[at], 0)
  }

  claim limits.map(limit => -limit.credit.units) == held_uncapped.map(cents => min(cents, 0))
  claim limits.map(limit => limit.charge.units) == held_uncapped.map(cents => max(cents, 0))
  claim capping.held_cents(needs, limits) == nearest_cents(needs, uncapped, caps)
}

// Lifting adds just what the adjustments were under by, and leaves the others' room as it was.
proof fn lifting_keeps_the_room(lifted: [Money], adjustments: [Money], targets: [Money]) {
  spec over = margins(in_cents(adjustments), in_cents(targets))
  spec left = margins(in_cents(lifted), in_cents(targets))

  require lifted.size == targets.size, adjustments.size == targets.size
  require every at, target in targets { lifted[at] == max(adjustments[at], target) }

  claim left.size == over.size and every at, margin in over { left[at] == max(margin, 0) }
  claim positive_sum(left) == positive_sum(over)
  claim positive_sum(over) - negative_sum(over) == total_cents(adjustments) - total_cents(targets)
  claim total_cents(lifted) == total_cents(adjustments) + negative_sum(over)

  margins_add_up(in_cents(adjustments), in_cents(targets))
  margins_add_up(in_cents(lifted), in_cents(targets))
  prove left.size == over.size and every at, margin in over { left[at] == max(margin, 0) }
  prove positive_sum(left) == positive_sum(over)
  prove negative_sum(left) == 0
}

proof fn margins_add_up(amounts: [Int], least: [Int]) {
  spec over = margins(amounts, least)

  require least.size == amounts.size

  claim positive_sum(over) - negative_sum(over) == amounts.sum() - least.sum()
}

proof fn none_is_less(these: [Money], those: [Money]) {
  require these.size == those.size, every at, amount in those { amount <= these[at] }
  claim total_cents(these) >= total_cents(those)
}
