// Shares out places by Balinski and Young's quota method. Rounding by largest remainders can take a
// place away from a group when the total grows, and the divisor methods can miss a group's share by
// many places. This method does neither.

pub const max_places = 100_000
pub const max_shares = 200

pub type Places = Int where 0 <= it <= max_places

// Only the ratios between shares matter, so 1 and 3 mean the same as 25 and 75.
pub type Share = Int where 1 <= it <= 1_000_000

// README.md's rule for who gets the place that comes after those in `order`.
pub spec fn is_next(shares: [Share], order: [Int], group: Int) -> Bool {
  may_have_next(shares, order, group) and every other in 0..shares.size {
    if may_have_next(shares, order, other) {
      own = (order.count(it => it == group) + 1) * shares[other]
      rival = (order.count(it => it == other) + 1) * shares[group]
      own < rival or (own == rival and group <= other)
    }
  }
}

spec fn may_have_next(shares: [Share], order: [Int], group: Int) -> Bool {
  0 <= group < shares.size
    and is_below_share(shares[group], order.count(it => it == group), shares.sum(), order.size + 1)
}

// Who gets each of `size` places, by that rule.
pub spec fn quota_order(shares: [Share], size: Int) -> [Int] {
  if size <= 0 { return [] }
  earlier = quota_order(shares, size - 1)
  earlier + [range_list(0, shares.size).find_where(group => is_next(shares, earlier, group)) else 0]
}

pub spec fn places_due(shares: [Share], size: Int, group: Int) -> Int {
  quota_order(shares, size).count(it => it == group)
}

// Whether `places` is the group's exact share of `size`, rounded up or down.
pub spec fn is_within_one(places: Int, shares: [Share], size: Int, group: Int) -> Bool {
  0 <= group < shares.size
    and (places - 1) * shares.sum() < shares[group] * size < (places + 1) * shares.sum()
}

pub proof fn a_larger_size_takes_no_place_away(shares: [Share], size: Int, larger: Int) {
  require size <= larger
  claim quota_order(shares, size).is_prefix_of(quota_order(shares, larger))
  claim every group: Int {
    places_due(shares, size, group) <= places_due(shares, larger, group)
  }

  decreases larger - size

  if size < larger { a_larger_size_takes_no_place_away(shares, size, larger - 1) }
}

pub proof fn a_smaller_size_is_the_start(shares: [Share], size: Int, larger: Int) {
  require 0 <= size <= larger
  claim quota_order(shares, larger).size == larger
  claim quota_order(shares, larger)[..size] == quota_order(shares, size)

  decreases larger

  if larger > 0 {
    a_smaller_size_is_the_start(shares, min(size, larger - 1), larger - 1)
  }
}

// Returns who gets each place in turn, as an index into `shares`.
pub fn place_order(shares: [Share], size: Places) -> List<Int> {
  require 1 <= shares.size <= max_shares
  claim result == quota_order(shares, size)
  claim result.size == size and every group in result { 0 <= group < shares.size }

  claim every group in 0..shares.size {
    is_within_one(result.count(it => it == group), shares, size, group)
  }

  total = shares.sum(share => Int(share))
  proof owed_at_most(shares, List.filled(shares.size, 0), total, size, 0, shares.size)
  var order = List<Int>(), held = List.filled(shares.size, 0)
  for given in 0..size {
    // Each place so far went where the rule says.
    invariant order == quota_order(shares, given)
    invariant every group in 0..shares.size { held[group] == order.count(it => it == group) }

    // What's still owed fits in the places that are left, so nothing is owed at the end.
    invariant owed(shares, held, total, size, shares.size) <= size - given

    next = next_group(shares, held, total, given + 1)
    proof only_one_is_next(shares, order, next)
    spec held_before = held
    held[next] += 1
    order.push(next)
    proof debts_stay_payable(shares, held_before, held, total, size, given, next)
  }

  proof nothing_owed(shares, held, total, size, shares.size)
  order
}

// Of the groups that may have place number `place`, returns the one whose next place is due
// soonest. The earlier group wins a tie.
fn next_group(shares: [Share], held: [Int], total: Int, place: Int) -> Int {
  proved require held.size == shares.size and every count in held { count >= 0 }
  claim 0 <= result < shares.size and is_below_share(shares[result], held[result], total, place)
  claim every group in 0..shares.size {
    if is_below_share(shares[group], held[group], total, place) {
      (held[result] + 1) * shares[group] <= (held[group] + 1) * shares[result]
    }
  }

  claim every group in 0..result {
    if is_below_share(shares[group], held[group], total, place) {
      (held[result] + 1) * shares[group] < (held[group] + 1) * shares[result]
    }
  }

  var best: Int? = none
  for group, share in shares {
    invariant every other in 0..group {
      if is_below_share(shares[other], held[other], total, place) {
        best is some(leader)
          and (held[leader] + 1) * shares[other] <= (held[other] + 1) * shares[leader]
      }
    }

    if held[group] * total >= share * place { continue }
    if best is some(leader) and (held[leader] + 1) * share <= (held[group] + 1) * shares[leader] {
      continue
    }

    best = group
  }

  best else panic("fewer places are held than are shared out, so some group is below its share")
}

spec fn is_below_share(share: Int, held: Int, total: Int, size: Int) -> Bool {
  held * total < share * size
}

proof fn only_one_is_next(shares: [Share], order: [Int], next: Int) {
  require is_next(shares, order, next)
  claim range_list(0, shares.size).find_where(group => is_next(shares, order, group)) == next
}

// The rest proves that no group ends below its share rounded down, by showing that what's owed
// always fits in the places that are left.

// How many more places the first `groups` groups need, to reach their shares of `size` rounded
// down.
spec fn owed(shares: [Share], held: [Int], total: Int, size: Int, groups: Int) -> Int {
  claim result >= 0

  if groups <= 0 or groups > shares.size or groups > held.size or total <= 0 { return 0 }
  owed(shares, held, total, size, groups - 1)
    + max(shares[groups - 1] * size / total - held[groups - 1], 0)
}

proof fn nothing_owed(shares: [Share], held: [Int], total: Int, size: Int, groups: Int) {
  require 0 <= groups <= shares.size == held.size, total > 0, size >= 0
  require owed(shares, held, total, size, groups) == 0
  claim every group in 0..groups { shares[group] * size < (held[group] + 1) * total }

  if groups > 0 { nothing_owed(shares, held, total, size, groups - 1) }
}

// A group that has its share of `from` can only be owed its share of the places after that.
proof fn owed_at_most(shares: [Share], held: [Int], total: Int, size: Int, from: Int, groups: Int) {
  require 0 <= groups <= shares.size == held.size, total > 0, 0 <= from <= size
  require every group in 0..groups {
    held[group] * total >= shares[group] * from or (held[group] + 1) * total > shares[group] * size
  }

  claim owed(shares, held, total, size, groups) * total <= shares[..groups].sum() * (size - from)

  if groups > 0 { owed_at_most(shares, held, total, size, from, groups - 1) }
}

proof fn owed_after_giving(
  shares: [Share],
  held: [Int],
  after: [Int],
  total: Int,
  size: Int,
  next: Int,
  groups: Int,
) {
  require 0 <= groups <= shares.size == held.size,
    after.size == held.size,
    total > 0,
    size >= 0,
    0 <= next < shares.size
  require every group in 0..held.size {
    after[group] == held[group] + if group == next { 1 } else { 0 }
  }

  claim owed(shares, after, total, size, groups)
    == owed(shares, held, total, size, groups)
      - if next < groups and (held[next] + 1) * total <= shares[next] * size { 1 } else { 0 }

  if groups > 0 {
    owed_after_giving(shares, held, after, total, size, next, groups - 1)
  }
}

// Either the place pays a debt, or none of the groups that could have had it is owed anything.
proof fn debts_stay_payable(
  shares: [Share],
  held: [Int],
  after: [Int],
  total: Int,
  size: Int,
  given: Int,
  next: Int,
) {
  require shares.size == held.size == after.size,
    total == shares.sum() > 0,
    0 <= given < size,
    0 <= next < shares.size
  require every group in 0..held.size {
    after[group] == held[group] + if group == next { 1 } else { 0 }
  }

  require every group in 0..shares.size {
    if is_below_share(shares[group], held[group], total, given + 1) {
      (held[next] + 1) * shares[group] <= (held[group] + 1) * shares[next]
    }
  }

  require owed(shares, held, total, size, shares.size) <= size - given
  claim owed(shares, after, total, size, shares.size) <= size - given - 1

  owed_after_giving(shares, held, after, total, size, next, shares.size)
  if (held[next] + 1) * total > shares[next] * size {
    owed_at_most(shares, held, total, size, given + 1, shares.size)
  }
}
