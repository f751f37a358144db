// What it means for a draw to be full, and how that changes with its size and its cap.
import ./apportion { quota_order }
import ./draw {
  Pick, first_unbarred, from_journal, has_no_file_twice, in_group, is_barred, picks_for,
}
import ./pool { Pool }
import ./sample { Sample }

// Whether every group has a pick for each of its places in `order`.
pub spec fn fills(picks: [Pick], order: [Int]) -> Bool {
  every group: Int { in_group(picks, group) >= order.count(it => it == group) }
}

pub spec fn is_full(held: [Pick], queues: [List<Pick>], order: [Int], cap: Int) -> Bool {
  fills(picks_for(held, queues, order, cap), order)
}

// Whether a version with this size and cap would have no empty place.
pub spec fn would_be_full(sample: Sample, pools: [Pool], size: Int, cap: Int) -> Bool {
  order = quota_order(sample.recipe.shares(), size)
  is_full(sample.picks, pools.map(pool => pool.queue), order, cap)
}

pub spec fn are_grouped(queues: [List<Pick>]) -> Bool {
  every group, queue in queues {
    every pick in queue { pick.group == group }
  }
}

// So one long draw tells whether each shorter one would be full.
pub proof fn later_places_fill_no_earlier_one(
  held: [Pick],
  queues: [List<Pick>],
  order: [Int],
  cap: Int,
  size: Int,
) {
  require are_grouped(queues), 0 <= size <= order.size
  claim is_full(held, queues, order[..size], cap)
    == fills(picks_for(held, queues, order, cap), order[..size])

  prove every group: Int {
    (in_group(picks_for(held, queues, order[..size], cap), group)
        >= order[..size].count(it => it == group))
      == (in_group(picks_for(held, queues, order, cap), group)
        >= order[..size].count(it => it == group))
  } by {
    a_short_group_gains_nothing(held, queues, order, cap, size, group)
  }
}

spec fn has_run_out(picks: [Pick], queues: [List<Pick>], cap: Int, group: Int) -> Bool {
  queue = queues.get(group) else return true
  every pick in queue { is_barred(picks, pick, cap) }
}

proof fn a_short_group_has_run_out(
  held: [Pick],
  queues: [List<Pick>],
  order: [Int],
  cap: Int,
  group: Int,
) {
  require are_grouped(queues)
  claim in_group(picks_for(held, queues, order, cap), group) >= order.count(it => it == group)
    or has_run_out(picks_for(held, queues, order, cap), queues, cap, group)

  decreases order.size

  if order.size > 0 {
    a_short_group_has_run_out(held, queues, order[..order.size - 1], cap, group)
  }
}

proof fn a_short_group_gains_nothing(
  held: [Pick],
  queues: [List<Pick>],
  order: [Int],
  cap: Int,
  size: Int,
  group: Int,
) {
  require are_grouped(queues), 0 <= size <= order.size

  spec early = in_group(picks_for(held, queues, order[..size], cap), group)
  spec late = picks_for(held, queues, order, cap)
  claim early <= in_group(late, group)
  claim if early < order[..size].count(it => it == group) {
    in_group(late, group) == early and has_run_out(late, queues, cap, group)
  }

  decreases order.size

  if size == order.size {
    a_short_group_has_run_out(held, queues, order, cap, group)
  } else {
    a_short_group_gains_nothing(held, queues, order[..order.size - 1], cap, size, group)
  }
}

// No two articles in the queues have the same file.
pub spec fn have_separate_files(queues: [List<Pick>]) -> Bool {
  every one in queues {
    every other in queues {
      every a in one {
        every b in other { a.sha256 != b.sha256 or a == b }
      }
    }
  }
}

// With more room, a group may take an article that it passed over before. But that one's journal
// was at the lower cap, so it was of no use to any later place either.
pub proof fn a_higher_cap_empties_no_place(
  held: [Pick],
  queues: [List<Pick>],
  order: [Int],
  low: Int,
  high: Int,
) {
  require are_grouped(queues), have_separate_files(queues), has_no_file_twice(held), low <= high
  claim if is_full(held, queues, order, low) { is_full(held, queues, order, high) }

  keeps_up(held, queues, order, low, high)
}

spec fn is_from(pick: Pick, held: [Pick], queues: [List<Pick>]) -> Bool {
  held.has(pick) or (0 <= pick.group < queues.size and queues[pick.group].has(pick))
}

proof fn picks_are_from_the_queues(held: [Pick], queues: [List<Pick>], order: [Int], cap: Int) {
  require are_grouped(queues), has_no_file_twice(held)

  spec picks = picks_for(held, queues, order, cap)
  claim has_no_file_twice(picks) and held.is_prefix_of(picks)
  claim every pick in picks { is_from(pick, held, queues) }

  decreases order.size

  if order.size > 0 {
    picks_are_from_the_queues(held, queues, order[..order.size - 1], cap)
  }
}

// Whether `roomy` only differs from `tight` in journals that `tight` has filled to the cap.
spec fn differs_only_at_cap(roomy: [Pick], tight: [Pick], cap: Int) -> Bool {
  every pick in roomy { tight.has(pick) or from_journal(tight, pick.journal) >= cap }
}

proof fn keeps_up(held: [Pick], queues: [List<Pick>], order: [Int], low: Int, high: Int) {
  require are_grouped(queues), have_separate_files(queues), has_no_file_twice(held), low <= high

  spec tight = picks_for(held, queues, order, low)
  spec roomy = picks_for(held, queues, order, high)
  claim if fills(tight, order) {
    differs_only_at_cap(roomy, tight, low)
      and every group: Int { in_group(roomy, group) == in_group(tight, group) }
  }

  decreases order.size

  if order.size > 0 and fills(tight, order) {
    earlier = order[..order.size - 1]
    group = order[order.size - 1]
    later_places_fill_no_earlier_one(held, queues, order, low, order.size - 1)
    prove fills(tight, earlier)
    keeps_up(held, queues, earlier, low, high)
    picks_are_from_the_queues(held, queues, earlier, low)
    picks_are_from_the_queues(held, queues, earlier, high)
    was_tight = picks_for(held, queues, earlier, low)
    was_roomy = picks_for(held, queues, earlier, high)
    if in_group(was_tight, group) < order.count(it => it == group) {
      next_pick_keeps_up(held, queues, was_tight, was_roomy, low, high, group)
    }
  }
}

proof fn next_pick_keeps_up(
  held: [Pick],
  queues: [List<Pick>],
  tight: [Pick],
  roomy: [Pick],
  low: Int,
  high: Int,
  group: Int,
) {
  require 0 <= group < queues.size, have_separate_files(queues), low <= high
  require has_no_file_twice(roomy), differs_only_at_cap(roomy, tight, low)
  require held.is_prefix_of(tight), held.is_prefix_of(roomy)
  require every pick in tight { is_from(pick, held, queues) }
  require every pick in roomy { is_from(pick, held, queues) }

  spec queue = queues[group]
  claim if first_unbarred(tight, queue, low) is some(at) {
    first_unbarred(roomy, queue, high) is some(sooner)
      and differs_only_at_cap(roomy + [queue[sooner]], tight + [queue[at]], low)
  }

  if first_unbarred(tight, queue, low) is some(at) {
    journal = queue[at].journal
    no_more_from_journal(roomy, tight, journal)
    prove not is_barred(roomy, queue[at], high)

    // So the higher cap takes the same article, or an earlier one that the lower cap had barred.
    prove first_unbarred(roomy, queue, high) is some(sooner) and sooner <= at
  }
}

proof fn no_more_from_journal(some_of: [Pick], all: [Pick], journal: Int) {
  require has_no_file_twice(some_of)
  require every pick in some_of { pick.journal != journal or all.has(pick) }
  claim from_journal(some_of, journal) <= from_journal(all, journal)

  pigeonhole(
    some_of.filter(pick => pick.journal == journal),
    pick => pick,
    all.filter(pick => pick.journal == journal),
  )
}
