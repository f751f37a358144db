// Finds the sizes and caps at which a sample's next version would be full. Groups compete for their
// journals' room, so counting articles wouldn't be exact, and each answer comes from trial draws.
import ./apportion { Places, max_places, place_order, quota_order }
import ./draw { Pick }
import ./fullness { fills, have_separate_files, is_full, would_be_full }
import ./pool { Pool }
import ./sample { Extent, JournalCap, Sample, SampleSize }

// `limited_by` is a position in the recipe's groups.
pub data Advice { largest_full_size: SampleSize?, limited_by: Int?, cap_needed: JournalCap? }

pub fn Advice.new(sample: Sample, pools: [Pool], asked: Extent) -> Advice {
  claim if result.largest_full_size is some(largest) { largest >= sample.least_size() }
  claim every size in sample.least_size()..=max_places {
    would_be_full(sample, pools, size, asked.journal_cap)
      == (result.largest_full_size is some(largest) and size <= largest)
  }

  // It's the group of the place that takes the sample from full to short.
  claim (result.limited_by is none) == would_be_full(sample, pools, max_places, asked.journal_cap)
  claim every size in 0..max_places {
    if would_be_full(sample, pools, size, asked.journal_cap)
        and not would_be_full(sample, pools, size + 1, asked.journal_cap) {
      result.limited_by is some(group)
        and group == quota_order(sample.recipe.shares(), max_places)[size]
    }
  }

  claim if result.cap_needed is some(needed) {
    needed >= sample.least_cap() and would_be_full(sample, pools, asked.size, needed)
  }

  // No edition has a file twice, since an upload is refused while another article has its file.
  claim if have_separate_files(pools.map(pool => pool.queue)) {
    every cap in sample.least_cap()..=max_places {
      would_be_full(sample, pools, asked.size, cap)
        == (result.cap_needed is some(needed) and cap >= needed)
    }
  }

  queues = pools.map(pool => pool.queue)
  trial = Trial(sample, queues, max_places, asked.journal_cap)
  asked_order = trial.order[..asked.size]
  Advice {
    largest_full_size: trial.largest_full_size(sample),
    limited_by: trial.order.get(trial.filled),
    cap_needed: lowest_full_cap(sample.picks, queues, asked_order, sample.least_cap()),
  }
}

// The largest size that would be full, up to the one that was asked for.
pub fn largest_full_size_within(sample: Sample, pools: [Pool], asked: Extent) -> SampleSize? {
  claim if result is some(largest) { sample.least_size() <= largest <= asked.size }
  claim every size in sample.least_size()..=asked.size {
    would_be_full(sample, pools, size, asked.journal_cap)
      == (result is some(largest) and size <= largest)
  }

  trial = Trial(sample, pools.map(pool => pool.queue), asked.size, asked.journal_cap)
  trial.largest_full_size(sample)
}

// One draw, which tells whether each size up to its own would be full. `order` has the group of
// each place, and `filled` of them come before the first that stays empty.
data Trial { order: List<Int>, filled: Places }

fn Trial.new(sample: Sample, queues: [List<Pick>], limit: SampleSize, journal_cap: Int) -> Trial {
  claim result.filled <= result.order.size == limit
  claim result.order == quota_order(sample.recipe.shares(), limit)
  claim every size in 0..=limit {
    order = quota_order(sample.recipe.shares(), size)
    result.order[..size] == order
      and is_full(sample.picks, queues, order, journal_cap) == (size <= result.filled)
  }

  order = place_order(sample.recipe.shares(), limit)
  prove every size in 0..=limit { order[..size] == quota_order(sample.recipe.shares(), size) } by {
    apportion.a_smaller_size_is_the_start(sample.recipe.shares(), size, limit)
  }

  filled = filled_in_a_row(sample.picks, queues, order, journal_cap)
  Trial { order, filled }
}

fn Trial.largest_full_size(self, sample: Sample) -> SampleSize? {
  if @filled >= sample.least_size() { @filled } else { none }
}

// How many places come before the first that stays empty.
fn filled_in_a_row(held: [Pick], queues: [List<Pick>], order: [Int], journal_cap: Int) -> Size {
  claim result <= order.size and draw.has_no_file_twice(held) and fullness.are_grouped(queues)
  claim every size in 0..=order.size {
    is_full(held, queues, order[..size], journal_cap) == (size <= result)
  }

  picks = draw.draw(held, queues, order, journal_cap)
  prove every size in 0..=order.size {
    is_full(held, queues, order[..size], journal_cap) == fills(picks, order[..size])
  } by {
    fullness.later_places_fill_no_earlier_one(held, queues, order, journal_cap, size)
  }

  places_filled_by(picks, order, queues.size)
}

fn places_filled_by(picks: [Pick], order: [Int], groups: Size) -> Size {
  claim result <= order.size
  claim every size in 0..=order.size { fills(picks, order[..size]) == (size <= result) }

  var left = List.filled(groups, 0)
  for pick in picks { left[pick.group] += 1 }

  for place, group in order {
    invariant every g in 0..groups {
      left[g] == draw.in_group(picks, g) - order[..place].count(it => it == g) >= 0
    }

    if left[group] == 0 { return place }
    left[group] -= 1
  }

  order.size
}

// A higher cap never empties a place, so this can search by halves.
fn lowest_full_cap(
  held: [Pick],
  queues: [List<Pick>],
  order: [Int],
  least: JournalCap,
) -> JournalCap? {
  claim if result is some(lowest) { lowest >= least and is_full(held, queues, order, lowest) }
  claim if have_separate_files(queues) {
    every cap in least..=max_places {
      is_full(held, queues, order, cap) == (result is some(lowest) and cap >= lowest)
    }
  }

  var low: Int = least, high = max_places + 1
  while low < high {
    invariant least <= low <= high <= max_places + 1
    invariant if have_separate_files(queues) {
      every other in least..low { not is_full(held, queues, order, other) }
    }

    invariant if have_separate_files(queues) {
      every other in high..=max_places { is_full(held, queues, order, other) }
    }

    cap = (low + high) / 2
    is_enough = filled_in_a_row(held, queues, order, cap) == order.size
    prove is_enough == is_full(held, queues, order[..order.size], cap)
    prove every other: Int {
      if have_separate_files(queues) and is_full(held, queues, order, min(cap, other)) {
        is_full(held, queues, order, max(cap, other))
      }
    } by {
      fullness.a_higher_cap_empties_no_place(held, queues, order, min(cap, other), max(cap, other))
    }

    if is_enough { high = cap } else { low = cap + 1 }
  }

  JournalCap.of(low)
}
