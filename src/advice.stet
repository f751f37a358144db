// Finds the sizes and caps at which a sample's next version would be full. Groups compete for their
// journals' room, so counting articles wouldn't be exact, and each answer comes from trial draws.
import ./apportion { max_places, place_order }
import ./draw { Pick }
import ./pool { Pool }
import ./sample { Extent, JournalCap, Sample, SampleSize }

// `limited_by` is a position in the recipe's groups.
pub data Advice { largest_full_size: SampleSize?, limited_by: Int?, cap_needed: JournalCap? }

pub fn Advice.new(sample: Sample, pools: [Pool], asked: Extent) -> Advice {
  queues = pools.map(pool => pool.queue)
  order = place_order(sample.recipe.shares(), max_places)
  filled = filled_in_a_row(sample.picks, queues, order, asked.journal_cap)
  Advice {
    largest_full_size: if filled >= sample.least_size() { filled } else { none },
    limited_by: order.get(filled),
    cap_needed: lowest_full_cap(sample.picks, queues, order[..asked.size], sample.least_cap()),
  }
}

// The largest size that would be full, up to the one that was asked for.
pub fn largest_full_size_within(sample: Sample, pools: [Pool], asked: Extent) -> SampleSize? {
  order = place_order(sample.recipe.shares(), asked.size)
  filled = filled_in_a_row(sample.picks, pools.map(pool => pool.queue), order, asked.journal_cap)
  if filled >= sample.least_size() { filled } else { none }
}

// How many places come before the first that stays empty. A draw of fewer places is the start of
// this one, so every size up to the result is full, and no other is.
fn filled_in_a_row(held: [Pick], queues: [List<Pick>], order: [Int], journal_cap: Int) -> Size {
  var left = List.filled(queues.size, 0)
  for pick in draw.draw(held, queues, order, journal_cap) { left[pick.group] += 1 }

  for place, group in order {
    if left[group] == 0 { return place }
    left[group] -= 1
  }

  order.size
}

// A higher cap never empties a place, so this can search by halves.
fn lowest_full_cap(
  held: [Pick],
  queues: [List<Pick>],
  order: [Int],
  least: JournalCap,
) -> JournalCap? {
  var low: Int = least, high = max_places + 1
  while low < high {
    cap = (low + high) / 2
    if filled_in_a_row(held, queues, order, cap) == order.size { high = cap } else { low = cap + 1 }
  }

  JournalCap.of(low)
}
