import ./apportion { place_order }
import ./made_up

fn split_by(shares: [Share]) -> Split {
  Split {
    portions: List.filled_by(shares.size, at => Portion { name: "p{at}", share: shares[at] }),
  }
}

fn picks_in(groups: [Int]) -> List<Pick> {
  List.filled_by(groups.size, at => made_up.pick(at, groups[at]))
}

// Returns how many of each group's picks each portion gets.
fn table_of(group_shares: [Share], shares: [Share], size: apportion.Places) -> List<List<Int>> {
  picks = picks_in(place_order(group_shares, size))
  var split = split_by(shares), counts = List.filled(group_shares.size, List.filled(shares.size, 0))
  split.deal(picks)
  for at, pick in picks { counts[pick.group][split.dealt[at]] += 1 }

  counts
}

test table_of {
  [1], [1, 1], 1              => [[1, 0]]
  [1, 1], [1, 1], 100         => [[25, 25], [25, 25]]
  [2, 1, 1], [1, 1], 80       => [[20, 20], [9, 11], [11, 9]]
  [5, 3, 2], [8, 1, 1], 1_000 => [[400, 50, 50], [240, 30, 30], [160, 20, 20]]
}

test "groups of one don't all go to the largest portion" {
  counts = table_of(List.filled<Share>(100, 1), [4, 1], 100)
  expect counts.sum(row => row[1]) == 20
}

type SmallShare = Int where 1 <= it <= 50
type Shares = List<SmallShare> where 2 <= it.size <= 20

fn is_within(limit: Int, counts: [Int], shares: [Share]) -> Bool {
  (size, total) = (counts.sum(), shares.sum(share => Int(share)))
  List
    .filled_by(counts.size, at => counts[at] * total - shares[at] * size)
    .all(gap => gap.abs() < limit * total)
}

test "a portion is within 2 of its share of the sample, and within 3 in each group" (
  groups: Shares,
  portions: Shares,
  size: u8,
) {
  shares = portions.map(share => Share(share))
  counts = table_of(groups.map(share => Share(share)), shares, 2 * Int(size))
  expect is_within(2, List.filled_by(shares.size, at => counts.sum(row => row[at])), shares)
  expect counts.all(row => is_within(3, row, shares))
}

test "dealing in two steps gives the same as dealing at once" (
  portions: Shares,
  early: List<Bool>,
  late: List<Bool>,
) {
  picks = picks_in((early + late).map(is_first => if is_first { 0 } else { 1 }))
  var at_once = split_by(portions.map(share => Share(share)))
  var in_steps = copy at_once
  at_once.deal(picks)
  in_steps.deal(picks[..early.size])
  in_steps.deal(picks)
  expect in_steps == at_once
}
