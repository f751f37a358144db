// Fills places with articles. It knows nothing of withdrawals, so a pick whose article was
// withdrawn holds its place, and counts toward its journal's cap, like any other.

// `journal` is the journal's id, and `group` is a position in the recipe's groups.
pub data Pick { article: Int, sha256: Text, journal: Int, group: Int }

// Returns `held`, followed by picks for the places in `order` that it doesn't fill. Each place goes
// to the first article in its group's queue whose file is new and whose journal has room, or else
// stays empty.
pub fn draw(held: [Pick], queues: [List<Pick>], order: [Int], journal_cap: Int) -> List<Pick> {
  require journal_cap >= 1, every group in order { 0 <= group < queues.size }
  require every pick in held { 0 <= pick.group < queues.size }
  require every group, queue in queues {
    every pick in queue { pick.group == group }
  }

  claim result == picks_for(held, queues, order, journal_cap)
  claim result.starts_with(held)
  claim has_no_file_twice(result)
  claim is_within_cap(result, journal_cap)
  claim every at in held.size..result.size { queues[result[at].group].has(result[at]) }

  // No group takes another's places.
  claim every group in 0..queues.size {
    in_group(result, group) <= max(in_group(held, group), order.count(it => it == group))
  }

  // A place stays empty only if no article in its queue could be added.
  claim every group in 0..queues.size {
    if in_group(result, group) < order.count(it => it == group) {
      every pick in queues[group] { is_barred(result, pick, journal_cap) }
    }
  }

  var selection = Selection(journal_cap), filled = List.filled(queues.size, 0)
  for done, pick in held {
    invariant selection.picks == held[..done] and selection.journal_cap == journal_cap
    invariant every group in 0..queues.size { filled[group] == in_group(selection.picks, group) }

    if not selection.offer(pick) { panic("a saved sample repeats a file, or is over its cap") }
    filled[pick.group] += 1
  }

  var due = List.filled(queues.size, 0), tried = List.filled(queues.size, 0)
  for done, group in order {
    invariant selection.picks == picks_for(held, queues, order[..done], journal_cap)
    invariant selection.picks.starts_with(held) and selection.journal_cap == journal_cap
    invariant every at in held.size..selection.picks.size {
      0 <= selection.picks[at].group < queues.size
        and queues[selection.picks[at].group].has(selection.picks[at])
    }

    invariant every g in 0..queues.size { filled[g] == in_group(selection.picks, g) }
    invariant every g in 0..queues.size { due[g] == order[..done].count(it => it == g) }
    invariant every g in 0..queues.size { filled[g] <= max(in_group(held, g), due[g]) }
    invariant every g in 0..queues.size { 0 <= tried[g] <= queues[g].size }
    invariant every g in 0..queues.size { filled[g] >= due[g] or tried[g] == queues[g].size }
    invariant every g in 0..queues.size {
      every at in 0..tried[g] { selection.bars(queues[g][at]) }
    }

    due[group] += 1
    if filled[group] >= due[group] { continue }
    if selection.add_first(queues[group], edit tried[group]) { filled[group] += 1 }
  }

  selection.picks
}

// README.md's rule for filling places, one at a time.
pub spec fn picks_for(held: [Pick], queues: [List<Pick>], order: [Int], cap: Int) -> [Pick] {
  group = order.last() else return held
  earlier = picks_for(held, queues, order[..order.size - 1], cap)
  if in_group(earlier, group) >= order.count(it => it == group) { return earlier }
  queue = queues.get(group) else return earlier
  at = first_unbarred(earlier, queue, cap) else return earlier
  earlier + [queue[at]]
}

pub spec fn first_unbarred(picks: [Pick], queue: [Pick], cap: Int) -> Int? {
  claim if result is some(first) {
    0 <= first < queue.size
      and not is_barred(picks, queue[first], cap)
      and every at in 0..first { is_barred(picks, queue[at], cap) }
  } else {
    every pick in queue { is_barred(picks, pick, cap) }
  }

  queue.find_where(pick => not is_barred(picks, pick, cap))
}

pub spec fn has_no_file_twice(picks: [Pick]) -> Bool {
  every later in 0..picks.size {
    every earlier in 0..later { picks[earlier].sha256 != picks[later].sha256 }
  }
}

pub spec fn from_journal(picks: [Pick], journal: Int) -> Int {
  picks.count(pick => pick.journal == journal)
}

pub spec fn in_group(picks: [Pick], group: Int) -> Int { picks.count(pick => pick.group == group) }

pub spec fn is_within_cap(picks: [Pick], journal_cap: Int) -> Bool {
  every journal: Int { from_journal(picks, journal) <= journal_cap }
}

pub spec fn is_barred(picks: [Pick], candidate: Pick, journal_cap: Int) -> Bool {
  (any pick in picks { pick.sha256 == candidate.sha256 })
    or from_journal(picks, candidate.journal) >= journal_cap
}

// The picks so far, with what it takes to test the next one quickly.
type Selection {
  journal_cap: Int,
  picks: List<Pick> = [],
  files: Set<Text> = Set(),
  per_journal: Map<Int, Int> = Map(),
}
  claim has_no_file_twice(@picks)
  claim every pick in @picks { @files.has(pick.sha256) }
  claim every file in @files {
    any pick in @picks { pick.sha256 == file }
  }
  claim every journal: Int {
    (@per_journal.get(journal) else 0) == from_journal(@picks, journal) <= @journal_cap
  }

fn Selection.new(journal_cap: Int) -> Selection {
  require journal_cap >= 1

  Selection { journal_cap }
}

fn Selection.bars(self, pick: Pick) -> Bool {
  @files.has(pick.sha256) or (@per_journal.get(pick.journal) else 0) >= @journal_cap
}

// Returns false if the pick is barred.
fn Selection.offer(edit self, pick: Pick) -> Bool {
  claim @picks == if result { old @picks + [pick] } else { old @picks }
  claim result == not (old self).bars(pick)
  claim if not result { identical(self, old self) }
  claim @journal_cap == old @journal_cap and @bars(pick)
  claim every other: Pick {
    if (old self).bars(other) { @bars(other) }
  }

  if @bars(pick) { return false }
  @picks.push(pick)
  _ = @files.add(pick.sha256)
  @per_journal.increment(pick.journal)
  true
}

// Adds the first pick that isn't barred, after the `tried` that have been offered already. What's
// barred stays barred, so nothing needs to be offered twice.
fn Selection.add_first(edit self, queue: [Pick], edit tried: Int) -> Bool {
  require 0 <= tried <= queue.size
  claim old tried <= tried <= queue.size and @journal_cap == old @journal_cap
  claim if result {
    tried > 0 and @picks == old @picks + [queue[tried - 1]]
  } else {
    tried == queue.size and @picks == old @picks
  }

  claim if every at in 0..old tried { (old self).bars(queue[at]) } {
    first_unbarred(old @picks, queue, @journal_cap) == if result { some(tried - 1) } else { none }
  }

  claim every at in old tried..tried { @bars(queue[at]) }
  claim every other: Pick {
    if (old self).bars(other) { @bars(other) }
  }

  while tried < queue.size {
    tried += 1
    if @offer(queue[tried - 1]) { return true }
  }

  false
}
