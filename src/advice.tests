import ./made_up
import ./recipe { Criteria, Group, Recipe }
import ./sample { Outcome, Version }

type Few = Int where 0 <= it <= 2
type Cap = Int where 1 <= it <= 4
type Count = Int where 1 <= it <= 12

// There are few journals, so that groups often share one. `is_late` ones missed the first version.
data Upload { journal: Few, group: Few, is_late: Bool }

fn pools_of(uploads: [Upload], has_late: Bool) -> List<Pool> {
  var pools = List.filled(3, Pool {})
  for id, Upload { journal, group, is_late } in uploads.first_items(30) {
    if has_late or not is_late {
      pools[group].queue.push(Pick { ..made_up.pick(id, group), journal })
    }
  }

  pools
}

fn blank() -> Sample {
  groups = [3, 2, 1].map(share => {
    Group { name: "{share}", share, criteria: Criteria { fields: ["{share}"] } }
  })

  Sample { owner: "ann", first_title: "T", recipe: Recipe("seed", Criteria {}, groups) }
}

fn picks_at(sample: Sample, pools: [Pool], size: SampleSize, cap: Int) -> List<Pick> {
  draw.draw(sample.picks, pools.map(it => it.queue), place_order([3, 2, 1], size), cap)
}

// There are at most 30 articles, so this tries each size and each cap that could matter.
fn advice_by_trying(sample: Sample, pools: [Pool], asked: Extent, least: Extent) -> Advice {
  var advice = Advice { largest_full_size: none, limited_by: none, cap_needed: none }
  for size in least.size..=31 {
    if picks_at(sample, pools, size, asked.journal_cap).size == size {
      advice.largest_full_size = size
    }
  }

  for cap in reverse least.journal_cap..=31 {
    if picks_at(sample, pools, asked.size, cap).size == asked.size { advice.cap_needed = cap }
  }

  (order, picks) = (place_order([3, 2, 1], 200), picks_at(sample, pools, 200, asked.journal_cap))
  for place, group in reverse order {
    if order[..place].count(it => it == group) >= picks.count(it => it.group == group) {
      advice.limited_by = group
    }
  }

  advice
}

test "the advice for a new sample is what trying every size and cap finds" (
  uploads: List<Upload>,
  size: Count,
  journal_cap: Cap,
) {
  (pools, asked) = (pools_of(uploads, true), Extent { size, journal_cap, edition: 0 })
  least = Extent { size: 1, journal_cap: 1, edition: 0 }
  expect Advice(blank(), pools, asked) == advice_by_trying(blank(), pools, asked, least)
}

test "so is the advice for an enlargement, though the sample may have empty places" (
  uploads: List<Upload>,
  size: Count,
  journal_cap: Cap,
  more: (Few, Few),
) {
  first = Extent { size, journal_cap, edition: 0 }
  var sample = blank()
  sample.picks = picks_at(sample, pools_of(uploads, false), size, journal_cap)
  outcome = Outcome { drawn: sample.picks.size, fingerprint: "", groups: [] }
  sample.versions.push(Version { extent: first, outcome, saved_at: Moment.epoch() })

  pools = pools_of(uploads, true)
  asked = Extent { size: size + 2 * more.0, journal_cap: journal_cap + more.1, edition: 0 }
  expect Advice(sample, pools, asked) == advice_by_trying(sample, pools, asked, first)
}

test "a group that takes a shared journal's room first raises the cap that's needed" {
  // The first group could have done without journal 0, but the second can't.
  uploads = [(0, 0), (1, 0), (0, 1)].map(((journal, group)) => {
    Upload { journal, group, is_late: false }
  })

  expect Advice(blank(), pools_of(uploads, true), Extent { size: 2, journal_cap: 1, edition: 0 })
    == Advice { largest_full_size: 1, limited_by: 1, cap_needed: 2 }
}

test "nothing limits a sample that's full at the largest size, which may need the highest cap" {
  set_time_limit(120s)
  queue = List.filled_by(max_places, id => Pick { ..made_up.pick(id), journal: 1 })
  asked = Extent { size: max_places, journal_cap: max_places, edition: 0 }
  expect Advice(made_up.sample_of("ann", queue[..1]), [Pool { queue }], asked)
    == Advice { largest_full_size: max_places, limited_by: none, cap_needed: max_places }
}
