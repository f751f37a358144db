import ./apportion { place_order }

type Few = Int where 0 <= it <= 2
type Cap = Int where 1 <= it <= 4
type Count = Int where 0 <= it <= 15

// There are few values, so that files and journals often clash.
data Upload { file: Count, journal: Few, group: Few }

fn queues_of(uploads: [Upload]) -> List<List<Pick>> {
  var queues = List.filled(3, List<Pick>())
  for article, Upload { file, journal, group } in uploads {
    queues[group].push(Pick { article, sha256: "file {file}", journal, group })
  }

  queues
}

fn plain_draw(held: [Pick], queues: [List<Pick>], order: [Int], cap: Int) -> List<Pick> {
  var picks = copy held
  for place, group in order {
    if picks.count(it => it.group == group) > order[..place].count(it => it == group) { continue }
    found = queues[group].first_where(next => {
      picks.all(it => it.sha256 != next.sha256)
        and picks.count(it => it.journal == next.journal) < cap
    })

    if found is some(pick) { picks.push(pick) }
  }

  picks
}

test "a draw agrees with a plain one, before and after the corpus changes" (
  early: List<Upload>,
  late: List<Upload>,
  size: Count,
  more: Count,
  cap: Cap,
) {
  (order, longer) = (place_order([3, 2, 1], size), place_order([3, 2, 1], size + more))
  small = draw([], queues_of(early), order, cap)
  expect small == plain_draw([], queues_of(early), order, cap)

  queues = queues_of(late + early)
  expect draw(small, queues, longer, cap + 1) == plain_draw(small, queues, longer, cap + 1)
}

test "enlarging draws the same as asking for the larger size at once" (
  uploads: List<Upload>,
  size: Count,
  more: Count,
  cap: Cap,
) {
  (queues, longer) = (queues_of(uploads), place_order([3, 2, 1], size + more))
  small = draw([], queues, place_order([3, 2, 1], size), cap)
  expect draw(small, queues, longer, cap) == draw([], queues, longer, cap)
}

test "groups share a journal's cap, and a group that runs out leaves its places empty" {
  queues = queues_of([
    Upload { file: 0, journal: 0, group: 0 },
    Upload { file: 1, journal: 1, group: 0 },
    Upload { file: 2, journal: 0, group: 1 },
    Upload { file: 3, journal: 2, group: 0 },
  ])

  expect draw([], queues, [0, 1, 0, 1], 1).map(pick => pick.article) == [0, 1]
}
