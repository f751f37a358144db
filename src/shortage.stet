// Says why a group has fewer articles than places.
import ./draw { Pick }
import ./pool { Pool }

pub data CappedJournal { journal: Int, passed_over: Int }

// The other counts cover every article of the group in that edition which isn't in the sample,
// unless a later article in that edition has its file. Each counts under the first of these that
// fits.
// - `withdrawn` had been withdrawn.
// - `excluded` didn't meet the sample's `only`.
// - `same_file` have a file that the sample already has, under another article.
// - `over_cap` are from journals that had reached the cap, and `capped_journals` has the largest.
pub data Shortage {
  empty_places: Int,
  excluded: Int,
  withdrawn: Int,
  same_file: Int,
  over_cap: Int,
  capped_journals: List<CappedJournal>,
}

const max_journals_named = 5

// The sample's picks, in the form that `explain` searches.
pub type Drawn { articles: Set<Int>, files: Set<Text> }

pub fn Drawn.new(picks: [Pick]) -> Drawn {
  Drawn {
    articles: Set.of(picks.map(pick => pick.article)),
    files: Set.of(picks.map(pick => pick.sha256)),
  }
}

// `draw` only leaves a place empty once each article in the queue is barred by its file or by its
// journal. So one whose file is new is over the cap.
pub fn explain(pool: Pool, drawn: Drawn, empty_places: Int) -> Shortage {
  var same_file = 0, passed_over = Map<Int, Int>()
  for pick in pool.queue {
    if drawn.articles.has(pick.article) { continue }
    if drawn.files.has(pick.sha256) { same_file += 1 } else { passed_over.increment(pick.journal) }
  }

  var journals = passed_over.map((journal, count) => CappedJournal { journal, passed_over: count })
  journals.sort_by(it => (-it.passed_over, it.journal))
  Shortage {
    empty_places,
    excluded: pool.excluded,
    withdrawn: pool.withdrawn.count(id => not drawn.articles.has(id)),
    same_file,
    over_cap: journals.sum(it => it.passed_over),
    capped_journals: journals.first_items(max_journals_named),
  }
}

pub fn Shortage.sentence(self, edition: Int) -> Text {
  causes = [
    (@over_cap, "from journals that have reached the cap"),
    (@excluded, "outside the criteria in \"only\""),
    (@withdrawn, "withdrawn"),
    (@same_file, "identical to a file in the sample"),
  ]

  found = causes.filter(((count, _)) => count > 0).map(((count, cause)) => "{count} {cause}")
  empty = @empty_places.with_noun("place is", "places are")
  if found.is_empty() {
    return "{empty} empty. Edition {edition} of the corpus has no other articles in this group."
  }

  "{empty} empty. This group's other articles can't be drawn: {found.join(", ")}."
}
