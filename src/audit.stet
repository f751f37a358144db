// What `State.rules` tests of a sample's new versions, which are those after the first `known`.
// Each test looks at the sample afresh, and not at how it was drawn.
import ./draw { Pick }
import ./fingerprint { fingerprint, fingerprint_of }
import ./recipe { Recipe }
import ./sample { Outcome, Sample, Version }

pub fn has_true_counts(sample: Sample, known: Size) -> Bool {
  claim if sample.versions.size > 0 and sample.is_sound() { result }

  sample.versions.last()?.outcome.drawn == sample.picks.size
    and every at in known..sample.versions.size {
      outcome = sample.versions[at].outcome
      is_true_of(outcome, sample.picks.first_items(outcome.drawn))
    }
}

fn is_true_of(outcome: Outcome, picks: [Pick]) -> Bool {
  claim result
    == (outcome.drawn == picks.size
      and outcome.fingerprint == fingerprint_of(picks)
      and (every pick in picks { 0 <= pick.group < outcome.groups.size })
      and every group, shown in outcome.groups { shown.drawn == draw.in_group(picks, group) })

  var counts = List.filled(outcome.groups.size, 0)
  for done, pick in picks {
    invariant every group in 0..counts.size { counts[group] == draw.in_group(picks[..done], group) }

    if not (0 <= pick.group < counts.size) { return false }
    counts[pick.group] += 1
  }

  outcome.drawn == picks.size
    and outcome.fingerprint == fingerprint(picks)
    and every group, shown in outcome.groups { shown.drawn == counts[group] }
}

pub fn keeps_to_caps(sample: Sample, known: Size) -> Bool {
  claim if sample.is_sound() { result }

  every at in known..sample.versions.size {
    version = sample.versions[at]
    is_within_cap(sample.picks.first_items(version.outcome.drawn), version.extent.journal_cap)
  }
}

fn is_within_cap(picks: [Pick], journal_cap: Size) -> Bool {
  claim result == draw.is_within_cap(picks, journal_cap)

  var counts = Map<Int, Int>()
  for done, pick in picks {
    invariant every journal: Int {
      (counts.get(journal) else 0) == draw.from_journal(picks[..done], journal)
    }

    counts.increment(pick.journal)
  }

  counts.all((_, count) => count <= journal_cap)
}

pub fn keeps_to_places(sample: Sample, known: Size) -> Bool {
  claim if sample.is_sound() { result }

  every at in known..sample.versions.size { has_fair_places(sample.versions[at], sample.recipe) }
}

fn has_fair_places(version: Version, recipe: Recipe) -> Bool {
  (shares, groups, size) = (recipe.shares(), version.outcome.groups, version.extent.size)
  total = shares.sum(share => Int(share))
  groups.size == shares.size and every group, shown in groups {
    shown.drawn <= shown.places
      and (shown.places - 1) * total < shares[group] * size < (shown.places + 1) * total
  }
}
