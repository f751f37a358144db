// Values for the tests that call functions directly.
import server/attachments
import ./article { Article, Description, Facets, Status, Withdrawal }
import ./draw { Pick }
import ./fingerprint { fingerprint }
import ./recipe { Criteria, Group, Recipe }
import ./sample { Extent, GroupOutcome, Outcome, Sample, Version }

pub fn article(contents: Str, field: Str = "biology") -> Article {
  file = attachments.fake_file(contents)
  description = Description {
    title: contents,
    journal: "Cell",
    journal_id: 1,
    facets: Facets { field, year: 2020, language: "en", terms: "cc-by" },
    extension: "pdf",
    sha256: file.sha256,
    bytes: contents.size,
  }

  Article { description, status: :available(file) }
}

pub fn withdrawn_in(edition: Int) -> Status {
  :withdrawn(Withdrawal { edition, at: Moment.epoch(), reason: "retracted" })
}

pub fn pick(id: Int, group: Int = 0) -> Pick {
  Pick { article: id, sha256: "file {id}", journal: id, group }
}

// Adds a version with these picks to a sample of one group, and no check of them.
pub fn grow(edit sample: Sample, added: [Pick]) {
  sample.picks.extend(added)
  drawn = sample.picks.size
  extent = Extent { size: drawn, journal_cap: 1, edition: 0 }
  groups: List<GroupOutcome> = [GroupOutcome { places: drawn, drawn, shortage: none }]
  outcome = Outcome { drawn, fingerprint: fingerprint(sample.picks), groups }
  sample.versions.push(Version { extent, outcome, saved_at: Moment.epoch() })
  if edit sample.split is some(split) { split.deal(sample.picks) }
}

pub fn sample_of(owner: Str, picks: [Pick]) -> Sample {
  recipe = Recipe("seed", Criteria {}, [Group { name: "all", share: 1 }])
  var made = Sample { owner, first_title: "Hedging", recipe }
  grow(edit made, picks)
  made
}
