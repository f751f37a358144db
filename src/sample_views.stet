// How a sample is shown.
import error
import json { Json }
import ./manifest
import ./recipe { Recipe }
import ./sample { GroupOutcome, Outcome, Sample, Version }
import ./shortage { Shortage }
import ./split { Split }
import ./state { Articles, State }
import ./titles { cited_title, present_title }

pub data VersionSummary { version: Int, size: Int, drawn: Int, fingerprint: Text }

pub data SampleView is Json {
  id: Text,
  title: Text,
  recipe: Recipe,
  versions: List<VersionSummary>,
}

pub fn sample_view(state: State, id: Str, sample: Sample) -> SampleView {
  versions = List.filled_by(sample.versions.size, at => {
    version = sample.versions[at]
    Outcome { drawn, fingerprint, .. } = version.outcome
    VersionSummary { version: at + 1, size: version.extent.size, drawn, fingerprint }
  })

  SampleView { id, title: present_title(state, id, sample), recipe: sample.recipe, versions }
}

pub data JournalView { journal: Text, passed_over: Int }

pub data ShortageView {
  empty_places: Int,
  excluded: Int,
  withdrawn: Int,
  same_file: Int,
  over_cap: Int,
  capped_journals: List<JournalView>,
  explanation: Text,
}

fn shortage_view(articles: Articles, shortage: Shortage, edition: Int) -> ShortageView {
  Shortage { empty_places, excluded, withdrawn, same_file, over_cap, .. } = shortage
  capped_journals = shortage.capped_journals.map(capped => JournalView {
    journal: manifest.article_at(articles, capped.journal).description.journal,
    passed_over: capped.passed_over,
  })

  explanation = shortage.sentence(edition)
  ShortageView {
    explanation,
    empty_places,
    excluded,
    withdrawn,
    same_file,
    over_cap,
    capped_journals,
  }
}

pub data GroupView { name: Text, places: Int, drawn: Int, shortage: ShortageView? }

pub data PortionView { name: Text, share: Int, drawn: Int }

pub data VersionView is Json {
  sample: Text,
  version: Int,
  citation: Text,
  size: Int,
  journal_cap: Int,
  edition: Int,
  drawn: Int,
  gaps: Int,  // How many of those drawn have been withdrawn by now.
  fingerprint: Text,
  groups: List<GroupView>,
  portions: List<PortionView>?,
}

pub fn version_view(articles: Articles, id: Str, sample: Sample, number: Int) -> VersionView {
  claim succeeds == (1 <= number <= sample.versions.size)
  claim if succeeds {
    saved = sample.versions[number - 1]
    result.drawn == saved.outcome.drawn
      and result.fingerprint == saved.outcome.fingerprint
      and result.citation == citation(id, sample, number)
      and result.gaps == sample.picks[..result.drawn].count(pick => manifest.is_gap(articles, pick))
  }

  // These are what a colleague needs to repeat it.
  claim if succeeds {
    asked = sample.versions[number - 1].extent
    result.size == asked.size
      and result.journal_cap == asked.journal_cap
      and result.edition == asked.edition
  }

  version = error.found(sample.version(number))
  (extent, outcome) = (version.extent, version.outcome)
  VersionView {
    sample: id,
    version: number,
    citation: citation(id, sample, number),
    size: extent.size,
    journal_cap: extent.journal_cap,
    edition: extent.edition,
    drawn: outcome.drawn,
    gaps: manifest.count_gaps(articles, sample.picks[..outcome.drawn]),
    fingerprint: outcome.fingerprint,
    groups: group_views(articles, sample.recipe, outcome, extent.edition),
    portions: if sample.split is some(split) { portion_views(split, outcome.drawn) } else { none },
  }
}

fn citation(id: Str, sample: Sample, number: Int) -> Text {
  require 1 <= number <= sample.versions.size
  claim result.starts_with(sample.versions[number - 1].changed_title else sample.first_title)

  version = sample.versions[number - 1]
  Version { outcome, saved_at, .. } = version
  "{cited_title(sample, version)}. Sample {id}, version {number}, {saved_at}. {outcome.drawn.with_noun("article", "articles")}, fingerprint {outcome.fingerprint}."
}

// `State.rules` has every change to a sample meet the first requirement.
pub proof fn a_citation_never_changes(id: Str, earlier: Sample, later: Sample, number: Int) {
  require later.contains(earlier), 1 <= number <= earlier.versions.size
  claim citation(id, later, number) == citation(id, earlier, number)
}

pub fn group_views(
  articles: Articles,
  recipe: Recipe,
  outcome: Outcome,
  edition: Int,
) -> List<GroupView> {
  List.filled_by(outcome.groups.size, at => {
    GroupOutcome { places, drawn, shortage } = outcome.groups[at]
    name = recipe.groups[at].name
    GroupView {
      name,
      places,
      drawn,
      shortage: shortage.map(it => shortage_view(articles, it, edition)),
    }
  })
}

pub fn portion_views(split: Split, drawn: Size) -> List<PortionView> {
  List.filled_by(split.portions.size, at => PortionView {
    name: split.portions[at].name,
    share: split.portions[at].share,
    drawn: split.dealt[..drawn].count(portion => portion == at),
  })
}
