// How a sample is shown.
import error
import format { Flat }
import json { Json }
import ./draw { Pick }
import ./manifest
import ./recipe { Recipe }
import ./sample { Extent, GroupOutcome, Outcome, Sample, Version }
import ./shortage { Shortage }
import ./split { Split }
import ./state { Articles, State }
import ./titles { cited_title, present_title }

pub data VersionSummary { version: Int, size: Int, drawn: Int, fingerprint: Text }

pub data SampleView is Json {
  id: Text,
  title: Text,
  recipe: Recipe,
  versions: List<VersionSummary>,
}

pub fn sample_view(state: State, id: Str, sample: Sample) -> SampleView {
  versions = List.filled_by(sample.versions.size, at => {
    version = sample.versions[at]
    Outcome { drawn, fingerprint, .. } = version.outcome
    VersionSummary { version: at + 1, size: version.extent.size, drawn, fingerprint }
  })

  SampleView { id, title: present_title(state, id, sample), recipe: sample.recipe, versions }
}

pub data JournalView { journal: Text, passed_over: Int }

pub data ShortageView {
  empty_places: Int,
  excluded: Int,
  withdrawn: Int,
  same_file: Int,
  over_cap: Int,
  capped_journals: List<JournalView>,
  explanation: Text,
}

fn shortage_view(articles: Articles, shortage: Shortage, edition: Int) -> ShortageView {
  Shortage { empty_places, excluded, withdrawn, same_file, over_cap, .. } = shortage
  capped_journals = shortage.capped_journals.map(capped => JournalView {
    journal: manifest.article_at(articles, capped.journal).description.journal,
    passed_over: capped.passed_over,
  })

  explanation = shortage.sentence(edition)
  ShortageView {
    explanation,
    empty_places,
    excluded,
    withdrawn,
    same_file,
    over_cap,
    capped_journals,
  }
}

pub data GroupView { name: Text, places: Int, drawn: Int, shortage: ShortageView? }

pub data PortionView { name: Text, share: Int, drawn: Int }

// What's shown of a version, whether it's saved or only previewed.
pub data DrawView {
  size: Int,
  journal_cap: Int,
  edition: Int,
  drawn: Int,
  gaps: Int,  // How many of those drawn have been withdrawn by now.
  fingerprint: Text,
  groups: List<GroupView>,
  portions: List<PortionView>?,
}

// `picks` and `split` are the whole sample's, and may go on past this version.
pub fn draw_view(
  articles: Articles,
  recipe: Recipe,
  extent: Extent,
  outcome: Outcome,
  picks: [Pick],
  split: Split?,
) -> DrawView {
  claim result.size == extent.size
    and result.journal_cap == extent.journal_cap
    and result.edition == extent.edition
    and result.drawn == outcome.drawn
    and result.fingerprint == outcome.fingerprint
    and result.drawn <= picks.size
    and result.gaps == picks[..outcome.drawn].count(pick => manifest.is_gap(articles, pick))

  DrawView {
    size: extent.size,
    journal_cap: extent.journal_cap,
    edition: extent.edition,
    drawn: outcome.drawn,
    gaps: manifest.count_gaps(articles, picks[..outcome.drawn]),
    fingerprint: outcome.fingerprint,
    groups: group_views(articles, recipe, outcome, extent.edition),
    portions: split.map(it => portion_views(it, outcome.drawn)),
  }
}

pub data VersionView is Json { sample: Text, version: Int, citation: Text, draw: Flat<DrawView> }

pub fn version_view(articles: Articles, id: Str, sample: Sample, number: Int) -> VersionView {
  claim succeeds == (1 <= number <= sample.versions.size)
  claim if succeeds {
    (saved, shown) = (sample.versions[number - 1], result.draw.value)
    shown.drawn == saved.outcome.drawn
      and shown.fingerprint == saved.outcome.fingerprint
      and result.citation == citation(id, sample, number)
      and shown.gaps == sample.picks[..shown.drawn].count(pick => manifest.is_gap(articles, pick))
  }

  // These are what a colleague needs to repeat it.
  claim if succeeds {
    (asked, shown) = (sample.versions[number - 1].extent, result.draw.value)
    shown.size == asked.size
      and shown.journal_cap == asked.journal_cap
      and shown.edition == asked.edition
  }

  Version { extent, outcome, .. } = error.found(sample.version(number))
  VersionView {
    sample: id,
    version: number,
    citation: citation(id, sample, number),
    draw: Flat(draw_view(articles, sample.recipe, extent, outcome, sample.picks, sample.split)),
  }
}

fn citation(id: Str, sample: Sample, number: Int) -> Text {
  require 1 <= number <= sample.versions.size
  claim result.starts_with(sample.versions[number - 1].changed_title else sample.first_title)

  version = sample.versions[number - 1]
  Version { outcome, saved_at, .. } = version
  "{cited_title(sample, version)}. Sample {id}, version {number}, {saved_at}. {outcome.drawn.with_noun("article", "articles")}, fingerprint {outcome.fingerprint}."
}

// `State.rules` has every change to a sample meet the first requirement.
pub proof fn a_citation_never_changes(id: Str, earlier: Sample, later: Sample, number: Int) {
  require later.contains(earlier), 1 <= number <= earlier.versions.size
  claim citation(id, later, number) == citation(id, earlier, number)
}

fn group_views(
  articles: Articles,
  recipe: Recipe,
  outcome: Outcome,
  edition: Int,
) -> List<GroupView> {
  List.filled_by(outcome.groups.size, at => {
    GroupOutcome { places, drawn, shortage } = outcome.groups[at]
    name = recipe.groups[at].name
    GroupView {
      name,
      places,
      drawn,
      shortage: shortage.map(it => shortage_view(articles, it, edition)),
    }
  })
}

fn portion_views(split: Split, drawn: Size) -> List<PortionView> {
  List.filled_by(split.portions.size, at => PortionView {
    name: split.portions[at].name,
    share: split.portions[at].share,
    drawn: split.dealt[..drawn].count(portion => portion == at),
  })
}
