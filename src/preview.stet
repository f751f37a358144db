// Shows the version that saving would make, and what size or cap would make it full.
import json { Json }
import ./advice { Advice }
import ./draft { Draft }
import ./manifest
import ./plan { IfShort, Plan }
import ./sample { Extent, Sample }
import ./sample_views { GroupView, PortionView, group_views, portion_views }
import ./state { Articles }

pub data Preview is Json {
  size: Int,
  journal_cap: Int,
  edition: Int,
  drawn: Int,
  gaps: Int,
  fingerprint: Text,
  groups: List<GroupView>,
  portions: List<PortionView>?,
  added: Int,
  added_bytes: Int,  // Gaps count toward `added`, but have no file to download.
  largest_full_size: Int?,
  limited_by: Text?,
  cap_needed: Int?,
}

// The advice is about what was asked for, even if the version is trimmed.
pub fn Preview.new(
  articles: Articles,
  sample: Sample,
  asked: Extent,
  if_short: IfShort,
) -> Preview {
  claim succeeds == (Plan(articles, sample, asked, if_short) returns _)
  claim if succeeds and Plan(articles, sample, asked, if_short) returns plan {
    would_save = plan.draft
    result.size == would_save.extent.size
      and result.journal_cap == would_save.extent.journal_cap
      and result.edition == would_save.extent.edition
      and result.drawn == would_save.outcome.drawn
      and result.fingerprint == would_save.outcome.fingerprint
      and result.gaps == would_save.picks.count(pick => manifest.is_gap(articles, pick))
      and result.added == would_save.picks.size - sample.picks.size
  }

  Plan { pools, draft } = Plan(articles, sample, asked, if_short)
  advice = Advice(sample, pools, asked)
  added = draft.picks[draft.kept..]
  Preview {
    size: draft.extent.size,
    journal_cap: draft.extent.journal_cap,
    edition: draft.extent.edition,
    drawn: draft.outcome.drawn,
    gaps: manifest.count_gaps(articles, draft.picks),
    fingerprint: draft.outcome.fingerprint,
    groups: group_views(articles, draft.recipe, draft.outcome, draft.extent.edition),
    portions: portions_after(sample, draft),
    added: added.size,
    added_bytes: added.sum(pick => bytes_to_download(articles, pick.article)),
    largest_full_size: advice.largest_full_size,
    limited_by: advice.limited_by.map(group => sample.recipe.groups[group].name),
    cap_needed: advice.cap_needed,
  }
}

fn portions_after(sample: Sample, draft: Draft) -> List<PortionView>? {
  var split = copy try sample.split
  split.deal(draft.picks)
  portion_views(split, draft.picks.size)
}

fn bytes_to_download(articles: Articles, id: Int) -> Int {
  article = manifest.article_at(articles, id)
  if article.status is :withdrawn(_) { 0 } else { article.description.bytes }
}
