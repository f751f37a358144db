// Shows the version that saving would make, and what size or cap would make it full.
import format { Flat }
import json { Json }
import ./advice { Advice }
import ./draft { Draft }
import ./manifest
import ./plan { IfShort, Plan }
import ./sample { Extent, Sample }
import ./sample_views { DrawView, draw_view }
import ./split { Split }
import ./state { Articles }

pub data Preview is Json {
  draw: Flat<DrawView>,
  added: Int,
  added_bytes: Int,  // Gaps count toward `added`, but have no file to download.
  largest_full_size: Int?,
  limited_by: Text?,
  cap_needed: Int?,
}

// The advice is about what was asked for, even if the version is trimmed.
pub fn Preview.new(
  articles: Articles,
  sample: Sample,
  asked: Extent,
  if_short: IfShort,
) -> Preview {
  claim succeeds == (Plan(articles, sample, asked, if_short) returns _)
  claim if succeeds and Plan(articles, sample, asked, if_short) returns plan {
    (would_save, shown) = (plan.draft, result.draw.value)
    shown.size == would_save.extent.size
      and shown.journal_cap == would_save.extent.journal_cap
      and shown.edition == would_save.extent.edition
      and shown.drawn == would_save.outcome.drawn
      and shown.fingerprint == would_save.outcome.fingerprint
      and shown.gaps == would_save.picks.count(pick => manifest.is_gap(articles, pick))
      and result.added == would_save.picks.size - sample.picks.size
  }

  Plan { pools, draft } = Plan(articles, sample, asked, if_short)
  advice = Advice(sample, pools, asked)
  added = draft.picks[draft.kept..]
  split = split_after(sample, draft)
  Preview {
    draw: Flat(draw_view(articles, draft.recipe, draft.extent, draft.outcome, draft.picks, split)),
    added: added.size,
    added_bytes: added.sum(pick => bytes_to_download(articles, pick.article)),
    largest_full_size: advice.largest_full_size,
    limited_by: advice.limited_by.map(group => sample.recipe.groups[group].name),
    cap_needed: advice.cap_needed,
  }
}

fn split_after(sample: Sample, draft: Draft) -> Split? {
  var split = copy try sample.split
  split.deal(draft.picks)
  split
}

fn bytes_to_download(articles: Articles, id: Int) -> Int {
  article = manifest.article_at(articles, id)
  if article.status is :withdrawn(_) { 0 } else { article.description.bytes }
}
