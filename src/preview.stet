// Shows the version that saving would make.
import json { Json }
import ./draft { Draft }
import ./manifest
import ./sample { Sample }
import ./sample_views { GroupView, PortionView, group_views, portion_views }
import ./state { Articles }

pub data Preview is Json {
  size: Int,
  journal_cap: Int,
  edition: Int,
  drawn: Int,
  gaps: Int,
  fingerprint: Text,
  groups: List<GroupView>,
  portions: List<PortionView>?,
  added: Int,
  added_bytes: Int,  // Gaps count toward `added`, but have no file to download.
}

pub fn Preview.new(articles: Articles, sample: Sample, draft: Draft) -> Preview {
  added = draft.picks[draft.kept..]
  Preview {
    size: draft.extent.size,
    journal_cap: draft.extent.journal_cap,
    edition: draft.extent.edition,
    drawn: draft.outcome.drawn,
    gaps: manifest.count_gaps(articles, draft.picks),
    fingerprint: draft.outcome.fingerprint,
    groups: group_views(articles, draft.recipe, draft.outcome),
    portions: portions_after(sample, draft),
    added: added.size,
    added_bytes: added.sum(pick => bytes_to_download(articles, pick.article)),
  }
}

fn portions_after(sample: Sample, draft: Draft) -> List<PortionView>? {
  var split = copy try sample.split
  split.deal(draft.picks)
  portion_views(split, draft.picks.size)
}

fn bytes_to_download(articles: Articles, id: Int) -> Int {
  article = manifest.article_at(articles, id)
  if article.status is :withdrawn(_) { 0 } else { article.description.bytes }
}
