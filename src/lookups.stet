// Finds articles by their files, and journals by their names, through the tables' indexes.
import ./article { label_key, loose_key }
import ./state { Articles, JournalIds }

spec fn withdrew_file(articles: Articles, id: Int, sha256: Str) -> Bool {
  articles.row(id) is some(article)
    and article.status is :withdrawn(_)
    and article.description.sha256 == sha256
}

// The id of the latest withdrawn article that had this file.
pub fn latest_withdrawn(articles: Articles, sha256: Text) -> Int? {
  claim if result is some(latest) { withdrew_file(articles, latest, sha256) }
  claim every id: Int {
    if withdrew_file(articles, id, sha256) { result is some(latest) and id <= latest }
  }

  articles.all_with_key(it => it.withdrawn_file, sha256).keys().max()
}

// Whether an article that came after this one, and is in `edition`, has its file.
pub fn is_superseded(articles: Articles, id: Int, sha256: Text, edition: Int) -> Bool {
  available = articles.all_with_key(it => it.available_file, sha256).after(id).through(edition)
  withdrawn = articles.all_with_key(it => it.withdrawn_file, sha256).after(id).through(edition)
  available.count() + withdrawn.count() > 0
}

// The id of the journal that an upload under this name belongs to, unless it begins a new one.
pub fn find_journal(journal_ids: JournalIds, name: Str) -> Int? {
  key = label_key(name)
  journal_ids.get(key) else journal_ids.all_with_key(it => it.loose, loose_key(key)).values().min()
}
