// Decides whether an uploaded file may join the corpus, and adds it as an article.
import error
import json { Json }
import server/attachments
import server/http { Response }
import ./article { Article, Description, Extension, Facets, Label, Line, Year, label_key }
import ./lookups { find_journal, latest_withdrawn }
import ./state { Articles, JournalIds, State }

pub data NewArticle {
  title: Line,
  journal: Label,
  field: Label,
  year: Year,
  language: Label,
  terms: Label,
  extension: Extension = "pdf",
  corrects: Int? = none,
}

// An empty `corrects` is refused, like any other that isn't an integer.
pub NewArticle is http.Query { null_is_none = false }

fn NewArticle.describe(self, file: attachments.File, journal_id: Int) -> Description {
  Description {
    title: @title,
    journal: @journal,
    journal_id,
    facets: Facets {
      field: label_key(@field),
      year: @year,
      language: label_key(@language),
      terms: label_key(@terms),
    },
    extension: @extension,
    sha256: file.sha256,
    bytes: file.blob.size,
    corrects: @corrects,
  }
}

// Returns none if the upload may be saved. Otherwise it fails, or returns the reply that refuses
// it.
pub fn check(articles: Articles, new: NewArticle, file: attachments.File) -> Response? {
  error.check(file.blob.size > 0, "the file is empty", code: "empty_file")
  if articles.find(it => it.available_file, file.sha256) is some((id, _)) {
    fail error.conflict("article {id} already has this file", code: "duplicate_file")
  }

  withdrawn = latest_withdrawn(articles, file.sha256)
  if new.corrects == withdrawn { return none }
  id = withdrawn else fail error.conflict("no article has had this file", code: "not_a_correction")
  refuse_withdrawn(articles, id)
}

data Refusal is Json { error: Text, message: Text }

// This is a reply and not a failure, since a failure's message can't have a curator's text in it.
fn refuse_withdrawn(articles: Articles, id: Int) -> Response {
  some(:withdrawn(withdrawal)) = articles.get(id)?.status else panic("the article was withdrawn")
  message = "article {id} had this file, and was withdrawn: {withdrawal.reason}"
  http.json(409, json.encode(Refusal { error: "withdrawn_file", message }))
}

// Makes a new edition, and returns the article that it adds, with its id.
pub fn add_article(edit state: State, new: NewArticle, file: attachments.File) -> (Int, Article) {
  state.edition += 1
  id = state.edition
  journal_id = find_or_add_journal(edit state.journal_ids, new.journal, id)
  article = Article { description: new.describe(file, journal_id), status: :available(file) }
  state.articles.insert(id, article)
  (id, article)
}

// A new journal takes the id of its first article.
fn find_or_add_journal(edit journal_ids: JournalIds, name: Str, article_id: Int) -> Int {
  if find_journal(journal_ids, name) is some(known) { return known }
  journal_ids.insert(label_key(name), article_id)
  article_id
}
