// The routes for the corpus's articles.
import error
import json { Json }
import server/attachments
import server/http { Created, Reply, Request, Staff }
import server/rules
import server/verbs { Verbs }
import ./article { Article, Description, Extension, Facets, Label, Title, Year, label_key }
import ./state { database }

const max_file_bytes = 100 << 20

pub fn add_routes(edit router: http.Router<Text>) {
  uploads = http.Options { max_body: max_file_bytes, stream_body: true, time_limit: 1h }
  router.with(uploads, group => group.write_stream("POST /articles", upload))
}

pub data ArticleView is Json {
  id: Int,
  title: Text,
  journal: Text,
  field: Text,
  year: Int,
  language: Text,
  terms: Text,
  sha256: Text,
  bytes: Int,
}

pub fn article_view(id: Int, article: Article) -> ArticleView {
  Description { title, journal, facets, sha256, bytes, .. } = article.description
  Facets { field, year, language, terms } = facets
  ArticleView { id, title, journal, field, year, language, terms, sha256, bytes }
}

data NewArticle is http.Query {
  title: Title,
  journal: Label,
  field: Label,
  year: Year,
  language: Label,
  terms: Label,
  extension: Extension = "pdf",
}

fn NewArticle.describe(self, file: attachments.File) -> Description {
  Description {
    title: @title,
    journal: @journal,
    journal_key: label_key(@journal),
    facets: Facets {
      field: label_key(@field),
      year: @year,
      language: label_key(@language),
      terms: label_key(@terms),
    },
    extension: @extension,
    sha256: file.sha256,
    bytes: file.blob.size,
  }
}

// The body is the file, and the query describes it.
fn upload(curator: Staff<Text>, edit out: http.Stream, request: Request, new: NewArticle) {
  attachments.receive(
    request,
    rules.staff(curator),
    database.upload_folder(),
    max_file_bytes,
    edit out,
    database,
    (_, tx) => tx.user_id,
    (state, _, file) => {
      error.check(file.blob.size > 0, "the file is empty", code: "empty_file")
      if state.articles.find(it => it.available_file, file.sha256) is some((id, _)) {
        fail error.conflict("article {id} already has this file", code: "duplicate_file")
      }

      article = Article { description: new.describe(file), status: :available(file) }
      state.edition += 1
      state.articles.insert(state.edition, article)
      Created(article_view(state.edition, article)).respond()
    },
  )
}
