// The routes for the corpus's articles.
import error
import json { Json }
import server/attachments
import server/http { Created, Reply, Request, Response, SignedIn, Staff }
import server/rules
import server/saved_state
import server/verbs { Verbs }
import ./access
import ./article { Line, Withdrawal }
import ./article_views { ArticleView, article_view }
import ./census { Census }
import ./paging { Paging }
import ./repeats { with_body }
import ./state { Articles, State, database }
import ./uploads { NewArticle }

const max_file_bytes = 100 << 20
const large_files = http.Options { max_body: max_file_bytes, stream_body: true, time_limit: 1h }

// This isn't set for the whole server, since a sample's id lets anyone read that sample.
const logs_id = http.Options { logged_params: ["id"] }

pub fn add_routes(edit router: http.Router<Text>) {
  router.with(large_files, group => group.write_stream("POST /articles", upload))
  router.with(logs_id, group => group.write("POST /articles/:id/withdraw", withdraw))
  router.read("GET /articles", list)
  router.read("GET /articles/:id", show)
  router.stream("GET /files/:name", download)
  router.with(http.Options { time_limit: 1m }, group => group.read("GET /corpus", show_census))
}

// `Staff` has already refused others, but the proof of `State.rules` only sees the change itself.
fn check_curator(tx: saved_state.Tx) {
  if tx.role < access.curator_role { fail error.forbidden("only curators change the corpus") }
}

// The body is the file, and the query describes it.
fn upload(curator: Staff<Text>, edit out: http.Stream, request: Request, new: NewArticle) {
  attachments.receive(
    request,
    rules.staff(curator),
    database.upload_folder(),
    max_file_bytes,
    edit out,
    database,
    (_, tx) => tx.user_id,
    (state, tx, file) => {
      check_curator(tx)
      if uploads.check(state.articles, new, file) is some(refusal) { return refusal }
      (id, article) = uploads.add_article(edit state, new, file)
      Created(article_view(state.articles, id, article)).respond()
    },
  )
}

data Notice is Json { reason: Line }

// Withdrawing an article again changes nothing.
fn withdraw(curator: Staff<Text>, request: Request, id: Int, notice: Notice) -> Response {
  saved = database.write(request, curator, (state, tx) => {
    check_curator(tx)
    tx.allow_when_full()
    var article = error.found(state.articles.get(id))
    if article.status is :available(_) {
      state.edition += 1
      article.status =
        :withdrawn(Withdrawal { edition: state.edition, at: tx.now, reason: notice.reason })
      state.articles.put(id, article)
    }

    http.empty(200)
  })

  with_body(saved, latest_view(id))
}

data ArticlePage is Json { articles: List<ArticleView>, next: Text? }

fn list(_: SignedIn<Text>, request: Request, paging: Paging) -> ArticlePage {
  database.read(request, state => {
    page = state.articles.all()
      .page(paging.from, paging.limit, (id, article) => article_view(state.articles, id, article))
    ArticlePage { articles: page.items, next: page.next }
  })
}

fn show(_: SignedIn<Text>, id: Int) -> ArticleView { latest_view(id) }

fn latest_view(id: Int) -> ArticleView {
  state = database.state()
  article_view(state.articles, id, error.found(state.articles.get(id)))
}

fn show_census(_: SignedIn<Text>, request: Request) -> Census {
  database.read(request, state => Census(state))
}

// Files go by name, and not by id, so that a client saves each under the name in its URL.
fn file_named(articles: Articles, name: Str) -> attachments.File {
  claim if succeeds {
    any id: Int {
      articles.row(id) is some(article)
        and name == article.name_as(id)
        and article.status is :available(file)
        and file == result
    }
  }

  claim every id: Int {
    if articles.row(id) is some(article)
        and article.status is :available(_)
        and name == article.name_as(id) {
      succeeds
    }
  }

  id = error.found(name.cut('.').0.to_int())
  article = error.found(articles.get(id))
  if name != article.file_name(id) { fail error.not_found() }

  :available(file) =
    article.status else fail error.new(410, "article {id} was withdrawn", code: "withdrawn")
  file
}

fn download(_: SignedIn<Text>, edit out: http.Stream, request: Request, name: Str) {
  claim before attachments.send(_, _, sent, _, _, _) {
    last saved_state.Database<State>.state returned state
      and last file_named(articles, asked) returned found
      and identical(articles, state.articles)
      and asked == name
      and sent == found
  }

  file = file_named(database.state().articles, name)
  attachments.send(
    request,
    database.upload_folder(),
    file,
    "application/octet-stream",
    name,
    edit out,
  ) catch failure {
    // A withdrawal may have deleted the file since it was looked up, and then the reply is 410.
    _ = file_named(database.state().articles, name)
    fail failure
  }
}
