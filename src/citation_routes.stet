// The routes that show a saved sample. They're open to anyone who has its id, which can't be
// guessed, so that a reader can follow a citation without an account.
import error
import server/http { Anyone, Request, Response }
import server/verbs { Verbs }
import ./manifest { Subset }
import ./paging { PageSize }
import ./sample { Sample }
import ./sample_views { SampleView, VersionView, sample_view, version_view }
import ./state { State, database }

pub fn add_routes(edit router: http.Router<Text>) {
  router.read("GET /samples/:id", show_sample)
  router.read("GET /samples/:id/versions/:number", show_version)
  router.read("GET /samples/:id/versions/:number/manifest", show_manifest)
  router.read("GET /samples/:id/versions/:number/checksums", show_checksums)
}

// A sample can be many megabytes, so this lends it to `show` and doesn't copy it.
fn with_sample<T: Owned>(state: State, id: Str, show: fn(Sample) -> T fails error.Error) -> T {
  error.found(state.samples.read(id, show))
}

fn show_sample(_: Anyone, request: Request, id: Str) -> SampleView {
  database.read(request, state => with_sample(state, id, sample => sample_view(state, id, sample)))
}

fn show_version(_: Anyone, request: Request, id: Str, number: Int) -> VersionView {
  database.read(
    request,
    state => with_sample(state, id, sample => version_view(state.articles, id, sample, number)),
  )
}

data Range is http.Query { from: Int = 1, limit: PageSize = 100 }

fn show_manifest(
  _: Anyone,
  request: Request,
  id: Str,
  number: Int,
  subset: Subset,
  range: Range,
) -> manifest.Page {
  database.read(request, state => with_sample(state, id, sample => {
    listed = manifest.positions(sample, number, subset)
    manifest.page(state.articles, sample, listed, range.from, range.limit)
  }))
}

fn show_checksums(_: Anyone, request: Request, id: Str, number: Int, subset: Subset) -> Response {
  database.read(request, state => with_sample(state, id, sample => {
    listed = manifest.positions(sample, number, subset)
    http.text(200, manifest.checksums(state.articles, sample, listed))
  }))
}
