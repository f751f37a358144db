// The routes by which researchers make samples.
import error
import json { Json }
import server/http { Created, Reply, Request, Response, SignedIn }
import server/slots
import server/verbs { Verbs }
import ./article { Label, Line }
import ./corpus_routes { Paging }
import ./pool
import ./recipe { Criteria, Groups, Recipe }
import ./sample { Draft, Extent, JournalCap, Sample, SampleSize }
import ./sample_views { SampleView, sample_view, version_view }
import ./state { State, database }

// A draw holds every article that matches in memory, so few run at once, and each may use a lot.
const max_draws_at_once = 2
const drawing = http.Options { time_limit: 5m, memory: 4 << 30, cpu: 2s }

pub fn add_routes(edit router: http.Router<Text>) {
  router.read("GET /samples", list_own)
  router.with(drawing, group => { group.write("POST /samples", create) })
}

data SamplePage is Json { samples: List<SampleView>, next: Text? }

fn list_own(caller: SignedIn<Text>, request: Request, paging: Paging) -> SamplePage {
  database.read(request, state => {
    own = state.samples.all_with_key(it => it.owner, caller.id)
    page = own.page(paging.from, paging.limit, (id, sample) => sample_view(id, sample))
    SamplePage { samples: page.items, next: page.next }
  })
}

data NewSample is Json {
  title: Line,
  seed: Label,
  size: SampleSize,
  journal_cap: JournalCap,
  only: Criteria = Criteria {},
  groups: Groups,
  edition: Size? = none,
}

fn NewSample.recipe(self) -> Recipe {
  Recipe(@seed, @only, @groups) catch clash {
    fail match clash {
      :same_name(first, second) => error.bad_request(
        "groups[{first}] and groups[{second}] have the same name",
        code: "same_name",
      )
      :overlap(first, second) => error.bad_request(
        "an article could be in both groups[{first}] and groups[{second}]",
        code: "groups_overlap",
      )
    }
  }
}

fn create(caller: SignedIn<Text>, request: Request, new: NewSample) -> Response {
  empty = Sample { owner: caller.id, title: new.title, recipe: new.recipe() }
  draft = take_turn(() => database.read(request, state => {
    edition = edition_to_use(state, new.edition)
    draft_of(state, empty, Extent { size: new.size, journal_cap: new.journal_cap, edition })
  }))

  database.write(request, caller, (state, tx) => {
    var sample = copy empty
    sample.add_version(draft, tx.now)
    id = tx.new_id()
    view = version_view(state.articles, id, sample, 1)
    state.samples.insert(id, sample)
    Created(view).respond()
  })
}

fn edition_to_use(state: State, asked: Size?) -> Int {
  edition: Int = asked else state.edition
  error.check(
    edition <= state.edition,
    "the latest edition is {state.edition}",
    code: "no_such_edition",
  )
  edition
}

fn draft_of(state: State, sample: Sample, extent: Extent) -> Draft {
  sample.draft(pool.gather(state.articles, sample.recipe, extent.edition), extent)
}

fn take_turn<T>(work: fn() -> T fails error.Error) -> T {
  slots.run_when_free("draws", () => max_draws_at_once, 2m, work)
    else fail error.new(429, "too many samples are being drawn", code: "busy")
}
