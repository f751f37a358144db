// The routes by which researchers make samples.
import error
import json { Json }
import server/http { Request, Response, SignedIn }
import server/verbs { Verbs }
import ./article { Line }
import ./draft { Draft }
import ./paging { Paging }
import ./preview { Preview }
import ./recipe
import ./repeats { Drafted, Receipt }
import ./sample { Sample }
import ./sample_requests { Enlargement, NewSample }
import ./sample_views { SampleView, sample_view }
import ./split { Portions }
import ./state { State, database }
import ./titles { add_titled_version, set_title }
import ./turns { in_turn }

const max_versions = 100

// Few of these requests run at once, since they take turns. So each may use a lot.
const large_work = http.Options { time_limit: 5m, memory: 4 << 30, cpu: 2s }

// A client's JSON may be indented, and its escapes can triple a label's size.
const long_recipes = http.Options { max_body: 5 * recipe.max_json_bytes }

// Without this, a long read is stopped whenever the server has other work.
const long_reads = http.Options { slow: :finish }

pub fn add_routes(edit router: http.Router<Text>) {
  router.read("GET /samples", list_own)
  router.with(large_work, group => {
    group.with(long_recipes, inner => inner.write("POST /samples", create))
    group.write("POST /samples/:id/versions", enlarge)
    group.write("PUT /samples/:id/split", split_sample)
    group.write("PUT /samples/:id/title", change_title)
    group.with(long_reads, reads => {
      reads.with(long_recipes, inner => inner.read("POST /previews", preview_new))
      reads.read("POST /samples/:id/previews", preview_enlargement)
    })
  })
}

data SamplePage is Json { samples: List<SampleView>, next: Text? }

fn list_own(caller: SignedIn<Text>, request: Request, paging: Paging) -> SamplePage {
  database.read(request, state => {
    own = state.samples.all_with_key(it => it.owner, caller.id)
    page = own.page(paging.from, paging.limit, (id, sample) => sample_view(state, id, sample))
    SamplePage { samples: page.items, next: page.next }
  })
}

fn create(caller: SignedIn<Text>, request: Request, new: NewSample) -> Response {
  in_turn(() => {
    blank = new.blank()
    drafted = database.read(request, state => {
      Drafted(state.articles, blank.owned_by(caller.id), new.extent(state), new.if_short)
    })

    saved = database.write(request, caller, (state, tx) => {
      var sample = blank.owned_by(tx.user_id)
      id = tx.new_id()
      add_titled_version(state, id, edit sample, drafted.draft(), tx.now)
      state.samples.insert(id, sample)
      http.json_of(201, Receipt { sample: id, version: 1 })
    })

    repeats.show_version(saved)
  })
}

fn preview_new(caller: SignedIn<Text>, request: Request, new: NewSample) -> Preview {
  in_turn(() => {
    sample = new.blank().owned_by(caller.id)
    database.read(
      request,
      state => Preview(state.articles, sample, new.extent(state), new.if_short),
    )
  })
}

fn enlarge(caller: SignedIn<Text>, request: Request, id: Str, asked: Enlargement) -> Response {
  in_turn(() => {
    drafted = database.read(request, state => {
      sample = own_sample(state, caller.id, id)
      Drafted(state.articles, sample, asked.extent(state, sample), asked.if_short)
    })

    saved = database.write(request, caller, (state, tx) => {
      var sample = own_sample(state, tx.user_id, id)
      draft = drafted.draft()
      check_follows(sample, draft)
      add_titled_version(state, id, edit sample, draft, tx.now)
      state.samples.put(id, sample)
      http.json_of(201, Receipt { sample: id, version: draft.number })
    })

    repeats.show_version(saved)
  })
}

fn check_follows(sample: Sample, draft: Draft) {
  if draft.number != sample.versions.size + 1 {
    fail error.conflict("another request enlarged the sample first", code: "enlarged_meanwhile")
  }

  if draft.picks.size == sample.picks.size and draft.extent.size == sample.latest().extent.size {
    fail error.conflict("there's nothing to add at this size", code: "nothing_to_add")
  }

  if draft.number > max_versions {
    fail error.conflict("a sample may have {max_versions} versions", code: "too_many_versions")
  }
}

fn preview_enlargement(
  caller: SignedIn<Text>,
  request: Request,
  id: Str,
  asked: Enlargement,
) -> Preview {
  in_turn(() => database.read(request, state => {
    sample = own_sample(state, caller.id, id)
    Preview(state.articles, sample, asked.extent(state, sample), asked.if_short)
  }))
}

data NewSplit is Json { portions: Portions }

fn split_sample(caller: SignedIn<Text>, request: Request, id: Str, new: NewSplit) -> Response {
  in_turn(() => {
    saved = database.write(request, caller, (state, tx) => {
      var sample = own_sample(state, tx.user_id, id)
      is_new = sample.split is none
      if not sample.split_into(new.portions) {
        fail error.conflict("the sample has already been split another way", code: "already_split")
      }

      version = sample.versions.size
      if is_new { state.samples.put(id, sample) }
      http.json_of(200, Receipt { sample: id, version })
    })

    repeats.show_version(saved)
  })
}

data NewTitle is Json { title: Line }

// This takes a turn, since a large sample is slow to read.
fn change_title(caller: SignedIn<Text>, request: Request, id: Str, new: NewTitle) -> Response {
  in_turn(() => {
    saved = database.write(request, caller, (state, tx) => {
      _ = own_sample(state, tx.user_id, id)
      set_title(edit state, id, new.title)
      http.empty(200)
    })

    repeats.show_sample(saved, id)
  })
}

fn own_sample(state: State, member: Str, id: Str) -> Sample {
  sample = error.found(state.samples.get(id))
  if sample.owner != member { fail error.forbidden("only its owner can change a sample") }
  sample
}
