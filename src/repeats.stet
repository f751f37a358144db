// What a write does so that it can be repeated with its idempotency key.
//
// The store keeps a write's reply in memory for a day, and gives it to a repeat in place of running
// the change. So a body that's long, or that can go out of date, is added after the write.
import error
import json { Json }
import server/http { Response }
import ./draft { Draft }
import ./plan { IfShort, Plan }
import ./sample { Extent, Sample }
import ./sample_views { sample_view, version_view }
import ./state { Articles, State, database }

pub fn with_body<T: Json>(saved: Response, view: T) -> Response {
  shown = http.json_of(saved.status, view)
  if saved.is_repeat { shown.as_repeat() } else { shown }
}

// What a draw or a split responds with, since a version's whole view can take a megabyte.
pub data Receipt is Json { sample: Text, version: Int }

// Replaces a receipt with the version that it names, as that is now.
pub fn show_version(saved: Response) -> Response {
  body = saved.bytes() else panic("a receipt has no secret")
  Receipt { sample: id, version } = json.decode<Receipt>(body) catch _ {
    panic("a change responds with a receipt")
  }

  with_view_of(saved, id, (state, sample) => version_view(state.articles, id, sample, version))
}

// Adds the sample as it is now.
pub fn show_sample(saved: Response, id: Str) -> Response {
  with_view_of(saved, id, (state, sample) => sample_view(state, id, sample))
}

fn with_view_of<T: Json + Owned>(
  saved: Response,
  id: Str,
  view: fn(State, Sample) -> T fails error.Error,
) -> Response {
  state = database.state()
  shown =
    state.samples.read(id, sample => view(state, sample)) else panic("samples are never removed")
  with_body(saved, shown)
}

// A version is drawn before its write, even for a repeat, and by then the draw may be refused. So
// the refusal is held until the change asks for the draft, which a repeat never does.
pub type Drafted = ready(Draft) | refused(error.Error)

pub fn Drafted.new(
  articles: Articles,
  sample: Sample,
  asked: Extent,
  if_short: IfShort,
) -> Drafted {
  plan = Plan(articles, sample, asked, if_short) catch refusal { return :refused(refusal) }
  :ready(plan.draft)
}

pub fn Drafted.draft(self) -> read Draft {
  match self {
    :ready(draft) => draft
    :refused(refusal) => fail refusal
  }
}
