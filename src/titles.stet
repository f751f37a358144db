// What a sample's title is now, and what each of its versions is cited under.
//
// A sample keeps its `first_title` for good. A later one goes in `State.changed_titles`, since it
// may change any number of times, and a sample's row can take megabytes to save again. A version
// keeps what that table had when it was saved, as its `changed_title`.
import ./draft { Draft }
import ./sample { Sample, Version }
import ./state { State }

pub fn present_title(state: State, id: Str, sample: Sample) -> Text {
  state.changed_titles.get(id) else sample.first_title
}

pub fn cited_title(sample: Sample, version: Version) -> Str {
  version.changed_title else sample.first_title
}

pub fn set_title(edit state: State, id: Str, title: Str) { state.changed_titles.put(id, title) }

// Adds the draft to the sample with this id, as a version that's cited under its present title.
pub fn add_titled_version(state: State, id: Str, edit sample: Sample, draft: Draft, now: Moment) {
  sample.add_version(draft, now, state.changed_titles.get(id))
}
