// The bodies that ask for a new sample or a larger one. Saving and previewing read them alike.
import error
import json { Json }
import ./article { Label, Line }
import ./plan { IfShort }
import ./recipe { Criteria, Groups, Recipe }
import ./sample { Extent, JournalCap, Sample, SampleSize }
import ./state { State }

pub data NewSample is Json {
  title: Line,
  seed: Label,
  size: SampleSize,
  journal_cap: JournalCap,
  only: Criteria = Criteria {},
  groups: Groups,
  edition: Size? = none,
  if_short: IfShort = :allow,
}

fn NewSample.recipe(self) -> Recipe {
  Recipe(@seed, @only, @groups) catch problem {
    fail match problem {
      :too_long => error.bad_request(
        "a recipe may take {recipe.max_json_bytes} bytes as JSON",
        code: "recipe_too_long",
      )
      :same_name(first, second) => error.bad_request(
        "groups[{first}] and groups[{second}] have the same name",
        code: "same_name",
      )
      :overlap(first, second) => error.bad_request(
        "an article could be in both groups[{first}] and groups[{second}]",
        code: "groups_overlap",
      )
    }
  }
}

pub fn NewSample.extent(self, state: State) -> Extent {
  Extent { size: @size, journal_cap: @journal_cap, edition: edition_to_use(state, @edition) }
}

// A sample with no owner or version yet. The proof of a change only knows the types of what its
// closure captures, so this carries a claim.
pub type Blank { title: Text, recipe: Recipe }
  claim @recipe.has_separate_groups()

pub fn NewSample.blank(self) -> Blank { Blank { title: @title, recipe: @recipe() } }

pub fn Blank.owned_by(self, owner: Str) -> Sample {
  Sample { owner, first_title: @title, recipe: @recipe }
}

pub data Enlargement is Json {
  size: SampleSize,
  journal_cap: JournalCap? = none,
  edition: Size? = none,
  if_short: IfShort = :allow,
}

pub fn Enlargement.extent(self, state: State, sample: Sample) -> Extent {
  Extent {
    size: @size,
    journal_cap: @journal_cap else sample.latest().extent.journal_cap,
    edition: edition_to_use(state, @edition),
  }
}

fn edition_to_use(state: State, asked: Size?) -> Int {
  edition: Int = asked else state.edition
  error.check(
    edition <= state.edition,
    "the latest edition is {state.edition}",
    code: "no_such_edition",
  )
  edition
}
