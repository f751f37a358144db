// Works out the version that a request asks for. Saving and previewing both start here, so they
// can't disagree.
import error
import json { Json }
import ./advice
import ./draft { Draft }
import ./fullness { would_be_full }
import ./pool { Pool }
import ./sample { Extent, Sample, SampleSize }
import ./state { Articles }

// What to do if the size that was asked for would leave a place empty.
pub type IfShort = allow | refuse | trim
pub IfShort is Json

// `pools` are what the draft was drawn from.
pub data Plan { pools: List<Pool>, draft: Draft }

pub fn Plan.new(
  articles: Articles,
  sample: Sample,
  asked: Extent,
  if_short: IfShort = :allow,
) -> Plan {
  spec gathered = pool.gather(articles, sample.recipe, asked.edition)
  claim if succeeds and if_short is not :allow { result.draft.outcome.is_full() }
  claim succeeds
    == (asked.size >= sample.least_size()
      and asked.journal_cap >= sample.least_cap()
      and match if_short {
        :allow => true
        :refuse => would_be_full(sample, gathered, asked.size, asked.journal_cap)
        :trim => would_be_full(sample, gathered, sample.least_size(), asked.journal_cap)
      })

  // Only `trim` changes what was asked for, and it takes off no more than it has to.
  claim if succeeds {
    extent = result.draft.extent
    extent == Extent { ..asked, size: extent.size }
      and sample.least_size() <= extent.size <= asked.size
      and every size in extent.size + 1..=asked.size {
        if_short is :trim and not would_be_full(sample, gathered, size, asked.journal_cap)
      }
  }

  if asked.size < sample.least_size() or asked.journal_cap < sample.least_cap() {
    fail error.conflict("a sample's size and journal cap can't be lowered", code: "cannot_shrink")
  }

  pools = pool.gather(articles, sample.recipe, asked.edition)
  size = size_to_draw(sample, pools, asked, if_short) else fail error.conflict(
    "a place would be empty, and a preview without if_short says why",
    code: "would_be_short",
  )

  draft = Draft(articles, pools, sample, Extent { ..asked, size })
  Plan { pools, draft }
}

// So no title, whether it's the sample's or a version's, has any effect on a draw.
pub proof fn a_draw_depends_only_on_recipe_picks_and_extent(
  articles: Articles,
  sample: Sample,
  other: Sample,
  asked: Extent,
  if_short: IfShort,
) {
  require other.recipe == sample.recipe and other.picks == sample.picks
  require other.versions.last()?.extent == sample.versions.last()?.extent
  claim if Plan(articles, sample, asked, if_short) returns plan {
    Plan(articles, other, asked, if_short) returns same and same.draft.picks == plan.draft.picks
  }
}

fn size_to_draw(sample: Sample, pools: [Pool], asked: Extent, if_short: IfShort) -> SampleSize? {
  if if_short is :allow { return asked.size }
  full = try advice.largest_full_size_within(sample, pools, asked)
  if full == asked.size or if_short is :trim { full } else { none }
}
