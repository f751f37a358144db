// Works out the version that a request asks for. Saving and previewing both start here, so they
// can't disagree.
import ./draft { Draft }
import ./pool { Pool }
import ./sample { Extent, Sample }
import ./state { Articles }

// `pools` are what the draft was drawn from.
pub data Plan { pools: List<Pool>, draft: Draft }

pub fn Plan.new(articles: Articles, sample: Sample, asked: Extent) -> Plan {
  pools = pool.gather(articles, sample.recipe, asked.edition)
  draft = Draft(articles, pools, sample, asked)
  Plan { pools, draft }
}
