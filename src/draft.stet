// Draws a sample's next version. Drawing reads the whole corpus, which would hold up other writers
// if it were done in a change, so it's saved afterward.
import ./apportion { place_order }
import ./draw { Pick, has_no_file_twice, in_group }
import ./fingerprint { fingerprint }
import ./fullness { would_be_full }
import ./pool { Pool }
import ./recipe { Recipe }
import ./sample { Extent, GroupOutcome, Outcome, Sample }
import ./shortage { Drawn }
import ./state { Articles }

// A version that has been drawn but not saved. `picks` begins with the `kept` that the sample had.
// The claims carry what's known of the draw into the change that saves it.
pub type Draft {
  pub readonly number: Int,
  pub readonly recipe: Recipe,
  pub readonly extent: Extent,
  pub readonly outcome: Outcome,
  pub readonly picks: List<Pick>,
  pub readonly kept: Size,
}
  claim @kept <= @picks.size and has_no_file_twice(@picks)
  claim draw.is_within_cap(@picks, @extent.journal_cap)
  claim @outcome.describes(@picks, @recipe, @extent.size)
  claim every group, shown in @outcome.groups {
    shown.drawn <= max(shown.places, in_group(@picks[..@kept], group))
  }

// Gathering takes most of a draw's time, so the caller does it, and can use the pools again.
pub fn Draft.new(articles: Articles, pools: [Pool], sample: Sample, extent: Extent) -> Draft {
  proved require pools == pool.gather(articles, sample.recipe, extent.edition)
  claim result.follows(sample) and result.extent == extent
  claim result.outcome.is_full() == would_be_full(sample, pools, extent.size, extent.journal_cap)
  claim every pick in result.picks[result.kept..] {
    pool.is_in_edition(pick, articles, sample.recipe, extent.edition)
  }

  // A place is left empty only if no article in that edition could fill it.
  claim if sample.recipe.has_separate_groups() {
    every group, shown in result.outcome.groups {
      every id: Int {
        if shown.drawn < shown.places
            and articles.row(id) is some(article)
            and pool.is_eligible(id, article, sample.recipe, group, extent.edition) {
          draw.is_barred(result.picks, pool.pick_of(id, article, group), extent.journal_cap)
        }
      }
    }
  }

  order = place_order(sample.recipe.shares(), extent.size)
  picks = draw.draw(sample.picks, pools.map(it => it.queue), order, extent.journal_cap)
  prove every at in sample.picks.size..picks.size {
    0 <= picks[at].group < pools.size and pools[picks[at].group].queue.has(picks[at])
  }

  outcome = Outcome {
    drawn: picks.size,
    fingerprint: fingerprint(picks),
    groups: group_outcomes(pools, order, picks),
  }

  Draft {
    number: sample.versions.size + 1,
    recipe: sample.recipe,
    extent,
    outcome,
    picks,
    kept: sample.picks.size,
  }
}

// Returns whether it was drawn from the sample as that is now.
pub fn Draft.follows(self, sample: Sample) -> Bool {
  @number == sample.versions.size + 1
    and @recipe == sample.recipe
    and @picks[..@kept] == sample.picks
}

fn group_outcomes(pools: [Pool], order: [Int], picks: [Pick]) -> List<GroupOutcome> {
  claim result.size == pools.size
  claim every group, shown in result {
    shown.places == order.count(it => it == group)
      and shown.drawn == in_group(picks, group)
      and shown.explains_empty_places()
  }

  in_sample = Drawn(picks)
  List.filled_by(pools.size, group => {
    places = order.count(it => it == group)
    drawn = picks.count(pick => pick.group == group)
    if drawn == places { return GroupOutcome { places, drawn, shortage: none } }
    GroupOutcome {
      places,
      drawn,
      shortage: shortage.explain(pools[group], in_sample, places - drawn),
    }
  })
}
