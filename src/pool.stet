// Finds the articles that a recipe can draw from, and puts them in their repeatable order.
import sha256
import ./article { Article }
import ./draw { Pick }
import ./lookups { is_superseded }
import ./matcher { Matcher }
import ./recipe { Recipe }
import ./state { Articles }

// One group's articles. `queue` has those that can be drawn, in order. The rest had been withdrawn,
// or else don't meet the recipe's `only`. One whose file a later article has is left out.
pub data Pool { queue: List<Pick> = [], excluded: Int = 0, withdrawn: List<Int> = [] }

// Whether a draw for `group` from `edition` may pick the article with this id.
pub spec fn is_eligible(
  id: Int,
  article: Article,
  recipe: Recipe,
  group: Int,
  edition: Int,
) -> Bool {
  id <= edition
    and not (article.status is :withdrawn(withdrawal) and withdrawal.edition <= edition)
    and recipe.only.accepts(article.description.facets)
    and 0 <= group < recipe.groups.size
    and recipe.groups[group].criteria.accepts(article.description.facets)
}

pub spec fn pick_of(id: Int, article: Article, group: Int) -> Pick {
  description = article.description
  Pick { article: id, sha256: description.sha256, journal: description.journal_id, group }
}

// Whether the pick is an eligible article, with that article's own file and journal.
pub spec fn is_in_edition(pick: Pick, articles: Articles, recipe: Recipe, edition: Int) -> Bool {
  articles.row(pick.article) is some(article)
    and is_eligible(pick.article, article, recipe, pick.group, edition)
    and pick == pick_of(pick.article, article, pick.group)
}

// Returns a pool for each of the recipe's groups. An article that was withdrawn after `edition` is
// still in its pool, so that drawing again gives the same sample, with a gap.
pub fn gather(articles: Articles, recipe: Recipe, edition: Int) -> List<Pool> {
  claim result.size == recipe.groups.size

  // A queue has nothing but its group's eligible articles, and has all of them, in order.
  claim every group, pool in result {
    every pick in pool.queue {
      pick.group == group and is_in_edition(pick, articles, recipe, edition)
    }
  }

  claim if recipe.has_separate_groups() {
    every group, pool in result {
      every id: Int {
        if articles.row(id) is some(article) and is_eligible(id, article, recipe, group, edition) {
          pool.queue.has(pick_of(id, article, group))
        }
      }
    }
  }

  claim every pool in result { is_ranked(pool.queue, recipe.seed) }

  (groups, only) = (recipe.group_matcher(), Matcher([recipe.only]))
  var pools = List.filled(recipe.groups.size, Pool {})
  for row in articles.all().through(edition) {
    invariant every group, pool in pools {
      every pick in pool.queue {
        pick.group == group and is_in_edition(pick, articles, recipe, edition)
      }
    }

    invariant if recipe.has_separate_groups() {
      every group, pool in pools {
        every id: Int {
          if articles.row(id) is some(article)
              and is_eligible(id, article, recipe, group, edition) {
            _rest.rows_left().has(id) or pool.queue.has(pick_of(id, article, group))
          }
        }
      }
    }

    article = row.value()
    description = article.description
    group = groups.first_met(description.facets) else continue
    edit pool = pools[group]
    if article.is_withdrawn_by(edition) {
      // Only a withdrawn article's file can be uploaded again.
      if not is_superseded(articles, row.key(), description.sha256, edition) {
        pool.withdrawn.push(row.key())
      }
    } else if only.first_met(description.facets) is none {
      pool.excluded += 1
    } else {
      journal = description.journal_id
      pool.queue.push(Pick { article: row.key(), sha256: description.sha256, journal, group })
    }
  }

  for edit pool in pools { pool.queue.sort_by(pick => rank(recipe.seed, pick.sha256)) }

  pools
}

spec fn is_ranked(queue: [Pick], seed: Str) -> Bool {
  every later in 0..queue.size {
    every earlier in 0..later {
      rank(seed, queue[earlier].sha256) <= rank(seed, queue[later].sha256)
    }
  }
}

// This depends only on the seed and the file's bytes. So other uploads never reorder two articles,
// and anyone can check the order with sha256sum. Changing it would make cited samples unrepeatable.
fn rank(seed: Str, file_sha256: Str) -> [u8; 32] { sha256.sha256("{seed}:{file_sha256}") }
