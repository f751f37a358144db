// Finds the articles that a recipe can draw from, and puts them in their repeatable order.
import sha256
import ./draw { Pick }
import ./recipe { Recipe }
import ./state { Articles }

// One group's articles. `queue` has those that can be drawn, in order. The rest either don't meet
// the recipe's `only`, or had been withdrawn.
pub data Pool { queue: List<Pick> = [], excluded: Int = 0, withdrawn: List<Int> = [] }

// Returns a pool for each of the recipe's groups. An article that was withdrawn after `edition` is
// still in its pool, so that drawing again gives the same sample, with a gap.
pub fn gather(articles: Articles, recipe: Recipe, edition: Int) -> List<Pool> {
  var pools = List.filled(recipe.groups.size, Pool {})
  for row in articles.all().through(edition) {
    article = row.value()
    description = article.description
    group = recipe.group_of(description.facets) else continue
    edit pool = pools[group]
    if not recipe.only.accepts(description.facets) {
      pool.excluded += 1
    } else if article.is_withdrawn_by(edition) {
      pool.withdrawn.push(row.key())
    } else {
      journal = description.journal_id
      pool.queue.push(Pick { article: row.key(), sha256: description.sha256, journal, group })
    }
  }

  for edit pool in pools { pool.queue.sort_by(pick => rank(recipe.seed, pick.sha256)) }

  pools
}

// This depends only on the seed and the file's bytes. So other uploads never reorder two articles,
// and anyone can check the order with sha256sum. Changing it would make cited samples unrepeatable.
fn rank(seed: Str, file_sha256: Str) -> [u8; 32] { sha256.sha256("{seed}:{file_sha256}") }
