import ./made_up
import ./recipe { Criteria, Group }
import ./state { State }

fn corpus_of(articles: [Article]) -> State {
  var state = State { edition: articles.size }
  for at, article in articles { state.articles.insert(at + 1, article) }

  state
}

fn by_field(seed: Str, only: Criteria = Criteria {}) -> Recipe {
  groups = ["biology", "history"].map(name => Group {
    name,
    share: 1,
    criteria: Criteria { fields: [name] },
  })

  Recipe(seed, only, groups)
}

// Returns the contents of each group's files, in order.
fn queued(state: State, recipe: Recipe, edition: Int) -> List<Text> {
  gather(state.articles, recipe, edition).map(pool => {
    pool.queue.map(pick => state.articles.get(pick.article)?.description.title else "?").join("")
  })
}

// The expected orders were worked out with sha256sum.
test "the order depends on the seed and the files, and not on when they were uploaded" {
  state = corpus_of(each("abcdef", "fcaebd").chars.map(name => made_up.article("{name}")))
  expect queued(state, by_field("one"), 6) == ["edfabc", ""]
  expect queued(state, by_field("two"), 6) == ["dbaefc", ""]
}

test "a pool has just the articles that meet its group's criteria and the sample's" {
  state =
    corpus_of([made_up.article("a"), made_up.article("b", "history"), made_up.article("c", "law")])
  expect queued(state, by_field("one"), 3) == ["a", "b"]
  expect queued(state, by_field("one", Criteria { fields: ["history", "law"] }), 3) == ["", "b"]
}

test "an edition has what had been uploaded, and not yet withdrawn, by then" {
  state = corpus_of([
    Article { ..made_up.article("a"), status: made_up.withdrawn_in(3) },
    made_up.article("b", "history"),
  ])
  expect [0, 1, 2, 3].map(edition => queued(state, by_field("one"), edition))
    == [["", ""], ["a", ""], ["a", "b"], ["", "b"]]
}
