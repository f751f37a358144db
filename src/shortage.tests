import ./article { Article }
import ./made_up
import ./plan { Plan }
import ./recipe { Criteria, Group, Recipe }
import ./sample { Extent, GroupOutcome, Sample }
import ./state { State }

test "each article that's left out is counted once, and the largest journals are named" {
  (kept, gap) = (made_up.pick(1), made_up.pick(2))
  var queue: List<Pick> = [kept, Pick { ..gap, article: 3 }]
  for at, journal in [9, 8, 7, 6, 5, 4, 9] { queue.push(Pick { ..made_up.pick(10 + at), journal }) }

  shortage = explain(Pool { queue, excluded: 4, withdrawn: [2, 7] }, Drawn([kept, gap]), 3)
  expect shortage.capped_journals.map(it => (it.journal, it.passed_over))
    == [(9, 2), (4, 1), (5, 1), (6, 1), (7, 1)]
  expect shortage.sentence(edition: 20)
    == "3 places are empty. This group's other articles can't be drawn: "
      + "7 from journals that have reached the cap, 4 outside the criteria in \"only\", 1 withdrawn, "
      + "1 identical to a file in the sample."
}

// Few files and journals, so that they often clash. No group takes "law".
type Few = Int where 0 <= it <= 3

table Field {
  biology
  history
  law
}

data Change { file: Few, field: Field, is_open: Bool, journal: Few }

// A change withdraws its file if that's available, and otherwise uploads it.
fn corpus_after(changes: [Change]) -> State {
  var state = State {}
  for change in changes {
    state.edition += 1
    var article = made_up.article("{change.file}", change.field.name)
    article.description.facets.terms = if change.is_open { "cc0" } else { "closed" }
    article.description.journal_id = change.journal
    if state.articles.find(it => it.available_file, article.description.sha256) is some((id, had)) {
      state.articles.put(id, Article { ..had, status: made_up.withdrawn_in(state.edition) })
    } else {
      state.articles.insert(state.edition, article)
    }
  }

  state
}

// Each group has more places than there are files.
fn outcomes(state: State, terms: [Text], journal_cap: Int, edition: Int) -> List<GroupOutcome> {
  groups = ["biology", "history"].map(name => Group {
    name,
    share: 1,
    criteria: Criteria { fields: [name] },
  })

  sample = Sample {
    owner: "ann",
    first_title: "T",
    recipe: Recipe("1", Criteria { terms }, groups),
  }

  Plan(state.articles, sample, Extent { size: 10, journal_cap, edition }).draft.outcome.groups
}

test "a shortage counts each file once, and lifting what it blames draws just that many more" (
  changes: List<Change>,
) {
  state = corpus_after(changes)
  for edition in 0..=state.edition {
    // A file is in the field that it was last uploaded under.
    fields = Map.of(
      state.articles.all().through(edition).values(),
      it => (it.description.sha256, it.description.facets.field),
    )
    for group, field in ["biology", "history"] {
      GroupOutcome { drawn, shortage: explained, .. } = outcomes(state, ["cc0"], 1, edition)[group]
      shortage = explained else panic("every group is short")
      uncapped = outcomes(state, ["cc0"], 9, edition)[group].drawn
      available = outcomes(state, [], 9, edition)[group].drawn

      expect shortage.over_cap == uncapped - drawn and shortage.same_file == 0
      expect shortage.excluded == available - uncapped
      expect shortage.withdrawn == fields.count((_, last) => last == field) - available
    }
  }
}
