import ./made_up

test "each article that's left out is counted once, and the largest journals are named" {
  (kept, gap) = (made_up.pick(1), made_up.pick(2))
  var queue: List<Pick> = [kept, Pick { ..gap, article: 3 }]
  for at, journal in [9, 8, 7, 6, 5, 4, 9] { queue.push(Pick { ..made_up.pick(10 + at), journal }) }

  shortage = explain(Pool { queue, excluded: 4, withdrawn: [2, 7] }, Drawn([kept, gap]), 3)
  expect shortage.capped_journals.map(it => (it.journal, it.passed_over))
    == [(9, 2), (4, 1), (5, 1), (6, 1), (7, 1)]
  expect shortage.sentence()
    == "3 places are empty. This group's other articles can't be drawn: "
      + "7 from journals that have reached the cap, 4 outside the criteria in \"only\", 1 withdrawn, "
      + "1 identical to a file in the sample."
}
