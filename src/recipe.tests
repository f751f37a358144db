const paper = Facets { field: "biology", year: 2020, language: "en", terms: "cc-by" }

fn accepts_paper(criteria: Criteria) -> Bool { Matcher([criteria]).first_met(paper) is not none }

test "an article has to meet every part of the criteria" {
  expect accepts_paper(Criteria {})
  expect accepts_paper(Criteria { fields: ["history", "biology"], from_year: 2020, to_year: 2020 })
  refusing = each(
    Criteria { fields: ["history"] },
    Criteria { fields: ["biology"], languages: ["fr"] },
    Criteria { terms: ["cc0"] },
    Criteria { from_year: 2021 },
    Criteria { to_year: 2019 },
  )

  expect not accepts_paper(refusing)
}

fn recipe_of(first: Criteria, second: Criteria, second_name: Label = "b") -> Recipe {
  groups = [
    Group { name: "a", share: 1, criteria: first },
    Group { name: second_name, share: 1, criteria: second },
  ]
  Recipe("seed", Criteria {}, groups)
}

test "groups that differ in any one part are accepted" {
  (first, second) = each(
    (Criteria { fields: ["law"] }, Criteria { fields: [" Biology"] }),
    (Criteria { languages: ["fr"] }, Criteria { languages: ["EN"] }),
    (Criteria { terms: ["cc0"] }, Criteria { terms: ["CC-BY"] }),
    (Criteria { to_year: 2019 }, Criteria { from_year: 2020 }),
  )

  expect recipe_of(first, second).group_matcher().first_met(paper) == 1
}

test "groups that could share an article, or that share a name, are refused" {
  law = Criteria { fields: ["law"] }
  expect recipe_of(law, Criteria { fields: ["art", "LAW"] }) fails :overlap(0, 1)
  expect recipe_of(law, Criteria { languages: ["fr"] }) fails :overlap(0, 1)
  expect recipe_of(Criteria { to_year: 2020 }, Criteria { from_year: 2020 }) fails :overlap(0, 1)
  expect recipe_of(law, Criteria { fields: ["art"] }, "a") fails :same_name(0, 1)
}
