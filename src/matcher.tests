table Label {
  a
  b
  c
}

type Year = Int where 1 <= it <= 3
data Drawn { fields: List<Label>, languages: List<Label>, terms: List<Label>, years: (Year, Year) }

fn Drawn.criteria(self) -> Criteria {
  Criteria {
    fields: @fields.map(it => "{it.name}"),
    languages: @languages.map(it => "{it.name}"),
    terms: @terms.map(it => "{it.name}"),
    from_year: min(@years.0, @years.1),
    to_year: max(@years.0, @years.1),
  }
}

fn every_article() -> List<Facets> {
  List.filled_by(81, n => Facets {
    field: Label.all[n % 3].name,
    language: Label.all[n / 3 % 3].name,
    terms: Label.all[n / 9 % 3].name,
    year: n / 27 + 1,
  })
}

test "criteria overlap just when some article meets both" (
  first: Drawn,
  second: Drawn,
  other: Drawn,
) {
  meets = Matcher([other.criteria()])
  candidates = every_article().filter(facets => meets.first_met(facets) is not none)
  expected = [first, second].map(it => {
    matcher = Matcher([it.criteria()])
    candidates.any(facets => matcher.first_met(facets) is not none)
  })

  expect Matcher([first.criteria(), second.criteria()]).overlapping(other.criteria()) == expected
}
