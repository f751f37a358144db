import ./made_up

type Title = first | second | third
type Step = retitle(Title) | enlarge

test "each version has the title that it was saved under, and no other is kept" (
  steps: List<Step>,
) {
  var sample = made_up.sample_of("ann", [made_up.pick(0)])
  var title = "Hedging", saved_under: List<Text> = ["Hedging"]
  for step in steps {
    match step {
      :retitle(new) => {
        title = "{new.name}"
        sample.retitle(title)
      }
      :enlarge => {
        made_up.grow(edit sample, [made_up.pick(sample.picks.size)])
        saved_under.push(title)
      }
    }

    expect sample.title == title and sample.former_titles.size <= sample.versions.size
    expect sample.former_titles.all(it => it.title == saved_under[it.last_version - 1])
    for at, expected in saved_under { expect sample.title_of_version(at + 1) == expected }
  }
}
