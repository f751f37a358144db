// Counts the available articles, so that a researcher can see which labels there are to ask for.
import json { Json }
import ./state { State }

pub data Census is Json {
  edition: Int,
  articles: Int = 0,
  withdrawn: Int = 0,
  fields: Map<Text, Int> = Map(),
  languages: Map<Text, Int> = Map(),
  terms: Map<Text, Int> = Map(),
  years: Map<Text, Int> = Map(),
}

pub fn Census.new(state: State) -> Census {
  var census = Census { edition: state.edition }
  for row in state.articles.all() {
    article = row.value()
    if article.status is :withdrawn(_) {
      census.withdrawn += 1
      continue
    }

    facets = article.description.facets
    census.articles += 1
    census.fields.increment(facets.field)
    census.languages.increment(facets.language)
    census.terms.increment(facets.terms)
    census.years.increment("{facets.year}")
  }

  census
}
