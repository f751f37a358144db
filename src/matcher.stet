// Compares articles with criteria. Their lists may have thousands of labels, so it indexes those
// once, and an article then takes the same time however long they are.
import ./article { Facets }
import ./recipe { Criteria, allows }

// For a label, whether each of several lists allows it. `unlisted` is for one that's in none of
// them.
data LabelIndex { listed: Map<Text, List<Bool>>, unlisted: List<Bool> }

fn LabelIndex.allowing(self, label: Text) -> read List<Bool> { @listed.get(label) else @unlisted }

spec fn LabelIndex.is_of(self, lists: [List<Text>]) -> Bool {
  every label: Text {
    @allowing(label).size == lists.size
      and every at, list in lists { @allowing(label)[at] == allows(list, label) }
  }
}

fn LabelIndex.new(lists: [List<Text>]) -> LabelIndex {
  claim result.is_of(lists)

  var index = LabelIndex { listed: Map(), unlisted: lists.map(list => list.is_empty()) }
  for at, list in lists {
    invariant every label: Text {
      index.allowing(label).size == lists.size and every n, it in lists {
        index.allowing(label)[n] == (it.size == 0 or (n < at and it.has(label)))
      }
    }

    index.add(list, at)
  }

  index
}

// Records that the list at this position allows these labels.
fn LabelIndex.add(edit self, labels: [Text], at: Size) {
  claim every label: Text {
    was = (old self).allowing(label)
    @allowing(label).size == was.size and every n in 0..was.size {
      @allowing(label)[n] == (was[n] or (n == at and labels.has(label)))
    }
  }

  for done, added in labels {
    invariant every label: Text {
      was = (old self).allowing(label)
      @allowing(label).size == was.size and every n in 0..was.size {
        @allowing(label)[n] == (was[n] or (n == at and labels[..done].has(label)))
      }
    }

    @listed.get_or_insert(added, @unlisted)[at] = true
  }
}

// Whether each of the lists allows some label that `other` allows too.
fn LabelIndex.sharing_with(self, other: [Text]) -> List<Bool> {
  rows = other.map(label => @allowing(label))
  List.filled_by(@unlisted.size, at => rows.is_empty() or rows.any(row => row[at]))
}

pub type Matcher {
  pub readonly criteria: List<Criteria>,
  fields: LabelIndex,
  languages: LabelIndex,
  terms: LabelIndex,
}
  claim @fields.is_of(@criteria.map(it => it.fields))
  claim @languages.is_of(@criteria.map(it => it.languages))
  claim @terms.is_of(@criteria.map(it => it.terms))

pub fn Matcher.new(criteria: [Criteria]) -> Matcher {
  claim result.criteria == criteria

  Matcher {
    criteria,
    fields: LabelIndex(criteria.map(it => it.fields)),
    languages: LabelIndex(criteria.map(it => it.languages)),
    terms: LabelIndex(criteria.map(it => it.terms)),
  }
}

// The position of the first criteria that the article meets.
pub fn Matcher.first_met(self, facets: Facets) -> Int? {
  claim result == @criteria.find_where(it => it.accepts(facets))

  fields = @fields.allowing(facets.field)
  languages = @languages.allowing(facets.language)
  terms = @terms.allowing(facets.terms)
  for at, it in @criteria {
    if fields[at] and languages[at] and terms[at] and it.from_year <= facets.year <= it.to_year {
      return at
    }
  }

  none
}

// Whether an article could meet both `other` and each of the criteria.
pub fn Matcher.overlapping(self, other: Criteria) -> List<Bool> {
  claim result.size == @criteria.size
  claim every at, it in @criteria {
    every facets: Facets {
      if it.accepts(facets) and other.accepts(facets) { result[at] }
    }
  }

  fields = @fields.sharing_with(other.fields)
  languages = @languages.sharing_with(other.languages)
  terms = @terms.sharing_with(other.terms)
  List.filled_by(@criteria.size, at => {
    it = @criteria[at]
    fields[at]
      and languages[at]
      and terms[at]
      and max(it.from_year, other.from_year) <= min(it.to_year, other.to_year)
  })
}
