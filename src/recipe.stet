// What a researcher asks for, apart from the sample's size. It stays the same as the sample grows.
import json { Json }
import ./apportion { Share }
import ./article { Facets, Label, Year, label_key }
import ./matcher { Matcher }

// An article has to meet every part. An empty list accepts anything.
pub data Criteria is Json {
  fields: List<Text> = [],
  languages: List<Text> = [],
  terms: List<Text> = [],
  from_year: Year = 1,
  to_year: Year = 9_999,
} where from_year <= to_year, "from_year can't be after to_year"

// Code asks a `Matcher`, since this would search each list for each article.
pub spec fn Criteria.accepts(self, facets: Facets) -> Bool {
  @from_year <= facets.year <= @to_year
    and allows(@fields, facets.field)
    and allows(@languages, facets.language)
    and allows(@terms, facets.terms)
}

pub spec fn allows(choices: [Text], label: Text) -> Bool { choices.size == 0 or choices.has(label) }

fn Criteria.with_label_keys(self) -> Criteria {
  Criteria {
    ..self,
    fields: @fields.map(label => label_key(label)),
    languages: @languages.map(label => label_key(label)),
    terms: @terms.map(label => label_key(label)),
  }
}

pub data Group is Json { name: Label, share: Share, criteria: Criteria = Criteria {} }
pub type Groups = List<Group> where 1 <= it.size <= apportion.max_shares

// `only` applies to every group.
pub data Recipe is Json { seed: Label, only: Criteria, groups: Groups }

// A colleague repeats a sample by sending its recipe as it's shown, with every default filled in.
// So that's the form that is limited, and a request has room for more.
pub const max_json_bytes = 96 << 10

// The numbers are the positions of two groups.
pub type RecipeError = too_long | same_name(Int, Int) | overlap(Int, Int)

// No article belongs to two groups, whatever is uploaded later.
pub spec fn Recipe.has_separate_groups(self) -> Bool {
  every facets: Facets {
    every second in 0..@groups.size {
      every first in 0..second {
        not (@groups[first].criteria.accepts(facets) and @groups[second].criteria.accepts(facets))
      }
    }
  }
}

pub fn Recipe.new(seed: Label, only: Criteria, asked: Groups) -> Recipe {
  claim if succeeds { result.has_separate_groups() }

  groups = asked.map(group => Group { ..group, criteria: group.criteria.with_label_keys() })
  recipe = Recipe { seed, only: only.with_label_keys(), groups }
  if json.encode(recipe).size > max_json_bytes { fail RecipeError.too_long }

  by_group = recipe.group_matcher()
  for second, group in groups {
    overlaps = by_group.overlapping(group.criteria)
    for first in 0..second {
      if groups[first].name == group.name { fail RecipeError.same_name(first, second) }
      if overlaps[first] { fail RecipeError.overlap(first, second) }
    }
  }

  recipe
}

pub fn Recipe.shares(self) -> List<Share> {
  claim result.size == @groups.size and every at, group in @groups { result[at] == group.share }

  @groups.map(group => group.share)
}

pub fn Recipe.group_matcher(self) -> Matcher { Matcher(@groups.map(group => group.criteria)) }
