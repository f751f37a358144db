// A saved sample. It only ever grows, so each version is the start of one list of picks.
import server/store
import ./apportion { places_due }
import ./draft { Draft }
import ./draw { Pick }
import ./fingerprint { fingerprint_of }
import ./recipe { Recipe }
import ./shortage { Shortage }
import ./split { Portions, Split }

pub type SampleSize = Int where 1 <= it <= apportion.max_places
pub type JournalCap = Int where 1 <= it <= apportion.max_places

// What each version asks for anew.
pub data Extent { size: SampleSize, journal_cap: JournalCap, edition: Int }

// A lower cap could be broken by the picks that the sample already has.
pub fn Extent.is_at_least(self, other: Extent) -> Bool {
  @size >= other.size and @journal_cap >= other.journal_cap
}

pub data GroupOutcome { places: Int, drawn: Int, shortage: Shortage? }

pub spec fn GroupOutcome.explains_empty_places(self) -> Bool {
  if @shortage is some(shortage) {
    @drawn != @places and shortage.empty_places == @places - @drawn
  } else {
    @drawn == @places
  }
}

// The version is the sample's first `drawn` picks.
pub data Outcome { drawn: Size, fingerprint: Text, groups: List<GroupOutcome> }

pub spec fn Outcome.is_full(self) -> Bool {
  every group in @groups { group.drawn >= group.places }
}

// Whether it tells the truth about these picks, and gives each group its places out of `size`.
pub spec fn Outcome.describes(self, picks: [Pick], recipe: Recipe, size: Int) -> Bool {
  @drawn == picks.size
    and @fingerprint == fingerprint_of(picks)
    and @groups.size == recipe.groups.size
    and (every pick in picks { 0 <= pick.group < @groups.size })
    and every group, shown in @groups {
      shown.places == places_due(recipe.shares(), size, group)
        and apportion.is_within_one(shown.places, recipe.shares(), size, group)
        and shown.drawn == draw.in_group(picks, group)
        and shown.explains_empty_places()
    }
}

// titles.stet works out a title from `changed_title` here, and `first_title` below.
pub data Version { extent: Extent, outcome: Outcome, saved_at: Moment, changed_title: Text? = none }
pub Version is store.Row { changed_title as "title" }

pub data Sample {
  owner: Text,
  first_title: Text,
  recipe: Recipe,
  versions: List<Version> = [],
  picks: List<Pick> = [],
  split: Split? = none,
}

pub Sample is store.Row { first_title as "title" }

// Versions are numbered from 1.
pub fn Sample.version(self, number: Int) -> read Version? {
  if number < 1 { none } else { @versions.get(number - 1) }
}

pub fn Sample.latest(self) -> read Version {
  @versions.last() else panic("a saved sample has a version")
}

// The least size and cap that its next version may have, even if that's its first.
pub fn Sample.least_size(self) -> SampleSize { @versions.last()?.extent.size else 1 }
pub fn Sample.least_cap(self) -> JournalCap { @versions.last()?.extent.journal_cap else 1 }

// What's true of every saved sample. Gaps count like any other pick, so nothing can be added in
// place of one.
pub spec fn Sample.is_sound(self) -> Bool {
  @recipe.has_separate_groups()
    and draw.has_no_file_twice(@picks)
    and @picks.size == (@versions.last()?.outcome.drawn else 0)
    and (every version in @versions { version.is_sound(@picks, @recipe) })
    and (every at in 1..@versions.size {
      @versions[at - 1].outcome.drawn <= @versions[at].outcome.drawn
    })
    and if @split is some(split) { split.covers(@picks.size) } else { true }
}

// `picks` are the whole sample's, and may go on past this version.
pub spec fn Version.is_sound(self, picks: [Pick], recipe: Recipe) -> Bool {
  @outcome.drawn <= picks.size
    and @outcome.describes(picks[..@outcome.drawn], recipe, @extent.size)
    and draw.is_within_cap(picks[..@outcome.drawn], @extent.journal_cap)
    and every group in @outcome.groups { group.drawn <= group.places }
}

// Returns whether everything that could have been cited of `earlier` is still the same.
pub fn Sample.contains(self, earlier: Sample) -> Bool {
  @first_title == earlier.first_title
    and @recipe == earlier.recipe
    and @versions.starts_with(earlier.versions)
    and @picks.starts_with(earlier.picks)
    and @keeps_split_of(earlier)
}

fn Sample.keeps_split_of(self, earlier: Sample) -> Bool {
  was = earlier.split else return true
  @split is some(now) and now.portions == was.portions and now.dealt.starts_with(was.dealt)
}

pub fn Sample.add_version(edit self, draft: Draft, now: Moment, changed_title: Text?) {
  require draft.follows(self)
  require @versions.is_empty() or draft.extent.is_at_least(@latest().extent)
  claim @picks == draft.picks and @contains(old self) and @owner == old @owner
  claim @versions
    == old @versions
      + [Version { extent: draft.extent, outcome: draft.outcome, saved_at: now, changed_title }]
  claim if (old self).is_sound() { @is_sound() }

  proof {
    if @versions.last() is some(last) {
      apportion.a_larger_size_takes_no_place_away(
        @recipe.shares(),
        last.extent.size,
        draft.extent.size,
      )
    }
  }

  @picks.extend(draft.picks[draft.kept..])
  @versions.push(Version {
    extent: draft.extent,
    outcome: draft.outcome,
    saved_at: now,
    changed_title,
  })

  if edit @split is some(split) { split.deal(@picks) }

  // The earlier versions still have the same picks.
  prove if (old self).is_sound() {
    every version in old @versions {
      @picks[..version.outcome.drawn] == (old @picks)[..version.outcome.drawn]
        and version.is_sound(@picks, @recipe)
    }
  }

  // No group had more picks than it has places now, so none has after the draw.
  prove if (old self).is_sound() {
    every group, shown in draft.outcome.groups { draw.in_group(old @picks, group) <= shown.places }
  }
}

// Returns false if it has already been split another way, since a file would then be in different
// portions.
pub fn Sample.split_into(edit self, portions: Portions) -> Bool {
  claim @contains(old self) and @picks == old @picks
  claim result == (@split is some(now) and now.portions == portions)
  claim if old @split is none { result }
  claim if (old self).is_sound() { @is_sound() }

  if @split is some(existing) { return existing.portions == portions }

  var split = Split { portions }
  split.deal(@picks)
  @split = split
  true
}
