// A saved sample. It only ever grows, so each version is the start of one list of picks.
import codec
import sha256
import ./apportion { place_order }
import ./draw { Pick }
import ./pool { Pool }
import ./recipe { Recipe }
import ./shortage { Drawn, Shortage }
import ./split { Portions, Split }

pub type SampleSize = Int where 1 <= it <= apportion.max_places
pub type JournalCap = Int where 1 <= it <= apportion.max_places

// What each version asks for anew.
pub data Extent { size: SampleSize, journal_cap: JournalCap, edition: Int }

// A lower cap could be broken by the picks that the sample already has.
pub fn Extent.is_at_least(self, other: Extent) -> Bool {
  @size >= other.size and @journal_cap >= other.journal_cap
}

pub data GroupOutcome { places: Int, drawn: Int, shortage: Shortage? }

// The version is the sample's first `drawn` picks.
pub data Outcome { drawn: Size, fingerprint: Text, groups: List<GroupOutcome> }

pub data Version { extent: Extent, outcome: Outcome, saved_at: Moment }

pub data Sample {
  owner: Text,
  title: Text,
  recipe: Recipe,
  versions: List<Version> = [],
  picks: List<Pick> = [],
  split: Split? = none,
}

// Versions are numbered from 1.
pub fn Sample.version(self, number: Int) -> read Version? {
  if number < 1 { none } else { @versions.get(number - 1) }
}

pub fn Sample.latest(self) -> read Version {
  @versions.last() else panic("a saved sample has a version")
}

// Returns whether everything that could have been cited of `earlier` is still the same.
pub fn Sample.contains(self, earlier: Sample) -> Bool {
  @title == earlier.title
    and @recipe == earlier.recipe
    and @versions.starts_with(earlier.versions)
    and @picks.starts_with(earlier.picks)
    and @keeps_split_of(earlier)
}

fn Sample.keeps_split_of(self, earlier: Sample) -> Bool {
  was = earlier.split else return true
  @split is some(now) and now.portions == was.portions and now.dealt.starts_with(was.dealt)
}

// A version that has been drawn but not saved. Drawing reads the whole corpus, which would hold up
// other writers if it were done in a change.
pub data Draft { number: Int, extent: Extent, outcome: Outcome, added: List<Pick> }

pub fn Sample.draft(self, pools: [Pool], extent: Extent) -> Draft {
  claim draw.has_no_file_twice(@picks + result.added)
  claim every journal: Int {
    draw.from_journal(@picks + result.added, journal) <= extent.journal_cap
  }

  order = place_order(@recipe.groups.map(group => group.share), extent.size)
  picks = draw.draw(@picks, pools.map(pool => pool.queue), order, extent.journal_cap)
  in_sample = Drawn(picks)
  groups = List.filled_by(pools.size, group => {
    places = order.count(it => it == group)
    drawn = picks.count(pick => pick.group == group)
    if drawn == places { return GroupOutcome { places, drawn, shortage: none } }
    GroupOutcome {
      places,
      drawn,
      shortage: shortage.explain(pools[group], in_sample, places - drawn),
    }
  })

  outcome = Outcome { drawn: picks.size, fingerprint: fingerprint(picks), groups }
  Draft { number: @versions.size + 1, extent, outcome, added: picks[@picks.size..] }
}

pub fn Sample.add_version(edit self, draft: Draft, now: Moment) {
  require draft.number == @versions.size + 1
  claim @picks == old @picks + draft.added and @contains(old self)

  @picks.extend(draft.added)
  @versions.push(Version { extent: draft.extent, outcome: draft.outcome, saved_at: now })
  if edit @split is some(split) { split.deal(@picks) }
}

// Returns false if it has already been split another way, since a file would then be in different
// portions.
pub fn Sample.split_into(edit self, portions: Portions) -> Bool {
  claim @contains(old self) and @picks == old @picks
  claim result == (@split is some(now) and now.portions == portions)
  claim if old @split is none { result }

  if @split is some(existing) { return existing.portions == portions }

  var split = Split { portions }
  split.deal(@picks)
  @split = split
  true
}

// The SHA-256 of the files' own, one to a line, in the order that they were drawn.
fn fingerprint(picks: [Pick]) -> Text {
  var hash = sha256.Sha256.new()
  for pick in picks { hash.add("{pick.sha256}\n") }

  codec.hex(hash.digest())
}
