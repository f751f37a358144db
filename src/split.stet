// Deals a sample's picks into separate portions, such as a pilot and a main study.
import json { Json }
import ./apportion { Share }
import ./article { Label }
import ./draw { Pick }

pub data Portion is Json { name: Label, share: Share }

pub type Portions = List<Portion>
  where 2 <= it.size <= 20 and has_unique_names(it), "must be 2 to 20 portions with different names"

fn has_unique_names(portions: [Portion]) -> Bool {
  Set.of(portions.map(it => it.name)).size == portions.size
}

// `dealt` has the portion of each pick in turn, as a position in `portions`. So a pick is in
// exactly one portion.
pub data Split { portions: Portions, dealt: List<Int> = [] }

pub spec fn Split.covers(self, picks: Int) -> Bool {
  @dealt.size == picks and every portion in @dealt { 0 <= portion < @portions.size }
}

// Deals the picks that haven't been dealt yet. Each goes to the portion that's furthest behind, in
// the whole sample and in the pick's group. Dealing in rotation would be simpler, but groups take
// places in rotation too, so a portion could end up with just one group.
//
// A pick's portion depends only on the picks before it. So it makes no difference when the sample
// was split, or in what steps it grew.
pub fn Split.deal(edit self, picks: [Pick]) {
  require @dealt.size <= picks.size
  claim @dealt.starts_with(old @dealt) and @dealt.size == picks.size and @portions == old @portions
  claim every at in (old @dealt).size..@dealt.size { 0 <= @dealt[at] < @portions.size }

  shares = @portions.map(portion => Int(portion.share))
  level = List.filled(shares.size, 0)
  var overall = copy level, by_group = Map<Int, List<Int>>()
  for at, pick in picks {
    edit in_group = by_group.get_or_insert(pick.group, level)
    for portion, share in shares {
      overall[portion] += share
      in_group[portion] += share
    }

    if at == @dealt.size { @dealt.push(furthest_behind(overall, in_group)) }
    overall[@dealt[at]] -= shares.sum()
    in_group[@dealt[at]] -= shares.sum()
  }
}

// Each list says how far each portion is behind its share. The whole sample counts double, since
// people notice the portions' sizes first. The earlier portion wins a tie.
fn furthest_behind(overall: [Int], in_group: [Int]) -> Int {
  scores = List.filled_by(overall.size, portion => 2 * overall[portion] + in_group[portion])
  scores.find_max_by(score => score) else panic("a split has portions")
}
