// Lists the articles in a version of a sample. Whether one is a gap is looked up at each read, so a
// withdrawal never edits a sample.
import error
import json { Json }
import server/http
import ./article { Article }
import ./article_views { ArticleView, article_view }
import ./draw { Pick }
import ./sample { Sample }
import ./split { Split }
import ./state { Articles }

// `since` is a version that the reader already has, whose articles are left out.
pub data Subset { since: Int? = none, portion: Text? = none }

// An empty `portion` is refused, so that a script with an unset variable doesn't get every portion.
pub Subset is http.Query { null_is_none = false }

// Whether the sample has the version, and whatever `subset` names.
spec fn can_list(sample: Sample, number: Int, subset: Subset) -> Bool {
  1 <= number <= sample.versions.size
    and (if subset.since is some(since) { 1 <= since <= number } else { true })
    and if subset.portion is some(name) {
      sample.split is some(split) and any portion in split.portions { portion.name == name }
    } else {
      true
    }
}

spec fn is_in_version(sample: Sample, number: Int, at: Int) -> Bool {
  1 <= number <= sample.versions.size and 0 <= at < sample.versions[number - 1].outcome.drawn
}

spec fn is_in_portion(sample: Sample, name: Str, at: Int) -> Bool {
  sample.split is some(split)
    and 0 <= at < split.dealt.size
    and 0 <= split.dealt[at] < split.portions.size
    and split.portions[split.dealt[at]].name == name
}

spec fn is_asked_for(sample: Sample, number: Int, subset: Subset, at: Int) -> Bool {
  is_in_version(sample, number, at)
    and not (subset.since is some(since) and is_in_version(sample, since, at))
    and if subset.portion is some(name) { is_in_portion(sample, name, at) } else { true }
}

spec fn is_rising(listed: [Int]) -> Bool {
  every later in 0..listed.size {
    every earlier in 0..later { listed[earlier] < listed[later] }
  }
}

// Returns the positions in `sample.picks` that the reader asked for.
pub fn positions(sample: Sample, number: Int, subset: Subset) -> List<Int> {
  claim succeeds == can_list(sample, number, subset)
  claim if succeeds { is_rising(result) }
  claim if succeeds {
    every at: Int { result.has(at) == is_asked_for(sample, number, subset, at) }
  }

  end = error.found(sample.version(number)).outcome.drawn
  var start = 0
  if subset.since is some(since) {
    error.check(1 <= since <= number, "since has to be from 1 to {number}", code: "no_such_version")
    start = sample.versions[since - 1].outcome.drawn
  }

  listed = List.filled_by(end - start, offset => start + offset)
  prove every at in start..end { listed[at - start] == at and listed.has(at) }
  name = subset.portion else return listed
  split = sample.split
    else fail error.bad_request("the sample hasn't been split", code: "no_such_portion")
  error.check(
    split.portions.any(it => it.name == name),
    "the sample has no such portion",
    code: "no_such_portion",
  )

  listed.filter(at => split.portions[split.dealt[at]].name == name)
}

pub proof fn portions_share_no_file(sample: Sample, first: (Int, Subset), second: (Int, Subset)) {
  require sample.is_sound()
  require first.1.portion is some(one) and second.1.portion is some(other) and one != other

  // This holds even between two versions.
  claim if positions(sample, first.0, first.1) returns ones
      and positions(sample, second.0, second.1) returns others {
    every a in ones {
      every b in others { sample.picks[a].sha256 != sample.picks[b].sha256 }
    }
  }
}

pub proof fn portions_make_up_the_version(sample: Sample, number: Int, split: Split, at: Int) {
  require sample.is_sound(), sample.split == split
  claim is_asked_for(sample, number, Subset {}, at) == any portion in split.portions {
    is_asked_for(sample, number, Subset { portion: portion.name }, at)
  }
}

pub proof fn since_gives_what_was_added(sample: Sample, since: Int, number: Int, portion: Text?) {
  require sample.is_sound(), 1 <= since <= number
  claim if positions(sample, since, Subset { portion }) returns had
      and positions(sample, number, Subset { since, portion }) returns added
      and positions(sample, number, Subset { portion }) returns whole {
    whole == had + added
  }

  if positions(sample, since, Subset { portion }) returns had
      and positions(sample, number, Subset { since, portion }) returns added
      and positions(sample, number, Subset { portion }) returns whole {
    prove sample.versions[since - 1].outcome.drawn <= sample.versions[number - 1].outcome.drawn
    prove every at in whole { had.has(at) or added.has(at) }
    prove every at in had + added { whole.has(at) }
    same_members_sorted(whole, had + added, (a, b) => a < b)
  }
}

pub fn article_at(articles: Articles, id: Int) -> Article {
  articles.get(id) else panic("articles are never removed")
}

pub spec fn is_gap(articles: Articles, pick: Pick) -> Bool {
  articles.row(pick.article) is some(article) and article.status is :withdrawn(_)
}

pub fn count_gaps(articles: Articles, picks: [Pick]) -> Int {
  claim result == picks.count(pick => is_gap(articles, pick))

  picks.count(pick => article_at(articles, pick.article).status is :withdrawn(_))
}

// Positions are shown from 1.
pub data Entry { position: Int, group: Text, portion: Text?, article: ArticleView }

// Whether it shows the pick at this position, with that pick's own article, withdrawn or not.
spec fn Entry.shows(self, articles: Articles, sample: Sample, at: Int) -> Bool {
  if not (0 <= at < sample.picks.size) { return false }
  pick = sample.picks[at]
  @position == at + 1
    and sample.recipe.groups.get(pick.group) is some(group)
    and @group == group.name
    and (if @portion is some(name) {
      is_in_portion(sample, name, at)
    } else {
      sample.split is none
    })
    and articles.row(pick.article) is some(article)
    and @article.shows(articles, pick.article, article)
}

pub data Page is Json { entries: List<Entry>, next: Int? }

pub fn page(articles: Articles, sample: Sample, listed: [Int], from: Int, limit: Size) -> Page {
  claim if is_rising(listed) {
    wanted = listed[listed.count(at => at + 1 < from)..]
    result.entries.size == min(wanted.size, limit)
      and (every n, entry in result.entries { entry.shows(articles, sample, wanted[n]) })
      and if wanted.size > limit {
        result.next is some(next) and next == wanted[limit] + 1
      } else {
        result.next is none
      }
  }

  rest = listed[listed.partition_point(at => at + 1 < from)..]
  entries = rest.first_items(limit).map(at => entry_at(articles, sample, at))
  Page { entries, next: rest.get(limit).map(at => at + 1) }
}

fn entry_at(articles: Articles, sample: Sample, at: Int) -> Entry {
  claim result.shows(articles, sample, at)

  pick = sample.picks[at]
  Entry {
    position: at + 1,
    group: sample.recipe.groups[pick.group].name,
    portion: if sample.split is some(split) { split.portions[split.dealt[at]].name } else { none },
    article: article_view(articles, pick.article, article_at(articles, pick.article)),
  }
}

spec fn checksum_line(articles: Articles, sample: Sample, at: Int) -> [u8] {
  pick = sample.picks.get(at) else return []
  article = articles.row(pick.article) else return []
  line = pick.sha256.bytes + "  ".bytes + article.name_as(pick.article) + ['\n']
  if is_gap(articles, pick) { "# withdrawn: ".bytes + line } else { line }
}

// This is the format that `sha256sum -c` reads, in which a gap is a comment.
pub fn checksums(articles: Articles, sample: Sample, listed: [Int]) -> Text {
  claim every at in listed { checksum_line(articles, sample, at).size > 0 }
  claim result == listed.flat_map(at => checksum_line(articles, sample, at))

  var text = ""
  for at in listed {
    pick = sample.picks[at]
    article = article_at(articles, pick.article)
    if article.status is :withdrawn(_) { text.add("# withdrawn: ") }
    text.add("{pick.sha256}  {article.file_name(pick.article)}\n")
  }

  text
}
