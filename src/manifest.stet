// Lists the articles in a version of a sample. Whether one is a gap is looked up at each read, so a
// withdrawal never edits a sample.
import error
import json { Json }
import server/http
import ./article { Article }
import ./corpus_routes { ArticleView, article_view }
import ./draw { Pick }
import ./sample { Sample }
import ./state { Articles }

// `since` is a version that the reader already has, whose articles are left out.
pub data Subset { since: Int? = none, portion: Text? = none }

// An empty `portion` is refused, so that a script with an unset variable doesn't get every portion.
pub Subset is http.Query { null_is_none = false }

// Returns the positions in `sample.picks` that the reader asked for.
pub fn positions(sample: Sample, number: Int, subset: Subset) -> List<Int> {
  end = error.found(sample.version(number)).outcome.drawn
  var start = 0
  if subset.since is some(since) {
    error.check(1 <= since <= number, "since has to be from 1 to {number}", code: "no_such_version")
    start = sample.versions[since - 1].outcome.drawn
  }

  listed = List.filled_by(end - start, offset => start + offset)
  name = subset.portion else return listed
  split = sample.split
    else fail error.bad_request("the sample hasn't been split", code: "no_such_portion")
  portion = split.portions.find_where(it => it.name == name)
    else fail error.bad_request("the sample has no such portion", code: "no_such_portion")

  listed.filter(at => split.dealt[at] == portion)
}

pub fn article_at(articles: Articles, id: Int) -> Article {
  articles.get(id) else panic("articles are never removed")
}

pub fn count_gaps(articles: Articles, picks: [Pick]) -> Int {
  picks.count(pick => article_at(articles, pick.article).status is :withdrawn(_))
}

// Positions are shown from 1.
pub data Entry { position: Int, group: Text, portion: Text?, article: ArticleView }

pub data Page is Json { entries: List<Entry>, next: Int? }

pub fn page(articles: Articles, sample: Sample, listed: [Int], from: Int, limit: Size) -> Page {
  rest = listed[listed.partition_point(at => at + 1 < from)..]
  entries = rest.first_items(limit).map(at => {
    pick = sample.picks[at]
    group = sample.recipe.groups[pick.group].name
    Entry {
      position: at + 1,
      group,
      portion: if sample.split is some(split) {
        split.portions[split.dealt[at]].name
      } else {
        none
      },
      article: article_view(pick.article, article_at(articles, pick.article)),
    }
  })

  Page { entries, next: rest.get(limit).map(at => at + 1) }
}

// This is the format that `sha256sum -c` reads, in which a gap is a comment.
pub fn checksums(articles: Articles, sample: Sample, listed: [Int]) -> Text {
  var text = ""
  for at in listed {
    pick = sample.picks[at]
    article = article_at(articles, pick.article)
    if article.status is :withdrawn(_) { text.add("# withdrawn: ") }
    text.add("{pick.sha256}  {article.file_name(pick.article)}\n")
  }

  text
}
