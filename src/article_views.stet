// How an article is shown.
import json { Json }
import ./article { Article, Description, Facets, Withdrawal }
import ./state { Articles }

// It has either a `file` to download, or `withdrawn`.
pub data ArticleView is Json {
  id: Int,
  title: Text,
  journal: Text,
  field: Text,
  year: Int,
  language: Text,
  terms: Text,
  sha256: Text,
  bytes: Int,
  file: Text?,
  withdrawn: WithdrawalView?,
}

// `corrected_by` is the article that's available now with the same file.
pub data WithdrawalView { at: Moment, reason: Text, corrected_by: Int? }

spec fn offers_file(articles: Articles, id: Int, sha256: Str) -> Bool {
  articles.row(id) is some(article)
    and article.status is :available(_)
    and article.description.sha256 == sha256
}

// Whether it names the article, and has a file if that's available, or else says why it's gone, and
// where its file is now.
pub spec fn ArticleView.shows(self, articles: Articles, id: Int, article: Article) -> Bool {
  description = article.description
  @id == id
    and @title == description.title
    and @journal == description.journal
    and @sha256 == description.sha256
    and match article.status {
      :available(_) => @withdrawn is none and @file is some(name) and name == article.name_as(id)
      :withdrawn(withdrawal) => @file is none
        and @withdrawn is some(shown)
        and shown.reason == withdrawal.reason
        and shown.at == withdrawal.at
        and every other: Int {
          (shown.corrected_by == other) == offers_file(articles, other, description.sha256)
        }
    }
}

pub fn article_view(articles: Articles, id: Int, article: Article) -> ArticleView {
  claim result.shows(articles, id, article)

  Description { title, journal, facets, sha256, bytes, .. } = article.description
  Facets { field, year, language, terms } = facets
  (file, withdrawn): (Text?, WithdrawalView?) = match article.status {
    :available(_) => (article.file_name(id), none)
    :withdrawn(Withdrawal { at, reason, .. }) => {
      corrected_by = articles.find(it => it.available_file, sha256).map(((other, _)) => other)
      (none, WithdrawalView { at, reason, corrected_by })
    }
  }

  ArticleView { id, title, journal, field, year, language, terms, sha256, bytes, file, withdrawn }
}
