// Values for the tests that call functions directly.
import server/attachments
import ./article { Article, Description, Facets, Status, Withdrawal }

pub fn article(contents: Str, field: Str = "biology", journal: Str = "cell") -> Article {
  file = attachments.fake_file(contents)
  description = Description {
    title: contents,
    journal,
    journal_key: journal,
    facets: Facets { field, year: 2020, language: "en", terms: "cc-by" },
    extension: "pdf",
    sha256: file.sha256,
    bytes: contents.size,
  }

  Article { description, status: :available(file) }
}

pub fn withdrawn_in(edition: Int) -> Status {
  :withdrawn(Withdrawal { edition, at: Moment.epoch(), reason: "retracted" })
}
