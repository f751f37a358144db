// What the corpus knows about one article.
import unicode
import server/attachments

// A name that a person types, such as a field or a journal.
pub type Label = Text
  where is_one_line(it) and it.char_count() <= 200, "must be one line of 1 to 200 characters"

pub type Line = Text
  where is_one_line(it) and it.char_count() <= 1_000, "must be one line of 1 to 1,000 characters"

pub type Year = Int where 1 <= it <= 9_999

// The ending of a file's name, such as "pdf". It goes in URLs and in names on researchers' disks.
pub type Extension = Text
  where 1 <= it.size <= 10 and it.bytes.all(b => b is 'a'..='z' | '0'..='9'),
    "must be 1 to 10 lower-case letters or digits"

fn is_one_line(text: Str) -> Bool {
  not unicode.trim(text).is_empty() and not text.bytes.any(b => b < ' ' or b == 0x7f)
}

// Labels are compared in this form, so that "Biology " and "biology" are one field.
pub fn label_key(label: Str) -> Text { unicode.name_key(label) }

// Takes a journal's `label_key`, and makes each run of white space one space, and i, I, ı and İ one
// letter. So a journal can't get past its cap by such a spelling.
pub fn loose_key(key: Str) -> Text {
  // `label_key` has made I an i, and İ an i with a combining dot.
  one_i = unicode.nfd(key).replace("ı", "i").replace("i\u{307}", "i")
  unicode.words(one_i).join(" ")
}

// What researchers select by. The texts are from `label_key`.
pub data Facets { field: Text, year: Year, language: Text, terms: Text }

// This never changes once it's saved, since samples were drawn by it. `journal_id` is the id of the
// journal's first article, and is the same however the name is spelled. `corrects` is the withdrawn
// article that its upload named.
pub data Description {
  title: Text,
  journal: Text,
  journal_id: Int,
  facets: Facets,
  extension: Text,
  sha256: Text,
  bytes: Int,
  corrects: Int? = none,
}

// `edition` is the first edition of the corpus that lacks the article.
pub data Withdrawal { edition: Int, at: Moment, reason: Text }

// The store deletes a file once no row holds it, so a withdrawn article's file can't be sent.
pub type Status = available(attachments.File) | withdrawn(Withdrawal)

pub data Article { description: Description, status: Status }

pub spec fn Article.name_as(self, id: Int) -> [u8] {
  signed_decimal(id) + ['.'] + @description.extension.bytes
}

pub fn Article.file_name(self, id: Int) -> Text {
  claim result == @name_as(id)

  "{id}.{@description.extension}"
}

pub fn Article.is_withdrawn_by(self, edition: Int) -> Bool {
  @status is :withdrawn(withdrawal) and withdrawal.edition <= edition
}
