// The rules that every change to the stored data has to pass. `State.rules` runs each subject in
// turn.
//
// Each is checked on every change, which isn't saved if it breaks one. A rule that uses
// `keeps_rule` is also proved of every route, by the `proved require` after it. Where a rule uses
// `guard_rule`, a comment says why it can't be proved that way.
import server/saved_state { Tx }
import ./access
import ./article { Article, label_key, loose_key }
import ./audit
import ./lookups { find_journal, latest_withdrawn }
import ./sample { Sample }
import ./state { State }

const max_samples_per_member = 1_000
const max_picks_per_member = 2_000_000
const max_bytes_per_member = 400_000_000

// This isn't proved, since the library edits the members, and a proof doesn't follow that.
pub fn check_admin(before: State, after: State, edit tx: Tx) {
  shuts_out_others = after.admin_password_hash == before.admin_password_hash
    or access.staff(tx.members).map(member => member.role) == [access.admin_role]

  tx.guard_rule("a new admin password leaves one admin and no curators", shuts_out_others)
}

pub fn check_editions(before: State, after: State, edit tx: Tx) {
  State { edition, articles, journal_ids, .. } = after

  corpus_is_unchanged = edition == before.edition
    and articles.all_changes(before.articles, (_, _, _) => false)
    and journal_ids.all_changes(before.journal_ids, (_, _, _) => false)

  by_curator = corpus_is_unchanged or tx.role >= access.curator_role
  kept_by_curator = tx.keeps_rule("only curators change the corpus", by_curator)
  proved require kept_by_curator

  keeps_history = edition >= before.edition
    and articles.all_changes(before.articles, (id, was, now) => {
      edition_of_change(id, was, now) is some(changed_in) and before.edition < changed_in <= edition
    })

  kept_keeps_history =
    tx.keeps_rule("an earlier edition of the corpus never changes", keeps_history)
  proved require kept_keeps_history
}

// An article may be added, and later withdrawn. Returns none for any other change.
fn edition_of_change(id: Int, was: Article?, now: Article?) -> Int? {
  article = try now
  earlier = was else return id
  :withdrawn(withdrawal) = article.status else return none
  if earlier.status is :withdrawn(_) or earlier.description != article.description { return none }
  withdrawal.edition
}

pub fn check_journals(before: State, after: State, edit tx: Tx) {
  State { articles, journal_ids, .. } = after

  same_ids = journal_ids.all_old_rows(before.journal_ids, _ => false)
  kept_same_ids = tx.keeps_rule("a journal keeps its id", same_ids)
  proved require kept_same_ids

  // An article has just one journal, so this keeps two journals from sharing an id, and a cap.
  own_ids = journal_ids.all_changes(before.journal_ids, (journal, _, now) => {
    id = now else return true
    articles.get(id) is some(first) and label_key(first.description.journal) == journal
  })

  kept_own_ids = tx.keeps_rule("a journal's id is that of one of its articles", own_ids)
  proved require kept_own_ids

  really_new = journal_ids.all_changes(before.journal_ids, (journal, _, _) => {
    journal_ids.count_by(it => it.loose, loose_key(journal)) == 1
  })

  kept_really_new =
    tx.keeps_rule("a new journal isn't another spelling of one that there is", really_new)
  proved require kept_really_new
}

pub fn check_articles(before: State, after: State, edit tx: Tx) {
  State { articles, journal_ids, .. } = after

  // A draw knows a file by this checksum, and a journal by this id. An article that was added as
  // withdrawn would have no file to compare.
  true_descriptions = articles.all_changes(before.articles, (_, was, now) => {
    article = now else return true
    :available(file) = article.status else return was is not none
    article.description.sha256 == file.sha256
      and find_journal(journal_ids, article.description.journal) == article.description.journal_id
  })

  kept_true_descriptions =
    tx.keeps_rule("an article has its file's checksum and its journal's id", true_descriptions)
  proved require kept_true_descriptions

  // Articles that came back before there was this rule name nothing, and can still be withdrawn.
  only_corrections = articles.all_changes(before.articles, (_, was, now) => {
    article = now else return true
    was is not none
      or article.description.corrects == latest_withdrawn(articles, article.description.sha256)
  })

  kept_only_corrections =
    tx.keeps_rule("a withdrawn file only comes back as a correction", only_corrections)
  proved require kept_only_corrections
}

pub fn check_sample_changes(before: State, after: State, edit tx: Tx) {
  State { samples, changed_titles, .. } = after

  by_owner = samples.all_old_rows(before.samples, sample => sample.owner == tx.user_id)
    and samples.all_new_values(before.samples, sample => sample.owner, id => id == tx.user_id)
    and changed_titles.all_changes(before.changed_titles, (id, _, _) => {
      samples.get(id) is some(sample) and sample.owner == tx.user_id
    })

  kept_by_owner = tx.keeps_rule("only its owner changes a sample", by_owner)
  proved require kept_by_owner

  only_grows = samples.all_changes(before.samples, (_, was, now) => {
    later = now else return false
    earlier = was else return true
    later.contains(earlier)
  })

  kept_only_grows = tx.keeps_rule("a sample only grows", only_grows)
  proved require kept_only_grows
}

// These only hold of a changed sample if it was sound before, and the proof of a `keeps_rule`
// starts from any rows at all. So they're guards, which the last lines prove of a valid state.
pub fn check_sample_contents(before: State, after: State, edit tx: Tx) {
  State { samples, .. } = after

  no_repeats = samples.all_changes(before.samples, (_, _, now) => {
    sample = now else return true
    Set.of(sample.picks.map(pick => pick.sha256[..])).size == sample.picks.size
  })

  tx.guard_rule("no file is in a sample twice", no_repeats)

  all_dealt = samples.all_changes(before.samples, (_, _, now) => {
    sample = now else return true
    split = sample.split else return true
    split.dealt.size == sample.picks.size and split.dealt.all(at => 0 <= at < split.portions.size)
  })

  tx.guard_rule("each pick of a split sample is in one portion", all_dealt)

  true_counts = new_versions_pass(before, after, audit.has_true_counts)
  tx.guard_rule("a version's counts and fingerprint are those of its picks", true_counts)

  within_cap = new_versions_pass(before, after, audit.keeps_to_caps)
  tx.guard_rule("no journal is over a version's cap", within_cap)

  within_places = new_versions_pass(before, after, audit.keeps_to_places)
  tx.guard_rule("each group keeps to its share of the places", within_places)

  // `State.rules` has each route prove that its samples are sound, so none can break these rules.
  if not tx.skips_proof {
    proved require if before.is_valid() { no_repeats and all_dealt }
    proved require if before.is_valid() { true_counts and within_cap and within_places }
  }
}

// `rule` is given each sample that changed, and how many versions it had before.
inline fn new_versions_pass(before: State, after: State, rule: fn(Sample, Size) -> Bool) -> Bool {
  after.samples.all_changes(before.samples, (_, was, now) => {
    sample = now else return true
    rule(sample, was?.versions.size else 0)
  })
}

// An honest request can break this, so there's nothing to prove. The member gets 409 with the
// message.
pub fn check_quota(before: State, after: State, edit tx: Tx) {
  State { samples, .. } = after

  within_quota = samples.all_changes(before.samples, (_, _, _) => {
    samples.count_by(it => it.owner, tx.user_id) <= max_samples_per_member
      and samples.sum_by(it => it.owner, tx.user_id) <= max_picks_per_member
      and samples.sum_by(it => it.owner_bytes, tx.user_id) <= max_bytes_per_member
  })

  tx.guard_rule(
    "a member keeps within their quota",
    within_quota,
    message: "You may keep 1,000 samples, with 2,000,000 articles and 400 MB between them.",
  )
}
