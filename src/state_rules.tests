// These tests break each rule in `State.rules` on purpose. The routes never do, so nothing else
// would notice if a rule were weakened or removed.
import bytes
import server/members
import ./draw { Pick }
import ./made_up
import ./plan { Plan }
import ./recipe { Criteria, Group, Recipe }
import ./sample { Extent, Version }
import ./split { Portion, Split }
import ./state { database }

fn halves(dealt: [Int]) -> Split {
  Split { portions: [Portion { name: "a", share: 1 }, Portion { name: "b", share: 1 }], dealt }
}

// Article 1 is available, article 2 was withdrawn, and Ann has a sample of both.
fn starting_state() -> State {
  var state = State { edition: 3 }
  state.articles.insert(1, made_up.article("a"))
  state.articles.insert(2, Article { ..made_up.article("b"), status: made_up.withdrawn_in(3) })
  state.journal_ids.insert("cell", 1)
  sample = made_up.sample_of("ann", [made_up.pick(1), made_up.pick(2)])
  state.samples.insert("s", Sample { ..sample, split: halves([0, 1]) })
  state
}

// Returns the name of the rule that the edit breaks, or "".
fn broken_rule(user_id: Str, role: Int, make_edit: fn(edit State)) -> Text {
  broken_from(starting_state(), user_id, role, make_edit)
}

fn broken_from(before: State, user_id: Str, role: Int, make_edit: fn(edit State)) -> Text {
  var after = copy before, tx = saved_state.fake_tx(user_id, Moment.epoch(), role)
  make_edit(edit after)
  saved_state.run_rules(before, after, edit tx)
  if tx.broken_rule is some(rule) { "{rule.text()}" } else { "" }
}

fn broken_by_putting(id: Int, article: Article, role: Int = access.curator_role) -> Text {
  broken_rule("cy", role, state => {
    state.edition += 1
    state.articles.put(id, article)
  })
}

// The members come after 1,000 researchers, so that they're past the first page.
fn broken_by_new_password(roles: [Int]) -> Text {
  var tx = saved_state.fake_tx("", Moment.epoch(), 0)
  for at, role in List.filled(1_000, access.researcher_role) + roles {
    member = members.add_account(edit tx, "member{at}", members.no_password(), database)
    members.set_role(edit tx, member.id, role, members.allowed_by_app(), database)
  }

  saved_state.run_rules(State {}, State { admin_password_hash: "new" }, edit tx)
  if tx.broken_rule is some(rule) { "{rule.text()}" } else { "" }
}

test "a new admin password leaves one admin and no curators" {
  expect broken_by_new_password([2]) == ""
  roles: List<Int> = each([], [1], [1, 2], [2, 2])
  expect broken_by_new_password(roles) == "a new admin password leaves one admin and no curators"
}

test "only curators change the corpus" {
  expect broken_by_putting(4, made_up.article("c")) == ""
  expect broken_by_putting(4, made_up.article("c"), access.researcher_role)
    == "only curators change the corpus"
  expect broken_rule("ann", 0, state => state.edition += 1) == "only curators change the corpus"
  expect broken_rule("ann", 0, state => state.journal_ids.put("past", 1))
    == "only curators change the corpus"
}

test "an earlier edition of the corpus never changes" {
  rule = "an earlier edition of the corpus never changes"
  (a, b) = (made_up.article("a"), made_up.article("b"))
  expect broken_by_putting(1, Article { ..a, status: made_up.withdrawn_in(4) }) == ""

  expect broken_by_putting(3, made_up.article("c")) == rule
  expect broken_by_putting(1, Article { ..a, status: made_up.withdrawn_in(3) }) == rule
  expect broken_by_putting(1, Article { ..b, status: made_up.withdrawn_in(4) }) == rule
  expect broken_by_putting(2, Article { ..b, status: made_up.withdrawn_in(4) }) == rule
  expect broken_by_putting(2, b) == rule
  expect broken_rule("cy", access.curator_role, state => state.articles.remove(1)) == rule
  expect broken_rule("cy", access.curator_role, state => state.edition -= 1) == rule
}

test "a journal keeps its id" {
  expect broken_rule("cy", access.curator_role, state => state.journal_ids.put("cell", 1)) == ""
  expect broken_rule("cy", access.curator_role, state => state.journal_ids.put("cell", 2))
    == "a journal keeps its id"
}

fn broken_by_new_journal(name: Str, id: Int) -> Text {
  var before = starting_state()
  before.journal_ids.insert("tıp dergisi", 2)
  broken_from(before, "cy", access.curator_role, state => {
    var article = made_up.article("c")
    article.description.journal = name
    article.description.journal_id = id
    state.edition += 1
    state.articles.insert(4, article)
    state.journal_ids.insert(label_key(name), id)
  })
}

test "a journal's id is that of one of its articles" {
  rule = "a journal's id is that of one of its articles"
  id = each(1, 4, 5)
  expect broken_by_new_journal("Past", id) == if id == 4 { "" } else { rule }
}

test "a new journal isn't another spelling of one that there is" {
  expect broken_by_new_journal(each("TIP DERGİSİ", "Tıp  Dergisi"), 4)
    == "a new journal isn't another spelling of one that there is"
}

test "an article has its file's checksum and its journal's id" {
  rule = "an article has its file's checksum and its journal's id"
  var article = made_up.article("c")
  article.description.journal = " CELL"
  expect broken_by_putting(4, article) == ""
  expect broken_by_putting(4, Article { ..article, status: made_up.article("d").status }) == rule
  expect broken_by_putting(4, Article { ..article, status: made_up.withdrawn_in(4) }) == rule

  article.description.journal_id = 4
  expect broken_by_putting(4, article) == rule
}

fn correcting(contents: Str, corrects: Int?) -> Article {
  var article = made_up.article(contents)
  article.description.corrects = corrects
  article
}

test "a withdrawn file only comes back as a correction" {
  rule = "a withdrawn file only comes back as a correction"
  expect broken_by_putting(4, correcting("b", 2)) == ""
  expect broken_by_putting(4, correcting("b", none)) == rule
  expect broken_by_putting(4, correcting("b", each(1, 3, 4))) == rule
  expect broken_by_putting(4, correcting("c", 2)) == rule

  withdrawn_and_added = broken_rule("cy", access.curator_role, state => {
    state.edition += 2
    state.articles.put(1, Article { ..made_up.article("a"), status: made_up.withdrawn_in(4) })
    state.articles.insert(5, made_up.article("a"))
  })

  expect withdrawn_and_added == rule
}

test "a file that came back before corrections were named can be withdrawn, and then corrected" {
  var before = State { ..starting_state(), edition: 4 }
  before.articles.insert(4, made_up.article("b"))
  corrects = each(2, 4)
  broken = broken_from(before, "cy", access.curator_role, state => {
    state.edition += 2
    state.articles.put(4, Article { ..made_up.article("b"), status: made_up.withdrawn_in(5) })
    state.articles.insert(6, correcting("b", corrects))
  })

  expect broken
    == if corrects == 4 { "" } else { "a withdrawn file only comes back as a correction" }
}

fn broken_by_editing(user_id: Str, make_edit: fn(edit Sample)) -> Text {
  broken_rule(user_id, 0, state => {
    _ = state.samples.update("s", sample => make_edit(edit sample))
  })
}

test "only its owner changes a sample" {
  rule = "only its owner changes a sample"
  expect broken_by_editing("ann", sample => made_up.grow(edit sample, [made_up.pick(3)])) == ""
  expect broken_by_editing("bo", sample => made_up.grow(edit sample, [made_up.pick(3)])) == rule
  expect broken_rule("ann", 0, state => state.changed_titles.put("s", "Other")) == ""
  expect broken_rule("bo", each(0..=2), state => state.changed_titles.put("s", "Other")) == rule
  expect broken_rule("ann", 0, state => state.changed_titles.put("t", "Other")) == rule
  expect broken_by_editing("ann", sample => sample.owner = "bo") == rule
  expect broken_rule("bo", 0, state => state.samples.put("t", made_up.sample_of("ann", [
    made_up.pick(1),
  ]))) == rule
}

fn broken_by_adding(count: Int, size: Int) -> Text {
  sample = made_up.sample_of("bo", List.filled_by(size, id => made_up.pick(id)))
  broken_rule("bo", 0, state => for n in 0..count { state.samples.insert("{n}", sample) })
}

test "a member keeps within their quota" {
  set_time_limit(120s)
  refusal = "You may keep 1,000 samples, with 2,000,000 articles and 400 MB between them."
  expect broken_by_adding(1_000, 1) == "" and broken_by_adding(1_001, 1) == refusal
  expect broken_by_adding(21, 100_000) == refusal
}

// A sample of no articles, in which each version explains a shortage in each group.
fn empty_sample(groups: Size, versions: Size, labels: Size) -> Sample {
  asked = List.filled_by(groups, n => Group {
    name: "{n}",
    share: 1,
    criteria: Criteria { fields: ["{n}"] },
  })

  only = Criteria { fields: List.filled(labels, "") }
  var sample = Sample { owner: "bo", first_title: "Hedging", recipe: Recipe("seed", only, asked) }
  for more in 0..versions {
    extent = Extent { size: groups + more, journal_cap: 1, edition: 0 }
    sample.add_version(
      Plan(State {}.articles, sample, extent).draft,
      Moment.epoch(),
      changed_title: none,
    )
  }

  sample
}

fn is_within_quota(count: Int, sample: Sample) -> Bool {
  rule = broken_rule("bo", 0, state => for n in 0..count { state.samples.insert("{n}", sample) })
  expect rule == "" or rule.starts_with("You may keep")
  rule == ""
}

test "a title can be changed by a member who has 1,000 samples" {
  var before = starting_state()
  for n in 1..1_000 {
    before.samples.insert("{n}", made_up.sample_of("ann", [made_up.pick(1)]))
  }

  expect broken_from(before, "ann", 0, state => state.changed_titles.put("s", "Other")) == ""
}

test "a member's versions count toward their quota, even with no articles" {
  set_time_limit(120s)
  expect not is_within_quota(300, empty_sample(groups: 200, versions: 100, labels: 0))
}

test "however a member's samples are shaped, they can't take over 400 MB" {
  set_time_limit(120s)
  sample = each(
    empty_sample(groups: 200, versions: 30, labels: 0),
    empty_sample(groups: 1, versions: 1, labels: 30_000),
    empty_sample(groups: 100, versions: 20, labels: 10_000),
  )

  count = 400_000_000 / (bytes.memory_size(sample) else panic("it can be measured")) + 1
  expect count <= 1_000 and not is_within_quota(count, sample)
}

test "the titles that versions are cited under count toward a member's quota" {
  set_time_limit(120s)
  var sample = empty_sample(groups: 1, versions: 1, labels: 0)
  for more in 1..100 {
    made_up.grow(edit sample, [made_up.pick(more)])
    sample.versions[more].changed_title = "📖".repeat(1_000)
  }

  expect is_within_quota(900, sample) and not is_within_quota(1_000, sample)
}

test "a member has room for all their articles, and 5 versions of 200 groups in each other sample" {
  set_time_limit(120s)
  picks = List.filled_by(100_000, id => Pick { ..made_up.pick(id), sha256: "{id}".pad_start(64) })
  largest = Sample { ..made_up.sample_of("bo", picks), split: halves(List.filled(picks.size, 0)) }
  other = empty_sample(groups: 200, versions: 5, labels: 0)
  broken = broken_rule(
    "bo",
    0,
    state => for n in 0..1_000 {
      state.samples.insert("{n}", if n < 20 { largest } else { other })
    },
  )

  expect broken == ""
}

test "a sample only grows" {
  rule = "a sample only grows"
  expect broken_by_editing("ann", sample => sample.picks[1] = made_up.pick(3)) == rule
  expect broken_by_editing("ann", sample => sample.picks.reverse()) == rule
  expect broken_by_editing("ann", sample => sample.picks.truncate(1)) == rule
  expect broken_by_editing("ann", sample => sample.versions[0].outcome.fingerprint = "x") == rule
  expect broken_by_editing("ann", sample => sample.recipe.seed = "other") == rule
  expect broken_by_editing("ann", sample => sample.first_title = "Other") == rule
  expect broken_by_editing("ann", sample => sample.versions[0].changed_title = "Other") == rule
  expect broken_by_editing("ann", sample => sample.split = halves([1, 0])) == rule
  expect broken_by_editing("ann", sample => sample.split = none) == rule
  expect broken_rule("ann", 0, state => state.samples.remove("s")) == rule
}

test "only its owner changes a sample's title again, or takes it back" {
  var before = starting_state()
  before.changed_titles.put("s", "Second")
  rule = "only its owner changes a sample"
  expect broken_from(before, "ann", 0, state => state.changed_titles.put("s", "Third")) == ""
  expect broken_from(before, "bo", 0, state => state.changed_titles.put("s", "Third")) == rule
  expect broken_from(before, "bo", 0, state => state.changed_titles.remove("s")) == rule
}

test "no file is in a sample twice" {
  again = Pick { ..made_up.pick(1), article: 3 }
  expect broken_by_editing("ann", sample => made_up.grow(edit sample, [again]))
    == "no file is in a sample twice"
}

test "each pick of a split sample is in one portion" {
  dealt: List<Int> = each([0, 1], [0, 1, 2])
  broken = broken_by_editing("ann", sample => {
    sample.picks.push(made_up.pick(3))
    sample.split = halves(dealt)
  })

  expect broken == "each pick of a split sample is in one portion"
}

// Adds a good version, and then spoils it.
fn broken_by_spoiling(added: Pick, spoil: fn(edit Version)) -> Text {
  broken_by_editing("ann", sample => {
    made_up.grow(edit sample, [added])
    spoil(edit sample.versions[1])
  })
}

test "a version's counts and fingerprint are those of its picks" {
  (rule, third) = ("a version's counts and fingerprint are those of its picks", made_up.pick(3))
  expect broken_by_spoiling(third, _ => {}) == ""
  expect broken_by_spoiling(third, it => it.outcome.drawn = each(2, 4)) == rule
  expect broken_by_spoiling(third, it => it.outcome.fingerprint = "x") == rule
  expect broken_by_spoiling(third, it => it.outcome.groups[0].drawn = 2) == rule
  expect broken_by_spoiling(made_up.pick(3, group: 1), it => it.outcome.groups[0].drawn = 2) == rule

  with_no_version = broken_by_editing("ann", sample => {
    made_up.grow(edit sample, [third])
    sample.versions.truncate(1)
  })

  expect with_no_version == rule
}

test "no journal is over a version's cap" {
  same_journal = Pick { ..made_up.pick(3), journal: 1 }
  expect broken_by_spoiling(same_journal, it => it.extent.journal_cap = 2) == ""
  expect broken_by_spoiling(same_journal, _ => {}) == "no journal is over a version's cap"
}

test "each group keeps to its share of the places" {
  (rule, third) = ("each group keeps to its share of the places", made_up.pick(3))
  expect broken_by_spoiling(third, it => it.extent.size = each(2, 4)) == rule

  // Article 2 is a gap, and this would put another in its place.
  replacing_gap = broken_by_spoiling(third, version => {
    version.extent.size = 2
    version.outcome.groups[0].places = 2
  })

  expect replacing_gap == rule
}
