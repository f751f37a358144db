// The stored data. state_rules.stet has the rules that every change to it has to pass.
import bytes
import server/saved_state { Tx }
import server/store
import ./article { Article, loose_key }
import ./sample { Sample }
import ./state_rules

pub data ArticleIndexes { available_file: store.Index<Text>, withdrawn_file: store.Index<Text> }

pub ArticleIndexes is store.Indexes<Int, Article> {
  fn add_keys(edit self, _id: Int, article: Article) {
    // A withdrawn article's file may be uploaded again, which is how a description is corrected.
    match article.status {
      :available(_) => @available_file.add_unique(article.description.sha256)
      :withdrawn(_) => @withdrawn_file.add(article.description.sha256)
    }
  }
}

pub data SampleIndexes { owner: store.Index<Text>, owner_bytes: store.Index<Text> }

pub SampleIndexes is store.Indexes<Text, Sample> {
  fn add_keys(edit self, _id: Text, sample: Sample) {
    @owner.add_amount(sample.owner, sample.picks.size)

    // Recipes and versions can take far more memory than the picks.
    size = bytes.memory_size(sample) else panic("a sample has nothing that can't be measured")
    @owner_bytes.add_amount(sample.owner, size)
  }
}

pub type Articles = store.Table<Int, Article, store.InMemory, ArticleIndexes>

pub data JournalIndexes { loose: store.Index<Text> }

pub JournalIndexes is store.Indexes<Text, Int> {
  // This isn't unique, since an earlier release saved such spellings as separate journals.
  fn add_keys(edit self, key: Text, _id: Int) { @loose.add(loose_key(key)) }
}

// Each journal's id, by the `label_key` of its first article's spelling.
pub type JournalIds = store.Table<Text, Int, store.InMemory, JournalIndexes>

// Each change to the corpus makes a new edition of it. An article's id is the number of the edition
// that added it.
pub type State {
  pub edition: Int = 0,
  pub articles: Articles = store.Table(),
  pub journal_ids: JournalIds = store.Table(),
  pub samples: store.Table<Text, Sample, store.InMemory, SampleIndexes> = store.Table(),

  // By the sample's id. titles.stet says what it holds.
  pub changed_titles: store.Table<Text, Text> = store.Table(),

  // Of ADMIN_PASSWORD, at the last start that changed the admin or their password.
  pub admin_password_hash: Text? = none,
}

pub State is store.Tables { changed_titles as "titles" }

pub spec fn State.is_valid(self) -> Bool {
  every id: Text {
    if @samples.row(id) is some(sample) { sample.versions.size > 0 and sample.is_sound() }
  }
}

pub proof fn a_new_state_is_valid() { claim State {}.is_valid() }

pub const database = saved_state.Database<State>.new()

pub State is saved_state.Stored {
  keeps_members = true
  keeps_files = true

  fn rules(before: State, after: State, edit tx: Tx) {
    // A new table won't compile until it's listed here.
    State {
      edition: _,
      articles: _,
      journal_ids: _,
      samples: _,
      changed_titles: _,
      admin_password_hash: _,
    } = after

    state_rules.check_admin(before, after, edit tx)
    state_rules.check_editions(before, after, edit tx)
    state_rules.check_journals(before, after, edit tx)
    state_rules.check_articles(before, after, edit tx)
    state_rules.check_sample_changes(before, after, edit tx)
    state_rules.check_sample_contents(before, after, edit tx)
    state_rules.check_quota(before, after, edit tx)

    // No route can save a sample that isn't sound. With no `proved require` here, those in the
    // functions above wouldn't be passed on for the routes to prove.
    if not tx.skips_proof {
      proved require if before.is_valid() { after.is_valid() }
    }
  }
}
