# Repeatable samples of a corpus

This is an HTTP server for researchers who study scholarly writing, and who need a balanced sample of
a large collection and not all of its files. Curators upload the articles. A researcher draws a
sample, cites it, and can enlarge it later without discarding a file. A colleague can download the
same files, or draw the same sample again.

These are the words that the rest of this page uses.
- The **corpus** is all of the articles. Each upload or withdrawal makes a new **edition** of it, and
  editions are numbered from 1.
- A sample's **recipe** has a seed, which fixes the order of the draw, and some **groups**, such as
  biology and history. Each group gets a share of the sample's **places**, and each place is for one
  article.
- The **cap** is the most articles that a sample may have from one journal.
- If a group's articles can't fill its places, they stay empty, and a **shortage** explains why. A
  sample with no empty place is **full**.
- A sample begins as **version** 1, and each enlargement adds a version that contains the one before.
  A version's citation has a **fingerprint**, which identifies its files.
- A sample can be split into **portions**, such as a pilot and a main study, which share no file.
- If a curator withdraws an article, it stays in its samples as a named **gap**. A gap still fills its
  place, and nothing replaces it.

## Drawing a first sample
Build the server and start it. It listens on 127.0.0.1:8080, and keeps its data in data/.

    stet build
    ADMIN_NAME=keeper ADMIN_PASSWORD='a long password' tmp/main

The rest of this example needs curl and jq, in another terminal. The admin, who is also a curator,
uploads twelve articles:

```sh
url=http://127.0.0.1:8080
curator="Authorization: Bearer $(curl -s $url/login --json '{"name": "keeper", "password": "a long password"}' | jq -r .token)"
for n in 1 2 3 4 5 6; do for field in biology history; do
  echo "$field paper $n" | curl -s -H "$curator" --data-binary @- \
    "$url/articles?title=Paper+$n&journal=$field+$((n % 2))&field=$field&year=2020&language=en&terms=cc-by&extension=txt"
done; done
```

A researcher draws three, two parts biology to one part history, and splits them:

```sh
ann="Authorization: Bearer $(curl -s $url/join --json '{"name": "ann", "password": "her own password"}' | jq -r .token)"
id=$(curl -s -H "$ann" $url/samples --json '{
  "title": "Hedging in abstracts", "seed": "2027", "size": 3, "journal_cap": 2,
  "only": {"languages": ["en"], "terms": ["cc-by", "cc0"], "from_year": 2015},
  "groups": [{"name": "biology", "share": 2, "criteria": {"fields": ["biology"]}},
             {"name": "history", "share": 1, "criteria": {"fields": ["history"]}}]}' | jq -r .sample)
curl -s -H "$ann" -X PUT $url/samples/$id/split --json '{"portions": [{"name": "pilot", "share": 1}, {"name": "main", "share": 2}]}'
```

She wants nine, and previews that first, since it can't be undone. Biology has six places but only
two journals, so the reply explains a shortage. It says that six would be full, or nine with a cap of 3:

```sh
curl -s -H "$ann" $url/samples/$id/previews --json '{"size": 9}' | jq
```

She enlarges it with that cap. Then she fetches the files that she doesn't have yet, and checks them all:

```sh
curl -s -H "$ann" $url/samples/$id/versions --json '{"size": 9, "journal_cap": 3, "if_short": "refuse"}' | jq
curl -s $url/samples/$id/versions/2/checksums > SHA256SUMS
grep -v '^#' SHA256SUMS | while read -r sum name; do
  [ -e "$name" ] || curl -sf --remove-on-error -H "$ann" -O "$url/files/$name"
done
sha256sum -c SHA256SUMS
```

## Routes
Anyone may join, and so become a member who can draw samples. The admin appoints the curators. A
member sends their token in an `Authorization: Bearer` header, and can't change their password.

| Route | Who | What it does |
|-|-|-|
| `POST /join`, `/login`, `/logout` | anyone | The first two take `name` and `password`, and return a bearer `token` |
| `PUT`, `DELETE /curators/:name` | admin | Appoints or dismisses a curator |
| `POST /articles` | curator | The body is the file. The query has `title`, `journal`, `field`, `year`, `language`, `terms`, and optionally `extension`, which is `pdf` by default, and `corrects` |
| `POST /articles/:id/withdraw` | curator | Takes a `reason` |
| `GET /articles`, `/articles/:id` | member | Describes articles |
| `GET /files/:name` | member | Downloads a file, or gives 410 if it was withdrawn |
| `GET /corpus` | member | The latest edition, and counts by field, language, terms and year |
| `POST /samples` | member | Draws and saves version 1. `only`, `criteria`, `edition` and `if_short` are optional |
| `POST /previews` | member | Shows what that would save, and what size or cap would be full |
| `GET /samples` | member | Lists their own samples |
| `POST /samples/:id/versions` | owner | Enlarges it to `size`, optionally with a higher `journal_cap`, an `edition` or `if_short` |
| `POST /samples/:id/previews` | owner | Shows what that would save, and what size or cap would be full |
| `PUT /samples/:id/split` | owner | Splits it into `portions`, once |
| `PUT /samples/:id/title` | owner | Changes its `title`, and shows the sample. It makes no new version |
| `GET /samples/:id` | anyone with the id | Its recipe and versions |
| `GET /samples/:id/versions/:n` | the same | Its citation, groups, shortages, portions and count of gaps |
| `GET /samples/:id/versions/:n/manifest` | the same | Its articles in order, including the gaps and their reasons |
| `GET /samples/:id/versions/:n/checksums` | the same | The same list for `sha256sum -c`, with each gap as a comment |

### Queries and pages
A query with a name that its route doesn't take gets 400 `bad_request`, with that name in `field`, and
nothing is changed. Names are matched exactly, including case.

The lists of articles and of samples, and a manifest, come in pages. Pass a reply's `next` as `?from=`,
and up to 1,000 as `?limit=`. In the lists of articles and of samples, a `from` that isn't a reply's
`next` gives the first page.

A manifest or its checksums can be narrowed to `?portion=NAME`, or to what was added `?since=N`, where
N is a version.

### Sending a write again
A write that's sent again with the same `Idempotency-Key` header is only done once. A bulk upload needs
no keys, since a file that's already there or was withdrawn gets 409.

### Limits
- A file may have 100 MiB.
- A title is one line of 1 to 1,000 characters. An article's journal, field, language and terms may each
  have 200, and its year may be from 1 to 9999.
- A sample may have 100,000 places, 200 groups and 100 versions, and a split has 2 to 20 portions. A
  share may be up to 1,000,000, and a recipe may take 96 KiB as it's shown.
- A member may keep 1,000 samples, with 2,000,000 articles between them, in 400 MB of the server's
  memory. An article takes about 120 bytes of that, and each group takes about 100 in each version.
- A member may use 100,000 idempotency keys a day.
- A member may have 64 requests open at once, and more get 429.

## Keeping the corpus
### Withdrawals and corrections
A withdrawal is final, and deletes the article's file. To correct a description, withdraw the article
and upload its file again with `corrects=ID`, which makes a new article. If several withdrawn articles
had the file, ID is the latest.

Any other upload of that file gets 409 `withdrawn_file`, with that id and the reason for the withdrawal.
A file that an available article has gets 409 `duplicate_file`, and `corrects` with a file that no
article ever had gets 409 `not_a_correction`.

Wherever a withdrawn article is shown as JSON, its `withdrawn` has `corrected_by`, which is the id of
the article that's available now with the same file. It's left out if there's none. A gap stays a gap
even so: its download gets 410, and it's still in `gaps` and a comment in the checksums. The new article
isn't drawn into a sample that has the gap.

### Spellings
Fields, languages, terms and journals are matched without regard to case or to spaces at either end.
Other variants, such as "en" and "english", are different.

If that finds no journal for an upload, it's matched again, with any run of white space as one space,
and with i, I, ı and İ as one letter. The earliest such journal wins. Journals' names are shown as they
were typed. Articles that an earlier release saved keep their journals, even two that would now be one.

## Working with samples
### Groups and titles
Each group has a `name`, a `share` and its `criteria`, and no article may be able to meet the criteria
of two groups. A recipe's `only` narrows every group.

`only` and `criteria` take `fields`, `languages`, `terms`, `from_year` and `to_year`. An empty list, such
as `"terms": []`, accepts everything. A label that matches no article gets no warning, so check its
spelling against `GET /corpus`.

A new title shows at once in the sample and in its owner's list, and later versions are cited under it.
A version that's already saved keeps its citation.

### Shortages
A group with empty places has a `shortage`, which counts its articles in that edition that aren't in the
sample. An article isn't counted if a later article in that edition has its file, so no file is counted
twice. Each other one counts under the first of these that fits:

| Name | The article |
|-|-|
| `withdrawn` | Had been withdrawn by that edition |
| `excluded` | Doesn't meet `only` |
| `same_file` | Has a file that the sample has under another article |
| `over_cap` | Is from a journal that has reached the cap |

A version keeps the counts that it was saved with, even if an earlier release counted another way.

### Previews, and keeping a sample full
A preview takes the same body as saving, and shows the version that saving would make now, with no
`sample`, `version` or `citation`. To save just what it showed, send its `edition` too. It also has:

| Name | What it is |
|-|-|
| `added` | How many articles would be new to the sample, including gaps |
| `added_bytes` | The total size of their files, leaving out gaps |
| `largest_full_size` | The largest size, up to 100,000, that would be full with this cap and edition |
| `limited_by` | The group whose place would be the first to stay empty at size 100,000 |
| `cap_needed` | The lowest cap at which the size asked for would be full on this edition |

Each of the last three is left out if there's none. An enlargement is never advised a size or a cap
below the sample's own. A preview saves nothing, and uses no quota or `Idempotency-Key`. It's refused
as saving would be, except for the quotas, the limit on versions and `nothing_to_add`. So send a
sample's present size to learn how far it can grow.

`if_short` says what a save or a preview does if the size asked for wouldn't be full:
- `"allow"` leaves places empty, and is the default.
- `"refuse"` gets 409 `would_be_short`.
- `"trim"` lowers the size to `largest_full_size`, or gets 409 `would_be_short` if there's none.

It applies to that request alone. A trimmed version shows the size that it was trimmed to, so a
colleague repeats it without `if_short`. `cannot_shrink` comes before `would_be_short`, and that comes
before `nothing_to_add`.

### How a sample is drawn
1. A draw or an enlargement uses the latest edition, unless it names another. An article that was
   withdrawn after that edition is drawn as a gap.
2. Places go to the groups one at a time, by Balinski and Young's quota method. Place number p goes
   to the group with the least (places held + 1) / share, among those that hold less than their exact
   share of p. The earlier group wins a tie.
3. A group's articles are queued by the SHA-256 of `SEED:FILE_SHA256`, lowest first.
4. Each place that isn't already filled goes to the first article in its group's queue whose file is
   new and whose journal is under the cap. If there's none, it stays empty.
5. If the sample is split, each article in turn goes to the portion that's furthest behind. That's
   twice what it lacks of its exact share of the articles so far, including this one, plus what it
   lacks of its share of those in this one's group. The earlier portion wins a tie.

A version's fingerprint is the SHA-256 of its files' checksums in order, each followed by a
newline, including the gaps. To repeat a sample, send its recipe with its first version's `size`,
`journal_cap` and `edition`, and enlarge it with those of each later version. Split it at any point
with the same portions, in the same order.

## Running a server
`HOST`, `PORT` and `DATA` change where the server listens and where it keeps its data.

If it's open to the public, limit who can reach `/join`, since accounts can fill the memory for good.
Put a buffering proxy in front too, since readers who stall can make others get 503.

A file that's lost or damaged on disk can't simply be uploaded again. It needs a backup, or else a
withdrawal and a correction, which leaves a gap in the samples that have it.

### Changing the admin or their password
At each start, before any request is served, `ADMIN_NAME` and `ADMIN_PASSWORD` say who the one admin is.
So if the password leaks, restart with another.
- A different password replaces the admin's, and ends their sessions.
- A new name makes an admin, and any other becomes a researcher. That account keeps its password, so
  don't appoint it as a curator if the password has leaked. To shut the old password out, replace it
  in one restart, and change the name in the next.
- When either happens, every curator becomes a researcher too, since a thief may have appointed them.
  The log says so. Everyone keeps their samples.
- Unchanged or absent settings change nothing. On data from a release before these rules, the first
  start with both settings counts as a change of password.
- An unacceptable password, or the name of a member who isn't an admin, changes nothing, and logs a
  warning. **The old password then still works,** so check the log.

### Memory and speed
Descriptions and samples are kept in memory, and files on disk. On four cores, 500,000 articles took
about 400 MB, and drawing the largest sample from them took under 2 seconds and 200 MB more. The
largest preview took about twice as long as the draw.
slow/large_corpus.sh makes a run like that, and times long lists too.

## What's proved, and what's only tested
What's proved holds for every input, and `stet prove` checks it. What's tested has been tried on
examples and on random inputs, by `stet test --scripts`. Here a sample's articles include its gaps, and
a step is one of those in "How a sample is drawn".

### Proved of the corpus
These hold for every route, including any that's added later.
- Only curators change the corpus. An earlier edition of it never changes, so a withdrawal is final.
- An article is saved with its file's checksum and its journal's id. No two journals share an id, and a
  new journal doesn't match another.
- A withdrawn file only comes back in an article that's recorded as correcting the latest withdrawn one
  that had it. That the curator has to ask for this, with `corrects`, is only tested.

### Proved of saved samples
These hold for every route too.
- Only its owner changes a sample or its title.
- A sample only grows. Its earlier articles, versions and portions stay, and so does the title that each
  version was saved with.
- A sample has no file twice. Once it's split, each of its articles is in one portion.
- In each version, no journal is over the cap, and no group has more articles than places. Gaps count
  toward both, so nothing can be added in place of one.
- A group's places are those of step 2, which is its exact share rounded up or down. A larger size
  never takes one away. No article can meet the criteria of two groups.
- A version's counts and fingerprint are those of its articles. A group has a shortage just when it has
  empty places, and the shortage says how many.

### Proved of a draw
- A group's queue has just the articles of that edition that meet its criteria and `only`, and hadn't
  been withdrawn by then. A draw adds only those, each with its own checksum and journal.
- A place is left empty only if each article in its queue has a file that the sample already has, or a
  journal that's at the cap.
- Given the queues, each place gets the article that step 4 says.

### Proved of titles
- A version's citation begins with the title that it was saved with, and stays the same, word for word,
  through every change to the sample. That it's saved with the sample's latest title is only tested.
- Samples that differ only in their titles draw the same articles in the same order.

### Proved of previews and `if_short`
These hold among the sizes and caps that a request may ask for.
- With `refuse` or `trim`, the version that's drawn has no empty place. `refuse` only refuses a size
  that wouldn't be full. `trim` only refuses if no size would be, and takes off no more than it has to.
- Just the sizes up to `largest_full_size` are full. `limited_by` is the group of the first place that
  stays empty.
- The size asked for is full at `cap_needed`, and at no lower cap. If that's left out, no cap makes it
  full. This assumes that no edition has a file twice, which is checked on every upload.
- A preview's size, cap, edition, fingerprint, `drawn`, `gaps` and `added` are those of the draw that
  saving would make from the same corpus and sample. The compiler checks that a preview saves nothing.

### Proved of what a reader gets
- A manifest or a list of checksums has just the articles of the version, portion and `since` that were
  asked for, in order. Asking fails only if one of those doesn't exist, or `since` is after the version.
- Two portions share no file, and together the portions make up the version. An earlier version's
  list, followed by what `since` gives, is the later version's.
- A manifest names a withdrawn article in its place, with its reason and no file. Its `corrected_by` is
  the available article that has its file, and is left out only if there's none. The checksums have it as
  a comment, and the version counts it as a gap.
- A download sends only the file of the article that it names, and only if that article was available
  when it was looked up.

### Where the proofs stop
- The proofs of draws, titles, previews and lists are about the functions that work them out. The code
  that passes them what was asked for, and that saves or sends their answers, is only tested.
- The proofs assume that samples which an earlier release saved already keep these rules.
- "No file twice" and the cap go by the checksum and the journal that a sample records for each article.
  It's proved that a draw records the right ones, but not that a route added later would.
- Which spellings count as one journal or label is only tested. Spellings that differ in other ways than
  those under "Spellings", such as an abbreviation, count as two journals, each with its own cap.
- The proofs trust the library to keep the data, and to say who the caller is and what their role is.

### Checked on every change, before it's saved
- A member keeps within their quota.
- A start that changes the admin or their password leaves one admin and no curators.
- A draw that's being saved was made from the sample as it is now.
- The rules that are proved for every route are checked too, as a second defense. This leaves out
  shortages and overlapping groups, and only checks that a group's places are within one of its share.

### Only tested
- The queues are in the order of step 3, and each article goes to the portion of step 5, so a sample
  can be repeated. A separate Python program draws and splits each sample again, through random uploads,
  withdrawals, corrections, earlier editions, raised caps and changes of title. It also checks a
  shortage's other counts, and repeats each sample as a colleague would.
- A shortage counts no file twice. Dropping `only` or raising the cap frees the articles that it blames
  on them.
- A version or a preview shows the right groups, shortages and portions, and a citation gives its
  version's fingerprint.
- A preview's reply has the right `added_bytes`, and the advice that was worked out. The Python program
  checks those too, and finds the advice by trying each size and cap.
- A preview, a save, an upload or a change of title gets the right refusal, and a refused upload leaves
  no file behind.
- A save that's sent again shows its first version, and a change of title that's sent again doesn't undo
  a later one.
- A new title is shown, and has no effect on portions.
- Enlarging on the same edition and cap gives the same sample as asking for the larger size at once.
- Only the admin appoints and dismisses curators, and logging out ends just that session.
- The admin's settings do what this page says, so a replaced password and its sessions stop working. The
  tests try random restarts, a crash or a bad disk during one, and data from an earlier release.
- An upload is saved with the description that was sent, and a withdrawal marks the article and deletes
  its file.
- No name in a query is ignored. The test tries each route that the server has but `/healthz`, including
  any that's added later.
- Valid requests succeed, even when they overlap, and what was acknowledged survives a crash or a full
  disk.
- Samples that earlier releases saved still open, and keep their citations.
- A long list in `only` or in a group adds little to the time of a draw or a preview.
- Members take turns, and a sample's id stays out of the log.
- In the tests, a portion's size is within 2 of its exact share, and within 3 in each group. That isn't
  a bound: with very uneven shares, one can be a little over 2 away.
