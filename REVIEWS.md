# Reviews

## 2027-01-09, at 797b60b
**No bug found.**

### What I tried
All of it was on the built server, except for a simulated day's wait.
- **Input:** odd, repeated and misspelled names in queries and JSON, numbers at their edges, the longest
  labels, uploads that were cut off, compressed or multipart, and files of 100 MiB and a byte more.
  Recipes with 17,620 odd Unicode labels came back the same when they were sent again.
- **Strangers and repeats:** titles and roles from the wrong callers, a curator dismissed during an upload,
  keys used again for other requests, and 20 of the same upload, withdrawal, correction or draw at once.
- **Crashes:** 12 callers uploading, withdrawing, correcting, enlarging, splitting, changing titles and
  downloading, through six kills. Each acknowledged article, withdrawal and version was kept. A colleague
  then repeated each sample as README.md says, and got the same manifest.
- **Stored data:** data from before titles could change, a linked folder, a second server on one folder,
  a journal cut short, files damaged on disk, and memory that was full.
- **Size:** 500,000 articles under mixed load, 1,000 samples with long recipes, and the quota of 2,000,000
  articles. A sample with 100,000 places, 200 groups, 20 portions and 100 versions, each under a new
  title, took at most 2 s to enlarge, and kept its citations through a kill.
- **Named gaps that did no harm here:** in 400 modeled splits, no portion was over 1.3 from its share, or
  1.8 in a group. With 200 stalled readers of the longest checksum list, another reader still got it.

### For the owner to decide
Each of these could hurt a user, but an owner could fairly want it.
1. **One journal can pass its cap under two spellings.** With a cap of 1, a sample drew from both
   "Tıp Dergisi" and "TIP DERGİSİ". NOTES.md says that case is ignored, but that follows Unicode's
   default, which doesn't fit the Turkish i. "Applied Linguistics" also counts as three journals if it's
   typed with one space, two or a no-break space. Nothing warns of it, and `GET /corpus` lists no
   journals for a curator to check. Should these count as one? A change must leave cited samples repeatable.
2. **Correcting a typo leaves a gap for good in every sample that had the article.** I withdrew article
   19, and uploaded its file again with `corrects=19`, which made article 21. The manifest has 19 as a gap,
   and 19.pdf gets 410. Neither mentions 21, so a colleague isn't told that the very same file is still
   there. Should a gap name its correction?
3. **A curator can't put back a file that's lost or damaged on disk.** Its download gets 503, and
   uploading the good file again gets 409 `duplicate_file`. Without a backup, the only way is to withdraw
   and correct it, which leaves the gap above.
4. **A change of title that's sent again after a day undoes a later one,** as NOTES.md says. I set "One"
   with a key, and then "Two". Sending the first again kept "Two" after 23 hours, and set "One" after 26.
5. **A title can be invisible, or have a line break.** One of just U+200B, and one with U+2028 or U+0085
   inside, get 200, though README.md says "one line". A version that's saved then is cited so for good.
6. **A shortage on an earlier edition can say "The corpus has no other articles in this group"** when
   the corpus now has some. It's true only of that edition. Should it say so?

The owner has already accepted these two, and they still hold.
- A draw can leave a place empty that another choice would fill. Group a has articles in journals J and K,
  and group b has one in J. At size 2 and cap 1, three of four seeds left b's place empty.
- Anyone may join, and fill the memory for good. On a server limited to 400 MB, three accounts did it with
  2,177 samples. The next draw and `/join` got 503, while reading and withdrawing still worked.

## 2027-01-09, a second review, at 8695682
**No bug found.** This one looked where the first didn't, and the first one's points are still open.

### What I tried
All of it was on the built server, except for the search for uneven portions.
- **Accounts:** joining and appointing under 28 odd or look-alike names, asking for a role at `/join`, the
  admin changing their own role, logging out, and restarts with other admin settings.
- **Downloads and uploads:** resumed and conditional downloads before and after a withdrawal, transfers
  that took over three minutes, a query in Latin-1, and one key for two files that differ in the last byte.
- **Lists:** 612 borrowed or altered values of `from`, none of which showed another member's samples.
  Paging through uploads, withdrawals and kills, and portions named "null", "a+b", "pilot" and "Pilot".
  A sample's id stayed out of the log on wrong paths and methods.
- **Stored data:** the first release's data, sessions and keys under this build. That release then refused
  to start on the newer data, and left it whole. Real failed writes, a kill while the journal was being
  rewritten, and ten kills just after withdrawals, which left no withdrawn file on disk.
- **Interruptions:** hanging up during a draw, and SIGTERM with 48 draws open. Sending each again with its
  key left just one sample for each. With 600 idle connections and 256 descriptors, it still served.
- **Size:** 1,000,000 articles, with 30 of the largest draws or 100 readers at once, and 200 groups over
  4,000 fields. Every request succeeded, and with 16 callers downloading, a draw took at most 7 s.
- **README.md:** its example runs as written. A search for the most uneven portions, on a model, found
  one that was 1.96 from its share, and one that was 3.07 from its share of a group.

### For the owner to decide
Each of these could hurt a user, but an owner could fairly want it.
1. **No password can be changed, and an admin can't be removed.** I restarted with a new `ADMIN_PASSWORD`.
   The new one got 401 and the old one still worked, with no warning in the log. A second admin, added
   under a new `ADMIN_NAME`, got 403 for dismissing the first, who could still upload and withdraw. So
   whoever learns that password can withdraw the whole corpus, which is final. A researcher who forgets
   theirs has no route to get back to enlarging their samples. Should there be a way to change one?
2. **An empty list of criteria accepts everything.** `"only": {"terms": []}` drew articles whose terms
   are "all rights reserved". A script that finds no permitted terms would send just that. It's how a
   recipe shows its defaults, but neither README.md nor NOTES.md says so. A misspelled label beside a good
   one, as in `"fields": ["f", "gg"]` for "g", also gets no warning, even with `refuse`.
3. **A shortage can blame `only` for articles that are gone.** Of three articles, I withdrew the two that
   aren't "cc0". A preview of size 3 for only "cc0" said `withdrawn: 0`, and "2 outside the criteria in
   "only"". Dropping `only` filled nothing. After I corrected the third, a preview drew its correction and
   said that "3 withdrawn" other articles couldn't be drawn, though only two files were gone. Should these
   counts be of what could really be drawn?
4. **A few accounts can shut everyone out of drawing.** On 1,000,000 articles, a preview whose `only` lists
   one unused language 19,000 times takes 24 s, where a plain one takes under 1 s. Two at once held up
   another member's draw for 24 s. With 14 accounts sending one each, another member's change of title got
   429 after two minutes. The owner has decided that previews need no limit, but may not have known this.
