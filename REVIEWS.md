# Reviews

## 2027-01-09, at 797b60b
**No bug found.**

### What I tried
All of it was on the built server, except for a simulated day's wait.
- **Input:** odd, repeated and misspelled names in queries and JSON, numbers at their edges, the longest
  labels, uploads that were cut off, compressed or multipart, and files of 100 MiB and a byte more.
  Recipes with 17,620 odd Unicode labels came back the same when they were sent again.
- **Strangers and repeats:** titles and roles from the wrong callers, a curator dismissed during an upload,
  keys used again for other requests, and 20 of the same upload, withdrawal, correction or draw at once.
- **Crashes:** 12 callers uploading, withdrawing, correcting, enlarging, splitting, changing titles and
  downloading, through six kills. Each acknowledged article, withdrawal and version was kept. A colleague
  then repeated each sample as README.md says, and got the same manifest.
- **Stored data:** data from before titles could change, a linked folder, a second server on one folder,
  a journal cut short, files damaged on disk, and memory that was full.
- **Size:** 500,000 articles under mixed load, 1,000 samples with long recipes, and the quota of 2,000,000
  articles. A sample with 100,000 places, 200 groups, 20 portions and 100 versions, each under a new
  title, took at most 2 s to enlarge, and kept its citations through a kill.
- **Named gaps that did no harm here:** in 400 modeled splits, no portion was over 1.3 from its share, or
  1.8 in a group. With 200 stalled readers of the longest checksum list, another reader still got it.

### For the owner to decide
Each of these could hurt a user, but an owner could fairly want it.
1. **One journal can pass its cap under two spellings.** With a cap of 1, a sample drew from both
   "Tıp Dergisi" and "TIP DERGİSİ". NOTES.md says that case is ignored, but that follows Unicode's
   default, which doesn't fit the Turkish i. "Applied Linguistics" also counts as three journals if it's
   typed with one space, two or a no-break space. Nothing warns of it, and `GET /corpus` lists no
   journals for a curator to check. Should these count as one? A change must leave cited samples repeatable.
2. **Correcting a typo leaves a gap for good in every sample that had the article.** I withdrew article
   19, and uploaded its file again with `corrects=19`, which made article 21. The manifest has 19 as a gap,
   and 19.pdf gets 410. Neither mentions 21, so a colleague isn't told that the very same file is still
   there. Should a gap name its correction?
3. **A curator can't put back a file that's lost or damaged on disk.** Its download gets 503, and
   uploading the good file again gets 409 `duplicate_file`. Without a backup, the only way is to withdraw
   and correct it, which leaves the gap above.
4. **A change of title that's sent again after a day undoes a later one,** as NOTES.md says. I set "One"
   with a key, and then "Two". Sending the first again kept "Two" after 23 hours, and set "One" after 26.
5. **A title can be invisible, or have a line break.** One of just U+200B, and one with U+2028 or U+0085
   inside, get 200, though README.md says "one line". A version that's saved then is cited so for good.
6. **A shortage on an earlier edition can say "The corpus has no other articles in this group"** when
   the corpus now has some. It's true only of that edition. Should it say so?

The owner has already accepted these two, and they still hold.
- A draw can leave a place empty that another choice would fill. Group a has articles in journals J and K,
  and group b has one in J. At size 2 and cap 1, three of four seeds left b's place empty.
- Anyone may join, and fill the memory for good. On a server limited to 400 MB, three accounts did it with
  2,177 samples. The next draw and `/join` got 503, while reading and withdrawing still worked.
