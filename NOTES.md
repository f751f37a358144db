# Notes

## Rules that must always hold
1. An enlarged sample contains the smaller one, in the same order. What I cited never changes, so
   a version is always cited under the title that the sample had when it was saved.
2. The same file is never in my sample twice, or in two portions, and never moves to another portion.
3. A withdrawn article stays in my sample as a named gap. Nothing takes its place, and its file is
   no longer given out.
4. The same request on the same edition of the corpus draws the same files in the same order.
5. Each group gets its share of the places, to within one, and no journal goes over the cap.
6. A place is left empty only if no article could fill it, and I'm told why.
7. Only curators change the corpus, and only I enlarge or split my sample, or change its title.
8. A withdrawn file comes back only when a curator's upload names the article that it corrects.
9. No name in my query is silently ignored.
10. A preview changes nothing. Saving the same request on its edition gives just what it showed,
    unless the sample has changed or an article has been withdrawn since.
11. The size and the cap that a preview advises are full, and no larger size or lower cap is.
12. With `refuse` or `trim`, I never get a version with an empty place.
13. A title has no effect on which articles are drawn, or on their portions.
14. Once I've replaced the admin's password, the old one gives nobody any power over the corpus.
15. A shortage counts no file twice.
16. Every saved sample still opens in a later release, and is cited and repeated as before.

## Other rules
- A researcher names groups by any mix of field, language, reuse terms and years, and gives each a
  share. Groups may not overlap.
- No group borrows the places that another can't fill. They stay empty, and the shortage is explained.
- Reuse terms are a label to select by, which is shown with each file. Any member may download any
  article that hasn't been withdrawn.
- A sample is split only once, since two splits would put one file in different portions.
- An enlargement draws on the latest edition, unless the researcher asks for an earlier one.
- Anyone may join and draw samples, with no approval by a curator.
- `ADMIN_NAME` is matched without regard to case. One of the two settings without the other, or a name
  that no member could have, changes nothing and logs a warning.
- A former admin is a researcher like any other, so their name can't make an admin again.
- A server with no accounts doesn't start if `ADMIN_NAME` is set and that admin can't be made, since a
  stranger could then take the name. No server starts if it can't save a change of admin or password.
- A draw never goes back on a pick. So an earlier place may use up a journal that a later group
  needed, even where another choice would have filled both.
- The owner has accepted the limits (96 KiB for a recipe, 64 open requests, 400 MB and 100,000 keys a
  day), and the way that portions are dealt. README.md describes them.
- A file needs `corrects` however long ago it was withdrawn. An article that brought one back before
  there was that rule stays.
- A query's unknown name is refused before the caller is checked. An empty one, as in `?=test`, is
  refused with no `field`. `/healthz` takes any query.
- A withdrawal is final, and deletes the file. Withdrawing again keeps the first reason. A download
  that had already begun may still finish.
- A withdrawal that's repeated with its `Idempotency-Key` shows the `corrected_by` that there is now. A
  repeated upload gets its first reply, even if the article has been withdrawn since.
- Fields, languages and terms are compared without regard to case or to spaces at either end. Other
  variants, such as "en" and "english", are different.
- A shortage names a journal as its first article spelled it.
- Samples are never deleted, since they may have been cited, and neither are accounts.
- A gap keeps its group's place and counts toward its journal's cap. If it's corrected, the new
  article isn't drawn into a sample that has the gap.
- An enlargement at the same size fills empty places, and is refused if it can't fill any.
- A member's draws, enlargements, splits, changes of title and previews run one at a time. One that
  has waited two minutes for its turn is refused with 429, and can be sent again.
- The owner has decided that previews need no limit beyond taking their turn.
- A draw, enlargement or split that's repeated with its `Idempotency-Key` shows the same version as
  the first reply did, but with the gaps and portions that it has now. That's so even if `if_short`
  would now trim it differently, or refuse it.
- A preview ignores an `Idempotency-Key`, even one that's empty, or that another request has used.
- An `if_short` of null gets 400, like any other value that isn't one of its three.
- A split covers every version of the sample, and gaps are dealt into portions like other picks.
- A change of title that's repeated with its `Idempotency-Key` shows the sample as it is now, with any
  later title. A key lasts a day, as for any write, and after that the request is a new change.
- No quota stops a change of title. A new title counts toward the member's 400 MB only once it's saved
  with a version, so their present titles can take about 4 MB more.
- A bad title gets 400 even from another member or for an unknown sample, as a bad enlargement does.
