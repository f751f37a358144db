# Notes

## Rules that must always hold
1. An enlarged sample contains the smaller one, in the same order.
2. What I cited never changes, even in a later release. Every saved sample still opens and is repeated
   as before, and a version is cited under the title that the sample had when it was saved.
3. The same file is never in my sample twice, or in two portions, and never moves to another portion.
4. A withdrawn article stays in my sample as a named gap. Nothing takes its place, and its file is
   no longer given out, unless a curator's upload brings it back and names the article that it corrects.
5. The same request on the same edition of the corpus draws the same files in the same order. A title
   has no effect on which articles are drawn, or on their portions.
6. Each group gets its share of the places, to within one, and no journal goes over the cap.
7. A place is left empty only if no article could fill it. I'm told why, with no file counted twice.
8. Only curators change the corpus, and only I enlarge or split my sample, or change its title.
9. No name in my query is silently ignored.
10. A preview changes nothing. Saving the same request on its edition gives just what it showed,
    unless the sample has changed or an article has been withdrawn since.
11. The size and the cap that a preview advises are full, and no larger size or lower cap is.
12. With `refuse` or `trim`, I never get a version with an empty place.
13. Once I've replaced the admin's password, the old one gives nobody any power over the corpus.

## Other rules
### Accounts
- Accounts are never deleted, and neither are samples, since they may have been cited.
- `ADMIN_NAME` is matched without regard to case. One of the two settings without the other, a name
  that no member could have, or a former admin's name changes nothing and logs a warning.
- A server with no accounts doesn't start if `ADMIN_NAME` is set and that admin can't be made, since a
  stranger could then take the name. No server starts if it can't save a change of admin or password.

### Articles
- Reuse terms are only a label to select by. They don't limit which members may download a file.
- Withdrawing an article again keeps the first reason. A download that had already begun may still finish.

### Samples
- A draw never goes back on a pick. So an earlier place may use up a journal that a later group
  needed, even where another choice would have filled both.
- A shortage names a journal as its first article spelled it.
- An enlargement at the same size fills empty places, and is refused if it can't fill any.
- A split covers every version of the sample, and gaps are dealt into portions like other picks.
- No quota stops a change of title. A new title counts toward the member's 400 MB only once it's saved
  with a version, so their present titles can take about 4 MB more.

### Requests
- A member's draws, enlargements, splits, changes of title and previews run one at a time. One that
  has waited two minutes for its turn is refused with 429, and can be sent again.
- A write that's repeated with its `Idempotency-Key` shows its article, sample or version as that is
  now, with any later correction, title, gaps or portions. The version is the one that the first reply
  showed, even if `if_short` would now trim it differently, or refuse it. Only an upload gets its first
  reply unchanged, even if the article has been withdrawn since.
- A key lasts a day, and after that the request is a new write. A preview ignores any key, even one
  that's empty, or that another request has used.
- A query's unknown name is refused before the caller is checked. An empty one, as in `?=test`, is
  refused with no `field`. `/healthz` takes any query.
- A bad title or enlargement gets 400 even from another member, or for an unknown sample. An `if_short`
  of null is bad, like any other value that isn't one of its three.
