import server/store

test "a name finds its own journal, or else the earliest that it loosely matches" {
  var ids: JournalIds = store.Table()
  for (key, id) in [("a  b", 7), ("a b", 9), ("a\u{a0}b", 3)] { ids.insert(key, id) }
  expect ["A B", "a  b ", "a   b", "ab"].map(name => find_journal(ids, name)) == [9, 7, 3, none]
}
