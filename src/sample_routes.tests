import tasks
import server/scenarios { TestClient, anonymous }
import ./made_up
import ./plan { Plan }
import ./sample { Extent }
import ./scene { admin, article_ids, ask, checksums, sign_up, stock, with_key, with_server }

with scenarios

test "a sample is drawn in its target proportions, and the same request draws it again" {
  with_server(() => {
    (keeper, ann, bo) = (admin(), sign_up("ann"), sign_up("bo"))
    stock(keeper, 1, 6, "biology")
    stock(keeper, 7, 10, "history")

    first = ask(ann, 6)
    expect first.status() == 201 and first.int_at("drawn") == 6 and first.int_at("edition") == 10
    expect first.int_at("groups.0.drawn") == 4 and first.int_at("groups.1.drawn") == 2
    expect first.text_at("citation").contains(first.text_at("fingerprint"))
    expect ask(bo, 6).text_at("fingerprint") == first.text_at("fingerprint")
    expect ask(bo, 6, seed: "other").text_at("fingerprint") != first.text_at("fingerprint")

    // The corpus moves on, but its earlier edition can still be drawn from.
    for id in 1..4 { _ = scene.withdraw(keeper, id) }
    stock(keeper, 11, 14, "biology")
    expect ask(bo, 6).text_at("fingerprint") != first.text_at("fingerprint")
    expect ask(bo, 6, edition: 10).text_at("fingerprint") == first.text_at("fingerprint")
  })
}

test "a request that makes no sense is refused" {
  with_server(() => {
    ann = sign_up("ann")
    expect ask(anonymous(), 1).status() == 401
    for size in [0, -1, 100_001] { expect ask(ann, size).status() == 400 }
    expect ask(ann, 1, journal_cap: 0).status() == 400
    expect ask(ann, 1, edition: 1).text_at("error") == "no_such_edition"

    start = `{"title":"T","seed":"s","size":1,"journal_cap":1,"groups":`
    for groups in [
      `[]}`,
      `[{"name":"a","share":0}]}`,
      `[{"name":"a","share":1,"criteria":{"field":"x"}}]}`,
      `[{"name":"a","share":1,"criteria":{"from_year":2001,"to_year":2000}}]}`,
    ] {
      expect ann.post("/samples", start + groups).status() == 400
    }

    overlapping = ann.post("/samples", start + `[{"name":"a","share":1},{"name":"b","share":1}]}`)
    expect overlapping.text_at("message") == "an article could be in both groups[0] and groups[1]"
  })
}

test "a shortage is explained, and no other group takes the empty places" {
  with_server(() => {
    (keeper, ann) = (admin(), sign_up("ann"))
    stock(keeper, 1, 9, "biology")
    for journal in ["Past", "PAST", " past"] {
      _ = scene.upload(keeper, "in {journal}", "history", journal)
    }

    _ = scene.upload(keeper, "closed", "history", terms: "reserved")
    _ = scene.withdraw(keeper, scene.upload(keeper, "forged", "history").int_at("id"))

    short = ask(ann, 9, journal_cap: 1)
    expect short.int_at("size") == 9 and short.int_at("drawn") == 7
    expect short.json_at("groups.0") == `{"name":"bio","places":6,"drawn":6}`
    expect short.json_at("groups.1.shortage")
      == `{"empty_places":2,"excluded":1,"withdrawn":1,"same_file":0,`
        + `"over_cap":2,"capped_journals":[{"journal":"Past","passed_over":2}],`
        + `"explanation":"2 places are empty. This group's other articles can't be drawn: `
        + `2 from journals that have reached the cap, 1 outside the criteria in \"only\", 1 withdrawn."}`

    expect ask(ann, 3, edition: 9).text_at("groups.1.shortage.explanation")
      == "1 place is empty. Edition 9 of the corpus has no other articles in this group."
  })
}

test "an enlarged sample contains the smaller one, and equals one that was large from the start" {
  with_server(() => {
    (keeper, ann) = (admin(), sign_up("ann"))
    stock(keeper, 1, 8, "biology")
    stock(keeper, 9, 12, "history")
    small = ask(ann, 4)
    first_files = checksums(small)

    large = scene.enlarge(ann, small.text_at("sample"), 9)
    expect large.status() == 201 and large.int_at("version") == 2 and large.int_at("drawn") == 9
    expect checksums(large) == first_files + checksums(large, "since=1")
    expect checksums(small) == first_files and ann.get(scene.path_of(small)).body == small.body
    expect large.text_at("fingerprint") == ask(ann, 9).text_at("fingerprint")
  })
}

test "an enlargement fills empty places from new uploads or a higher cap, but never a gap" {
  with_server(() => {
    (keeper, ann) = (admin(), sign_up("ann"))
    _ = scene.upload(keeper, "forged", "history", "Past")
    id = ask(ann, 6, journal_cap: 1).text_at("sample")
    _ = scene.withdraw(keeper, 1)

    // One has the gap's file, and the other its journal.
    _ = scene.upload(keeper, "forged", "history", "Present", corrects: "1")
    _ = scene.upload(keeper, "honest", "history", "Past")
    expect scene.enlarge(ann, id, 6).text_at("error") == "nothing_to_add"

    stock(keeper, 1, 1, "biology")
    second = scene.enlarge(ann, id, 6)
    expect second.int_at("drawn") == 2 and second.int_at("gaps") == 1
    expect second.int_at("groups.1.shortage.same_file") == 1
      and second.int_at("groups.1.shortage.over_cap") == 1

    // Now history has both of its places, though one is a gap and another article is left.
    _ = scene.upload(keeper, "spare", "history", "Past")
    third = scene.enlarge(ann, id, 6, journal_cap: 9)
    expect third.json_at("groups.1") == `{"name":"hist","places":2,"drawn":2}`
    expect checksums(third).starts_with("# withdrawn: ") and third.int_at("drawn") == 3
  })
}

test "an enlargement that names an earlier edition draws just what that edition had" {
  with_server(() => {
    (keeper, ann) = (admin(), sign_up("ann"))
    stock(keeper, 1, 3, "biology")
    _ = scene.withdraw(keeper, 1)  // This makes edition 4.
    _ = scene.withdraw(keeper, 2)
    stock(keeper, 6, 6, "biology")
    _ = scene.withdraw(keeper, 3)
    id = ask(ann, 3).text_at("sample")  // It has article 6 alone.
    stock(keeper, 8, 8, "biology")

    second = scene.enlarge(ann, id, 9, edition: 4)
    expect second.int_at("edition") == 4 and article_ids(second, "since=1").sorted() == [2, 3]
    expect second.int_at("drawn") == 3 and second.int_at("gaps") == 2
    expect second.int_at("groups.0.shortage.withdrawn") == 1

    expect scene.enlarge(ann, id, 9, edition: 7).text_at("error") == "nothing_to_add"
    expect scene.enlarge(ann, id, 9, edition: 9).text_at("error") == "no_such_edition"
    expect article_ids(scene.enlarge(ann, id, 9), "since=2") == [8]
  })
}

// Follows README.md's way to repeat a sample, and returns the last version of the new one.
fn repeat(colleague: TestClient, id: Str) -> scenarios.Reply {
  shown = colleague.get("/samples/{id}")
  extent_of = List.filled_by(shown.int_at("versions.size"), at => {
    cited = colleague.get("/samples/{id}/versions/{at + 1}")
    ["size", "journal_cap", "edition"].map(name => "\"{name}\":{cited.int_at(name)}").join(",")
  })

  members = shown.json_at("recipe").trim_prefix("\{")
  var again = colleague.post("/samples", "\{\"title\":\"Again\",{extent_of[0]},{members}")
  expect again.status() == 201
  for extent in extent_of[1..] {
    again = colleague.post("/samples/{again.text_at("sample")}/versions", "\{{extent}}")
  }

  again
}

test "a colleague repeats a sample that grew while the corpus changed" {
  with_server(() => {
    (keeper, ann, bo) = (admin(), sign_up("ann"), sign_up("bo"))
    for n in 1..=3 { _ = scene.upload(keeper, "old {n}", "history", "Past") }
    id = ask(ann, 6, journal_cap: 1).text_at("sample")
    stock(keeper, 4, 9, "biology")
    expect scene.enlarge(ann, id, 6).int_at("drawn") == 5
    for article in 1..=6 { _ = scene.withdraw(keeper, article) }
    expect scene.enlarge(ann, id, 7, journal_cap: 2, edition: 9).int_at("drawn") == 7
    stock(keeper, 10, 12, "history")
    last = scene.enlarge(ann, id, 9)
    stock(keeper, 13, 15, "biology")

    again = repeat(bo, id)
    expect again.int_at("version") == 4 and checksums(again) == checksums(last)
    expect again.text_at("fingerprint") == last.text_at("fingerprint")

    // The last version's settings alone wouldn't have done.
    at_once = ask(bo, 9, journal_cap: 2, edition: last.int_at("edition"))
    expect at_once.text_at("fingerprint") != last.text_at("fingerprint")
  })
}

// Asks for 200 groups, and leaves out all that has a default.
fn ask_with_long_labels(researcher: TestClient, labels: Size) -> scenarios.Reply {
  groups = List.filled_by(200, group => {
    fields = List.filled_by(labels, n => "{group} {n}".pad_start(120, 'x'))
    criteria = json.object().put("fields", fields)
    json.object().put("name", "{group}").put("share", 1).object("criteria", criteria).finish()
  })

  start = `{"title":"T","seed":"s","size":1,"journal_cap":1,"groups":[`
  researcher.post("/samples", start + groups.join(",") + "]}")
}

test "a long recipe can be sent again, though it's longer as it's shown" {
  with_server(() => {
    ann = sign_up("ann")
    expect repeat(ann, ask_with_long_labels(ann, each(2, 3)).text_at("sample")).status() == 201
    expect ask_with_long_labels(ann, 4).text_at("error") == "recipe_too_long"
  })
}

test "only its owner enlarges a sample, and it never shrinks" {
  with_server(() => {
    (keeper, ann) = (admin(), sign_up("ann"))
    id = ask(ann, 4, journal_cap: 2).text_at("sample")
    expect scene.enlarge(keeper, id, 5).status() == 403
    expect scene.enlarge(ann, "other", 5).status() == 404
    expect scene.enlarge(ann, id, 3).text_at("error") == "cannot_shrink"
    expect scene.enlarge(ann, id, 5, journal_cap: 1).text_at("error") == "cannot_shrink"

    keyed = with_key(ann, "k")
    second = scene.enlarge(keyed, id, 5)
    for size in 6..=103 { expect scene.enlarge(ann, id, size).status() == 201 }
    expect scene.enlarge(ann, id, 104).text_at("error") == "too_many_versions"
    expect scene.enlarge(keyed, id, 5).body == second.body
  })
}

test "enlargements and a withdrawal at the same time lose nothing and repeat nothing" {
  with_server(() => {
    (keeper, ann) = (admin(), sign_up("ann"))
    stock(keeper, 1, 6, "biology")
    small = ask(ann, 1)
    id = small.text_at("sample")
    first = ann.get("{scene.path_of(small)}/manifest").int_at("entries.0.article.id")

    replies = simulate(only: [], () => tasks.map_index(4, n => {
      if n == 0 { scene.withdraw(keeper, first) } else { scene.enlarge(ann, id, 3 * n) }
    }))

    expect replies[0].status() == 200 and replies[1..].all(it => it.status() is 201 | 409)
    saved = replies[1..].filter(it => it.status() == 201).sorted_by(it => it.int_at("version"))
    expect saved.size > 0 and ann.get("/samples/{id}").int_at("versions.size") == 1 + saved.size
    var earlier = checksums(small)
    expect earlier.starts_with("# withdrawn: ")
    for version in saved {
      files = checksums(version)
      expect files.starts_with(earlier) and files.lines().size == version.int_at("size") * 2 / 3
      earlier = files
    }
  })
}

test "each file is in one portion, and stays there through a withdrawal and an enlargement" {
  with_server(() => {
    (keeper, ann) = (admin(), sign_up("ann"))
    stock(keeper, 1, 8, "biology")
    stock(keeper, 9, 12, "history")
    id = ask(ann, 6).text_at("sample")
    small = scene.split_in_two(ann, id)
    expect small.int_at("portions.0.drawn") == 2 and small.int_at("portions.1.drawn") == 4
    (pilot, rest) = (checksums(small, "portion=pilot"), checksums(small, "portion=main"))

    listed = ann.get("{scene.path_of(small)}/manifest?portion=pilot")
    expect listed.text_at("entries.0.portion") == "pilot"
    _ = scene.withdraw(keeper, listed.int_at("entries.0.article.id"))
    large = scene.enlarge(ann, id, 9)
    expect large.int_at("portions.0.drawn") == 3 and large.int_at("portions.1.drawn") == 6

    (large_pilot, large_rest) =
      (checksums(large, "portion=pilot"), checksums(large, "portion=main"))
    expect large_pilot == "# withdrawn: " + pilot + checksums(large, "portion=pilot&since=1")
    expect large_rest.starts_with(rest)
    expect (large_pilot + large_rest).lines().sorted() == checksums(large).lines().sorted()

    // A colleague who draws it again at its final size gets the same portions.
    again = scene.split_in_two(keeper, ask(keeper, 9, edition: 12).text_at("sample"))
    expect checksums(again, "portion=pilot") == large_pilot
  })
}

test "a sample is split just one way, by its owner" {
  with_server(() => {
    (keeper, ann) = (admin(), sign_up("ann"))
    saved = ask(ann, 3)
    (id, path) = (saved.text_at("sample"), "{scene.path_of(saved)}/checksums")
    expect ann.get("{path}?portion=pilot").status() == 400
    expect scene.split_in_two(keeper, id).status() == 403
    expect scene.split_in_two(ann, id, "pilot").status() == 400

    for _ in 0..2 { expect scene.split_in_two(ann, id).status() == 200 }
    expect scene.split_in_two(ann, id, "other").text_at("error") == "already_split"
    expect ann.get("{path}?portion=pilot").status() == 200
    for name in ["other", ""] { expect ann.get("{path}?portion={name}").status() == 400 }
  })
}

test "splitting a sample the same way again doesn't write it again" {
  with_server(() => {
    ann = sign_up("ann")
    id = ask(ann, 3).text_at("sample")
    first = scene.split_in_two(ann, id)
    writes = scenarios.count_writes_containing("Hedging")
    expect scene.split_in_two(ann, id).body == first.body
    expect writes > 0 and scenarios.count_writes_containing("Hedging") == writes
  })
}

test "a long reply isn't stored for its idempotency key, and a repeat still gets all of it" {
  with_server(() => {
    ann = with_key(sign_up("ann"), "k")
    first = ask_with_long_labels(ann, 1)
    expect first.status() == 201 and first.body.size > 5_000
    again = ask_with_long_labels(ann, 1)
    expect again.status() == 201 and again.body == first.body
    expect again.header("x-already-done") == "1"
    expect scenarios.count_writes_containing("corpus has no other articles") == 0
  })
}

test "a repeat shows its own version, with the gaps that it has now" {
  with_server(() => {
    (keeper, ann) = (admin(), sign_up("ann"))
    stock(keeper, 1, 1, "biology")
    keyed = with_key(ann, "k")
    first = ask(keyed, 3)
    expect scene.enlarge(ann, first.text_at("sample"), 6).status() == 201
    expect scene.withdraw(keeper, 1).status() == 200
    expect ask(keyed, 3).body == first.body.replace(`"gaps":0`, `"gaps":1`)
    expect ask(keyed, 4).text_at("error") == "key_reused"
  })
}

test "one member's many requests don't all go ahead of another's" {
  with_server(() => {
    (ann, bo) = (sign_up("ann"), sign_up("bo"))
    scenarios.set_disk_fault(:slow(1s))  // This stands in for a large sample.
    ids = tasks.map_index(9, n => {
      if n < 8 { return ask(ann, 3).text_at("sample") }
      _ = tasks.sleep(100ms)
      ask(bo, 3).text_at("sample")
    })

    // Ids are in the order that the samples were saved.
    expect ids.count(id => id < ids[8]) == 1
  })
}

// Turns keep requests from getting here, but a sample mustn't depend on that.
test "a draft is refused if the sample has been enlarged since" {
  var sample = made_up.sample_of("ann", [made_up.pick(1)])
  draft = Plan(State {}.articles, sample, Extent { size: 3, journal_cap: 1, edition: 0 }).draft
  check_follows(sample, draft)
  made_up.grow(edit sample, [made_up.pick(2)])
  expect check_follows(sample, draft) fails error.Error { status: 409, .. }
}
