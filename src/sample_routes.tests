import server/scenarios { anonymous }
import ./scene { admin, ask, sign_up, stock, with_server }

with scenarios

test "a sample is drawn in its target proportions, and the same request draws it again" {
  with_server(() => {
    (keeper, ann, bo) = (admin(), sign_up("ann"), sign_up("bo"))
    stock(keeper, 1, 6, "biology")
    stock(keeper, 7, 10, "history")

    first = ask(ann, 6)
    expect first.status() == 201 and first.int_at("drawn") == 6 and first.int_at("edition") == 10
    expect first.int_at("groups.0.drawn") == 4 and first.int_at("groups.1.drawn") == 2
    expect first.text_at("citation").contains(first.text_at("fingerprint"))
    expect ask(bo, 6).text_at("fingerprint") == first.text_at("fingerprint")
    expect ask(bo, 6, seed: "other").text_at("fingerprint") != first.text_at("fingerprint")

    // The corpus moves on, but its earlier edition can still be drawn from.
    for id in 1..4 { _ = scene.withdraw(keeper, id) }
    stock(keeper, 11, 14, "biology")
    expect ask(bo, 6).text_at("fingerprint") != first.text_at("fingerprint")
    expect ask(bo, 6, edition: 10).text_at("fingerprint") == first.text_at("fingerprint")
  })
}

test "a request that makes no sense is refused" {
  with_server(() => {
    ann = sign_up("ann")
    expect ask(anonymous(), 1).status() == 401
    for size in [0, -1, 100_001] { expect ask(ann, size).status() == 400 }
    expect ask(ann, 1, journal_cap: 0).status() == 400
    expect ask(ann, 1, edition: 1).text_at("error") == "no_such_edition"

    start = `{"title":"T","seed":"s","size":1,"journal_cap":1,"groups":`
    for groups in [
      `[]}`,
      `[{"name":"a","share":0}]}`,
      `[{"name":"a","share":1,"criteria":{"field":"x"}}]}`,
      `[{"name":"a","share":1,"criteria":{"from_year":2001,"to_year":2000}}]}`,
    ] {
      expect ann.post("/samples", start + groups).status() == 400
    }

    overlapping = ann.post("/samples", start + `[{"name":"a","share":1},{"name":"b","share":1}]}`)
    expect overlapping.text_at("message") == "an article could be in both groups[0] and groups[1]"
  })
}

test "a shortage is explained, and no other group takes the empty places" {
  with_server(() => {
    (keeper, ann) = (admin(), sign_up("ann"))
    stock(keeper, 1, 9, "biology")
    for journal in ["Past", "PAST", " past"] {
      _ = scene.upload(keeper, "in {journal}", "history", journal)
    }

    _ = scene.upload(keeper, "closed", "history", terms: "reserved")
    _ = scene.withdraw(keeper, scene.upload(keeper, "forged", "history").int_at("id"))

    short = ask(ann, 9, journal_cap: 1)
    expect short.int_at("size") == 9 and short.int_at("drawn") == 7
    expect short.json_at("groups.0") == `{"name":"bio","places":6,"drawn":6}`
    expect short.json_at("groups.1.shortage")
      == `{"empty_places":2,"excluded":1,"withdrawn":1,"same_file":0,`
        + `"over_cap":2,"capped_journals":[{"journal":"past","passed_over":2}]}`

    expect ask(ann, 3, edition: 9).text_at("groups.1.explanation")
      == "1 place is empty. The corpus has no other articles in this group."
  })
}
