import json
import tasks
import server/scenarios { Reply, TestClient, anonymous }
import ./scene { admin, sign_up, with_server }

with scenarios

// Uploads articles 1 to 6 in biology, from Cell and Gene in turn, and 7 to 10 in history, from
// Past.
fn with_ten_articles(steps: fn(TestClient, TestClient)) {
  with_server(() => {
    keeper = admin()
    for n in 1..=6 {
      _ = scene.upload(keeper, "biology {n}", "biology", if n % 2 == 1 { "Cell" } else { "Gene" })
    }

    for n in 1..=4 { _ = scene.upload(keeper, "history {n}", "history", "Past") }
    steps(keeper, sign_up("ann"))
  })
}

// The body of a new sample that's half biology and half history. `more` has any other members.
fn halves(size: Int, cap: Int, more: Str = "") -> Text {
  `{"title":"T","seed":"1","groups":[`
    + `{"name":"biology","share":1,"criteria":{"fields":["biology"]}},`
    + `{"name":"history","share":1,"criteria":{"fields":["history"]}}],`
    + extent(size, cap, more)[1..]
}

// The body of an enlargement.
fn extent(size: Int, cap: Int, more: Str = "") -> Text {
  "\{\"size\":{size},\"journal_cap\":{cap}{if more.is_empty() { "" } else { "," }}{more}}"
}

// The values of a reply's members, with a dash for each that's left out.
fn values(reply: Reply, names: Str) -> Text {
  expect reply.status() is 200 | 201
  body = json.parse(reply.body)
  names.words().map(name => body.root().get(name).map(it => it.json()) else "-").join(" ")
}

fn refusal(reply: Reply) -> Text { "{reply.status()} {reply.text_at("error")}" }

fn has_fingerprint(reply: Reply, start: Str) -> Bool {
  reply.text_at("fingerprint").starts_with(start)
}

// What a preview has in common with a saved version.
const in_both = "size journal_cap edition drawn gaps fingerprint groups portions"

// Saves a sample of five at cap 2, splits it 1 to 2, and returns its path.
fn split_sample_of_five(ann: TestClient) -> Text {
  id = ann.post("/samples", halves(5, 2)).text_at("sample")
  expect scene.split_in_two(ann, id).status() == 200
  "/samples/{id}"
}

fn portion_sizes(reply: Reply) -> (Int, Int) {
  (reply.int_at("portions.0.drawn"), reply.int_at("portions.1.drawn"))
}

test "a preview of a new sample shows what saving would make, and saves nothing" {
  with_ten_articles((_, ann) => {
    shown = ann.post("/previews", halves(8, 2))
    expect shown.status() == 200 and has_fingerprint(shown, "0e1069b9")
    expect values(shown, "size journal_cap edition drawn added added_bytes") == "8 2 10 6 6 54"
    expect shown.json_at("groups.0") == `{"name":"biology","places":4,"drawn":4}`
    expect shown.int_at("groups.1.places") == 4 and shown.int_at("groups.1.drawn") == 2
    expect shown.int_at("groups.1.shortage.over_cap") == 2
    expect values(shown, "sample version citation portions") == "- - - -"
    expect ann.get("/samples").int_at("samples.size") == 0

    expect anonymous().post("/previews", halves(8, 2)).status() == 401
    expect ann.post("/previews?size=8", halves(8, 2)).status() == 400
    expect values(ann.post("/samples", halves(8, 2)), in_both) == values(shown, in_both)
  })
}

test "a preview of an enlargement shows what it would add, to the sample's owner alone" {
  with_ten_articles((keeper, ann) => {
    path = split_sample_of_five(ann)
    larger = ann.post("{path}/previews", extent(8, 3))
    expect values(larger, "drawn added added_bytes") == "7 2 18" and portion_sizes(larger) == (2, 5)
    same = ann.post("{path}/previews", `{"size": 5}`)
    expect values(same, "journal_cap added added_bytes") == "2 0 0"

    expect refusal(ann.post("{path}/previews", `{"size": 4}`)) == "409 cannot_shrink"
    for other in [sign_up("bo"), keeper] {
      expect other.post("{path}/previews", extent(8, 3)).status() == 403
    }

    expect ann.get(path).int_at("versions.size") == 1
  })
}

test "a preview counts gaps as added, but not their files" {
  with_ten_articles((keeper, ann) => {
    path = split_sample_of_five(ann)
    for id in [9, 8] { _ = scene.withdraw(keeper, id) }
    latest = ann.post("{path}/previews", extent(8, 4))
    expect values(latest, "edition drawn gaps added") == "12 7 1 2"

    earlier = ann.post("{path}/previews", extent(8, 4, `"edition":10`))
    expect values(earlier, "drawn gaps added added_bytes") == "8 2 3 18"
    expect portion_sizes(earlier) == (3, 5) and has_fingerprint(earlier, "ae39f648")

    saved = ann.post("{path}/versions", extent(8, 4, `"edition":10`))
    expect saved.status() == 201 and values(saved, in_both) == values(earlier, in_both)
  })
}

const advised = "largest_full_size limited_by cap_needed"

test "a preview gives the largest full size, the group that limits it and the cap that's needed" {
  with_ten_articles((_, ann) => {
    expect values(ann.post("/previews", halves(8, 2)), advised) == `5 "history" 4`
    expect values(ann.post("/previews", halves(2, 4)), "drawn {advised}") == `2 9 "history" 1`
    expect values(ann.post("/previews", halves(10, 4)), "drawn {advised}") == `9 9 "history" -`
    expect values(ann.post("/previews", halves(2, 4, `"edition":0`)), "drawn {advised}")
      == `0 - "biology" -`
  })
}

test "the advice for an enlargement is never below the sample's size or cap" {
  with_ten_articles((keeper, ann) => {
    path = split_sample_of_five(ann)
    expect values(ann.post("{path}/previews", extent(8, 3)), advised) == `7 "history" 4`
    expect values(ann.post("{path}/previews", `{"size": 5}`), advised) == `5 "history" 2`

    short = "/samples/{ann.post("/samples", halves(8, 2)).text_at("sample")}/previews"
    expect values(ann.post(short, `{"size": 8}`), "added {advised}") == `0 - "history" 4`
    roomy = "/samples/{ann.post("/samples", halves(2, 50)).text_at("sample")}/previews"
    expect values(ann.post(roomy, extent(2, 60)), advised) == `9 "history" 50`

    // Article 9 is in the sample, so its gap fills a place.
    for id in [9, 8] { _ = scene.withdraw(keeper, id) }
    expect values(ann.post("{path}/previews", extent(8, 4)), advised) == `7 "history" -`
    expect values(ann.post("{path}/previews", extent(8, 4, `"edition":10`)), advised)
      == `9 "history" 4`
  })
}

test "a preview is refused just as saving is" {
  with_ten_articles((keeper, ann) => {
    path = split_sample_of_five(ann)
    long_label = "x".repeat(100_000)
    for body in [
      halves(0, 2),
      halves(100_001, 2),
      halves(8, 2, `"edition":11`),
      halves(8, 2, `"sise":1`),
      halves(8, 2).replace(`["history"]`, `["biology"]`),
      halves(8, 2).replace(`"name":"history"`, `"name":"biology"`),
      halves(8, 2).replace(`["history"]`, "[\"{long_label}\"]"),
      halves(8, 2).replace(`["history"]`, "[\"{long_label.repeat(5)}\"]"),
    ] {
      expect refusal(ann.post("/previews", body)) == refusal(ann.post("/samples", body))
    }

    for (caller, target, body) in [
      (anonymous(), path, extent(8, 2)),
      (keeper, path, extent(4, 2, `"edition":11`)),
      (ann, "/samples/other", extent(8, 2)),
      (ann, path, extent(8, 1)),
      (ann, path, extent(4, 2, `"edition":11`)),
      (ann, path, halves(8, 2)),
    ] {
      expect refusal(caller.post("{target}/previews", body))
        == refusal(caller.post("{target}/versions", body))
    }
  })
}

test "a sample that has all of its versions can still be previewed" {
  with_ten_articles((_, ann) => {
    path = split_sample_of_five(ann)
    for size in 6..=104 { _ = ann.post("{path}/versions", extent(size, 2)) }
    expect refusal(ann.post("{path}/versions", extent(105, 4))) == "409 too_many_versions"
    expect values(ann.post("{path}/previews", extent(105, 4)), "drawn added") == "10 4"
  })
}

test "a preview is worked out afresh, stores nothing and leaves its idempotency key unused" {
  with_ten_articles((keeper, ann) => {
    path = split_sample_of_five(ann)
    keyed = ann.with_header("idempotency-key", "k")
    for (target, body) in [("/previews", halves(8, 2)), ("{path}/previews", extent(8, 2))] {
      before = keyed.post(target, body).int_at("edition")
      _ = scene.upload(keeper, target, "law")
      writes = scenarios.count_writes_containing("")
      expect keyed.post(target, body).int_at("edition") == before + 1
      expect scenarios.count_writes_containing("") == writes
    }

    expect keyed.post("/samples", halves(4, 2)).status() == 201
    expect values(keyed.post("/previews", halves(8, 2)), "size") == "8"
  })
}

test "a preview waits for its member's draw, and not for another's" {
  with_ten_articles((_, ann) => {
    (path, bo) = (split_sample_of_five(ann), sign_up("bo"))
    scenarios.set_disk_fault(:slow(1s))  // This stands in for a large sample.
    began = Clock.monotonic()
    replies = tasks.map_index(4, n => {
      if n > 0 { _ = tasks.sleep(100ms) }
      reply = match n {
        0 => ann.post("{path}/versions", extent(8, 4))
        1 => ann.post("{path}/previews", extent(9, 4))
        2 => ann.post("/previews", halves(9, 4))
        else => bo.post("/previews", halves(9, 4))
      }

      (reply.int_at("drawn"), Clock.monotonic() - began >= 1s)
    })

    expect replies == [(8, true), (9, true), (9, true), (9, false)]
  })
}
