import json
import tasks
import server/scenarios { Reply, TestClient, anonymous }
import ./scene { admin, refusal, sign_up, with_key, with_server }

with scenarios

// Uploads articles 1 to 6 in biology, from Cell and Gene in turn, and 7 to 10 in history, from
// Past.
fn with_ten_articles(steps: fn(TestClient, TestClient)) {
  with_server(() => {
    keeper = admin()
    for n in 1..=6 {
      _ = scene.upload(keeper, "biology {n}", "biology", if n % 2 == 1 { "Cell" } else { "Gene" })
    }

    for n in 1..=4 { _ = scene.upload(keeper, "history {n}", "history", "Past") }
    steps(keeper, sign_up("ann"))
  })
}

// The body of a new sample that's half biology and half history. `more` has any other members.
fn halves(size: Int, cap: Int, more: Str = "") -> Text {
  `{"title":"T","seed":"1","groups":[`
    + `{"name":"biology","share":1,"criteria":{"fields":["biology"]}},`
    + `{"name":"history","share":1,"criteria":{"fields":["history"]}}],`
    + extent(size, cap, more)[1..]
}

// The body of an enlargement.
fn extent(size: Int, cap: Int, more: Str = "") -> Text {
  "\{\"size\":{size},\"journal_cap\":{cap}{if more.is_empty() { "" } else { "," }}{more}}"
}

// The values of a reply's members, with a dash for each that's left out.
fn values(reply: Reply, names: Str) -> Text {
  expect reply.status() is 200 | 201
  body = json.parse(reply.body)
  names.words().map(name => body.root().get(name).map(it => it.json()) else "-").join(" ")
}

fn has_fingerprint(reply: Reply, start: Str) -> Bool {
  reply.text_at("fingerprint").starts_with(start)
}

// What a preview has in common with a saved version.
const in_both = "size journal_cap edition drawn gaps fingerprint groups portions"

// Saves a sample of five at cap 2, splits it 1 to 2, and returns its path.
fn split_sample_of_five(ann: TestClient) -> Text {
  id = ann.post("/samples", halves(5, 2)).text_at("sample")
  expect scene.split_in_two(ann, id).status() == 200
  "/samples/{id}"
}

fn portion_sizes(reply: Reply) -> (Int, Int) {
  (reply.int_at("portions.0.drawn"), reply.int_at("portions.1.drawn"))
}

test "a preview of a new sample shows what saving would make, and saves nothing" {
  with_ten_articles((_, ann) => {
    shown = ann.post("/previews", halves(8, 2))
    expect shown.status() == 200 and has_fingerprint(shown, "0e1069b9")
    expect values(shown, "size journal_cap edition drawn added added_bytes") == "8 2 10 6 6 54"
    expect shown.json_at("groups.0") == `{"name":"biology","places":4,"drawn":4}`
    expect shown.int_at("groups.1.places") == 4 and shown.int_at("groups.1.drawn") == 2
    expect shown.int_at("groups.1.shortage.over_cap") == 2
    expect values(shown, "sample version citation portions") == "- - - -"
    expect ann.get("/samples").int_at("samples.size") == 0

    expect anonymous().post("/previews", halves(8, 2)).status() == 401
    expect ann.post("/previews?size=8", halves(8, 2)).status() == 400
    expect values(ann.post("/samples", halves(8, 2)), in_both) == values(shown, in_both)
  })
}

test "a preview of an enlargement shows what it would add, to the sample's owner alone" {
  with_ten_articles((keeper, ann) => {
    path = split_sample_of_five(ann)
    larger = ann.post("{path}/previews", extent(8, 3))
    expect values(larger, "drawn added added_bytes") == "7 2 18" and portion_sizes(larger) == (2, 5)
    same = ann.post("{path}/previews", `{"size": 5}`)
    expect values(same, "journal_cap added added_bytes") == "2 0 0"

    expect refusal(ann.post("{path}/previews", `{"size": 4}`)) == "409 cannot_shrink"
    for other in [sign_up("bo"), keeper] {
      expect other.post("{path}/previews", extent(8, 3)).status() == 403
    }

    expect ann.get(path).int_at("versions.size") == 1
  })
}

test "a preview counts gaps as added, but not their files" {
  with_ten_articles((keeper, ann) => {
    path = split_sample_of_five(ann)
    for id in [9, 8] { _ = scene.withdraw(keeper, id) }
    latest = ann.post("{path}/previews", extent(8, 4))
    expect values(latest, "edition drawn gaps added") == "12 7 1 2"

    earlier = ann.post("{path}/previews", extent(8, 4, `"edition":10`))
    expect values(earlier, "drawn gaps added added_bytes") == "8 2 3 18"
    expect portion_sizes(earlier) == (3, 5) and has_fingerprint(earlier, "ae39f648")

    saved = ann.post("{path}/versions", extent(8, 4, refuse + `,"edition":10`))
    expect saved.status() == 201 and values(saved, in_both) == values(earlier, in_both)
  })
}

const advised = "largest_full_size limited_by cap_needed"

test "a preview gives the largest full size, the group that limits it and the cap that's needed" {
  with_ten_articles((_, ann) => {
    expect values(ann.post("/previews", halves(8, 2)), advised) == `5 "history" 4`
    expect values(ann.post("/previews", halves(2, 4)), "drawn {advised}") == `2 9 "history" 1`
    expect values(ann.post("/previews", halves(10, 4)), "drawn {advised}") == `9 9 "history" -`
    expect values(ann.post("/previews", halves(2, 4, `"edition":0`)), "drawn {advised}")
      == `0 - "biology" -`
  })
}

test "the advice for an enlargement is never below the sample's size or cap" {
  with_ten_articles((keeper, ann) => {
    path = split_sample_of_five(ann)
    expect values(ann.post("{path}/previews", extent(8, 3)), advised) == `7 "history" 4`
    expect values(ann.post("{path}/previews", `{"size": 5}`), advised) == `5 "history" 2`

    short = "/samples/{ann.post("/samples", halves(8, 2)).text_at("sample")}/previews"
    expect values(ann.post(short, `{"size": 8}`), "added {advised}") == `0 - "history" 4`
    roomy = "/samples/{ann.post("/samples", halves(2, 50)).text_at("sample")}/previews"
    expect values(ann.post(roomy, extent(2, 60)), advised) == `9 "history" 50`

    // Article 9 is in the sample, so its gap fills a place.
    for id in [9, 8] { _ = scene.withdraw(keeper, id) }
    expect values(ann.post("{path}/previews", extent(8, 4)), advised) == `7 "history" -`
    expect values(ann.post("{path}/previews", extent(8, 4, `"edition":10`)), advised)
      == `9 "history" 4`
  })
}

test "a preview is refused just as saving is" {
  with_ten_articles((keeper, ann) => {
    path = split_sample_of_five(ann)
    long_label = "x".repeat(100_000)
    for body in [
      halves(0, 2),
      halves(100_001, 2),
      halves(8, 2, `"edition":11`),
      halves(8, 2, `"sise":1`),
      halves(8, 2).replace(`["history"]`, `["biology"]`),
      halves(8, 2).replace(`"name":"history"`, `"name":"biology"`),
      halves(8, 2).replace(`["history"]`, "[\"{long_label}\"]"),
      halves(8, 2).replace(`["history"]`, "[\"{long_label.repeat(5)}\"]"),
    ] {
      expect refusal(ann.post("/previews", body)) == refusal(ann.post("/samples", body))
    }

    for (caller, target, body) in [
      (anonymous(), path, extent(8, 2)),
      (keeper, path, extent(4, 2, `"edition":11`)),
      (ann, "/samples/other", extent(8, 2)),
      (ann, path, extent(8, 1)),
      (ann, path, extent(4, 2, `"edition":11`)),
      (ann, path, halves(8, 2)),
    ] {
      expect refusal(caller.post("{target}/previews", body))
        == refusal(caller.post("{target}/versions", body))
    }
  })
}

test "a sample that has all of its versions can still be previewed" {
  with_ten_articles((_, ann) => {
    path = split_sample_of_five(ann)
    for size in 6..=104 { _ = ann.post("{path}/versions", extent(size, 2)) }
    expect refusal(ann.post("{path}/versions", extent(105, 4))) == "409 too_many_versions"
    expect values(ann.post("{path}/previews", extent(105, 4)), "drawn added") == "10 4"
  })
}

test "a member who has used their quota can still preview" {
  set_time_limit(120s)
  with_ten_articles((_, ann) => {
    for _ in 0..1_000 { expect ann.post("/samples", halves(1, 1)).status() == 201 }
    expect ann.post("/samples", halves(1, 1)).contains("You may keep 1,000 samples")
    expect values(ann.post("/previews", halves(1, 1)), "added") == "1"
  })
}

test "a preview is worked out afresh, stores nothing and leaves its idempotency key unused" {
  with_ten_articles((keeper, ann) => {
    path = split_sample_of_five(ann)
    keyed = with_key(ann, "k")
    for (target, body) in [("/previews", halves(8, 2)), ("{path}/previews", extent(8, 2))] {
      before = keyed.post(target, body).int_at("edition")
      _ = scene.upload(keeper, target, "law")
      writes = scenarios.count_writes_containing("")
      expect keyed.post(target, body).int_at("edition") == before + 1
      expect scenarios.count_writes_containing("") == writes
    }

    expect keyed.post("/samples", halves(4, 2)).status() == 201
    expect values(keyed.post("/previews", halves(8, 2)), "size") == "8"
  })
}

test "a preview waits for its member's draw, and not for another's" {
  with_ten_articles((_, ann) => {
    (path, bo) = (split_sample_of_five(ann), sign_up("bo"))
    scenarios.set_disk_fault(:slow(1s))  // This stands in for a large sample.
    began = Clock.monotonic()
    replies = tasks.map_index(4, n => {
      if n > 0 { _ = tasks.sleep(100ms) }
      reply = match n {
        0 => ann.post("{path}/versions", extent(8, 4))
        1 => ann.post("{path}/previews", extent(9, 4))
        2 => ann.post("/previews", halves(9, 4))
        else => bo.post("/previews", halves(9, 4))
      }

      (reply.int_at("drawn"), Clock.monotonic() - began >= 1s)
    })

    expect replies == [(8, true), (9, true), (9, true), (9, false)]
  })
}

const refuse = `"if_short":"refuse"`
const trim = `"if_short":"trim"`

test "a new sample that would be short is refused or trimmed, as it asks" {
  with_ten_articles((_, ann) => {
    for target in ["/previews", "/samples"] {
      for other in [
        `"maybe"`,
        `"Trim"`,
        `""`,
        "null",
        "1",
        `["trim"]`,
        `{"trim":null}`,
        `{"trim":[]}`,
      ] {
        expect ann.post(target, halves(8, 2, `"if_short":` + other)).status() == 400
      }

      expect refusal(ann.post(target, halves(8, 2, refuse))) == "409 would_be_short"
      expect refusal(ann.post(target, halves(8, 2, trim + `,"edition":0`))) == "409 would_be_short"
    }

    shown = ann.post("/previews", halves(8, 2, trim))
    expect values(shown, "size added {advised}") == `5 5 5 "history" 4`
    saved = ann.post("/samples", halves(8, 2, trim))
    expect saved.status() == 201 and values(saved, in_both) == values(shown, in_both)
    expect has_fingerprint(saved, "a5f74a24") and ann.get("/samples").int_at("samples.size") == 1
    expect scene.article_ids(saved) == [3, 9, 2, 7, 5]

    // It's just what asking for that size would have saved, and the next request may be short.
    expect values(ann.post("/samples", halves(5, 2)), in_both) == values(saved, in_both)
    expect not ann.get("/samples/{saved.text_at("sample")}").contains("if_short")
    expect values(scene.enlarge(ann, saved.text_at("sample"), 8), "size drawn") == "8 6"
  })
}

test "a size that's full is left as it is, and so is a short one that's allowed" {
  with_ten_articles((_, ann) => {
    for (size, if_short) in [(4, trim), (5, trim), (5, refuse), (8, `"if_short":"allow"`)] {
      expect values(ann.post("/samples", halves(size, 2, if_short)), in_both)
        == values(ann.post("/samples", halves(size, 2)), in_both)
    }
  })
}

test "an enlargement is refused for shrinking, then for being short, then for adding nothing" {
  with_ten_articles((_, ann) => {
    full = split_sample_of_five(ann)
    expect refusal(ann.post("{full}/versions", `{"size": 8, "if_short": "trim"}`))
      == "409 nothing_to_add"
    expect values(ann.post("{full}/previews", extent(8, 2, trim)), "size added") == "5 0"
    expect refusal(ann.post("{full}/versions", extent(5, 2, refuse))) == "409 nothing_to_add"

    short = "/samples/{ann.post("/samples", halves(8, 2)).text_at("sample")}"
    for target in ["{short}/previews", "{short}/versions"] {
      expect ann.post(target, extent(8, 2, `"if_short":"maybe"`)).status() == 400
      for if_short in [refuse, trim] {
        expect refusal(ann.post(target, extent(7, 2, if_short))) == "409 cannot_shrink"
        expect refusal(ann.post(target, extent(8, 1, if_short))) == "409 cannot_shrink"
        expect refusal(ann.post(target, extent(8, 2, if_short))) == "409 would_be_short"
      }
    }

    for path in [full, short] { expect ann.get(path).int_at("versions.size") == 1 }
  })
}

test "a sample with empty places is only trimmed to a size that fills them" {
  with_ten_articles((_, ann) => {
    first = ann.post("/samples", halves(8, 2))
    expect has_fingerprint(first, "0e1069b9")
    path = "/samples/{first.text_at("sample")}/versions"
    expect refusal(ann.post(path, extent(10, 3, trim))) == "409 would_be_short"
    second = ann.post(path, extent(10, 4, trim))
    expect second.status() == 201 and values(second, "version size drawn") == "2 9 9"
    expect has_fingerprint(second, "7e6f159c")

    // That may be the size that it already has.
    id = ann.post("/samples", halves(9, 2)).text_at("sample")
    expect values(ann.post("/samples/{id}/versions", extent(10, 4, trim)), "size drawn") == "9 9"
  })
}

test "a save that's sent again shows its first version, though it would now be trimmed differently" {
  with_ten_articles((keeper, ann) => {
    for id in [9, 8] { _ = scene.withdraw(keeper, id) }
    (keyed, body) = (with_key(ann, "k"), halves(8, 2, trim))
    first = keyed.post("/samples", body)
    expect first.int_at("size") == 5 and has_fingerprint(first, "066543bf")

    _ = scene.upload(keeper, "history 5", "history", "Annals")
    expect keyed.post("/previews", body).int_at("size") == 7
    expect keyed.post("/samples", body).body == first.body
    scenarios.kill()
    scenarios.start([])
    expect keyed.post("/samples", body).body == first.body

    repeated = sign_up("bo").post("/samples", halves(5, 2, `"edition":12`))
    expect repeated.text_at("fingerprint") == first.text_at("fingerprint")
  })
}

test "a save that's sent again shows its first version, though it would now be refused" {
  with_ten_articles((keeper, ann) => {
    if_short = each(refuse, trim)
    (new, larger) = (with_key(ann, "a"), with_key(ann, "b"))

    // A refusal doesn't use up the key.
    expect refusal(new.post("/samples", halves(8, 2, refuse))) == "409 would_be_short"
    first = new.post("/samples", halves(2, 2, if_short))
    path = "/samples/{first.text_at("sample")}/versions"
    second = larger.post(path, extent(4, 2, if_short))
    for id in 1..=10 { _ = scene.withdraw(keeper, id) }

    expect refusal(ann.post("/samples", halves(2, 2, if_short))) == "409 would_be_short"
    expect values(new.post("/samples", halves(2, 2, if_short)), "citation gaps")
      == "{first.json_at("citation")} 2"

    expect ann.post(path, extent(5, 2)).status() == 201
    expect values(larger.post(path, extent(4, 2, if_short)), "citation gaps")
      == "{second.json_at("citation")} 4"
  })
}

test "previews, withdrawals and trimmed saves at the same time never leave a place empty" {
  with_ten_articles((keeper, ann) => {
    (path, bo) = (split_sample_of_five(ann), sign_up("bo"))
    replies = simulate(only: [], () => tasks.map_index(6, n => match n {
      0 => ann.post("{path}/previews", extent(10, 4, trim))
      1 => ann.post("{path}/versions", extent(10, 4, trim))
      2 => bo.post("/previews", halves(10, 4, trim))
      3 => bo.post("/samples", halves(10, 4, trim))
      else => scene.withdraw(keeper, 2 * n)
    }))

    // Each withdrawal of a history article takes two off the size, and five is the sample's own.
    is_enlarged = ann.get(path).int_at("versions.size") == 2
    for n, reply in replies[..4] {
      if n == 1 and not is_enlarged {
        expect refusal(reply) == "409 nothing_to_add"
      } else {
        // If the enlargement came before her preview, its gaps still fill their places.
        kept = if n == 0 { reply.int_at("gaps") } else { 0 }
        size = 9 - 2 * (reply.int_at("edition") - 10 - kept)
        expect values(reply, "size drawn") == "{size} {size}"
      }
    }
  })
}
