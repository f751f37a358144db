import tasks
import server/scenarios { anonymous, becomes_true, count_files_containing, kill, start }
import ./scene { admin, refusal, sign_up, with_key, with_server }

with scenarios

const abc_sha256 = "ba7816bf8f01cfea414140de5dae2223b00361a396177a9cb410ff61f20015ad"

test "a curator uploads an article, and nobody else can" {
  with_server(() => {
    expect scene.upload(anonymous(), "abc").status() == 401
    expect scene.upload(sign_up("ann"), "abc").status() == 403

    saved = scene.upload(admin(), "abc", field: " Marine BIOLOGY")
    expect saved.status() == 201 and saved.int_at("id") == 1
    expect saved.text_at("sha256") == abc_sha256 and saved.int_at("bytes") == 3
    expect saved.text_at("field") == "marine biology" and saved.text_at("journal") == "Cell"
  })
}

test "the same file is refused under another description, even after a crash" {
  with_server(() => {
    keeper = admin()
    expect scene.upload(keeper, "abc").status() == 201
    kill()
    start([])

    again = scene.upload(keeper, "abc", field: "history", journal: "Past")
    expect again.status() == 409 and again.text_at("message") == "article 1 already has this file"
  })
}

test "when one file is uploaded three times at once, it's saved once" {
  with_server(() => {
    keeper = admin()
    statuses =
      simulate(only: [], () => tasks.map_index(3, _ => scene.upload(keeper, "abc").status()))
    expect statuses.sorted() == [201, 409, 409]
  })
}

test "an empty file or a bad description is refused" {
  with_server(() => {
    keeper = admin()
    good = "/articles?title=T&journal=J&field=F&year=2020&language=en&terms=cc0&extension=xml"
    expect keeper.call_with_bytes("POST", good, "").text_at("error") == "empty_file"
    for (part, bad) in [
      ("2020", "0"),
      ("=J", "=%20"),
      ("=T", "=a%0Ab"),
      ("xml", "../x"),
      ("&terms=cc0", ""),
    ] {
      expect keeper.call_with_bytes("POST", good.replace(part, bad), "abc").status() == 400
    }

    expect keeper.call_with_bytes("POST", good, "abc").status() == 201
  })
}

test "a member lists the articles and downloads their exact bytes" {
  with_server(() => {
    (keeper, ann) = (admin(), sign_up("ann"))
    for contents in ["abc", "déjà vu", "third"] { _ = scene.upload(keeper, contents) }

    first = ann.get("/articles?limit=2")
    expect first.int_at("articles.size") == 2 and first.text_at("articles.1.file") == "2.pdf"
    rest = ann.get("/articles?from={first.text_at("next").percent_encode()}")
    expect rest.int_at("articles.size") == 1 and rest.text_at("articles.0.title") == "third"
    expect ann.get("/articles?limit=2&from=3").body == first.body

    expect ann.get("/articles/1").text_at("sha256") == abc_sha256
    expect ann.get("/files/2.pdf").body == "déjà vu"
    expect ann.get(each("/articles/4", "/files/4.pdf", "/files/2.xml", "/files/x")).status() == 404
    expect anonymous().get("/files/2.pdf").status() == 401
  })
}

test "a withdrawn article keeps its name and its first reason, and its file is deleted" {
  with_server(() => {
    (keeper, ann) = (admin(), sign_up("ann"))
    query = "title=T&journal=J&field=F&year=2020&language=en&terms=cc0"
    expect keeper.call_with_bytes("POST", "/articles?{query}", "forged results").status() == 201
    expect count_files_containing("forged results") == 1

    expect scene.withdraw(ann, 1).status() == 403
    expect scene.withdraw(keeper, 7).status() == 404
    expect scene.withdraw(keeper, 1).status() == 200
    expect keeper.post("/articles/1/withdraw", `{"reason":"other"}`).status() == 200

    shown = ann.get("/articles/1")
    expect shown.text_at("title") == "T" and shown.text_at("withdrawn.reason") == "retracted"
    expect ann.get("/files/1.pdf").status() == 410
    expect becomes_true(1m, () => count_files_containing("forged results") == 0)
  })
}

test "a download that overlaps a withdrawal gets the whole file or none, and a later one gets none" {
  with_server(() => {
    (keeper, ann) = (admin(), sign_up("ann"))
    _ = scene.upload(keeper, "abc")
    replies = simulate(only: [], () => tasks.map_index(12, n => {
      if n == 0 { expect scene.withdraw(keeper, 1).status() == 200 }
      ann.get("/files/1.pdf")
    }))

    expect replies[0].status() == 410
    for reply in replies {
      expect reply.status() == 410 or (reply.status() == 200 and reply.body == "abc")
    }
  })
}

test "a withdrawn article's file can be uploaded as a correction, which is a new article" {
  with_server(() => {
    keeper = admin()
    _ = scene.upload(keeper, "abc")
    _ = scene.withdraw(keeper, 1)
    expect scene.upload(keeper, "abc", field: "history", corrects: "1").int_at("id") == 3
    expect keeper.get("/files/1.pdf").status() == 410 and keeper.get("/files/3.pdf").body == "abc"
  })
}

test "running a bulk upload again doesn't bring back a withdrawn file, even after a restart" {
  with_server(() => {
    (keeper, ann) = (admin(), sign_up("ann"))
    _ = scene.four_papers_with_a_gap(keeper, ann)
    for _ in 0..2 {
      replies = [1, 2, 3, 4].map(n => scene.upload(keeper, "paper {n}"))
      expect replies.map(reply => reply.status()) == [409, 409, 409, 409]
      expect replies.map(reply => reply.text_at("error"))
        == ["duplicate_file", "withdrawn_file", "duplicate_file", "duplicate_file"]
      message = replies[1].text_at("message")
      expect message.contains("article 2 ") and message.contains("wrong year")
      kill()
      start([])
    }

    expect ann.get("/corpus").int_at("edition") == 5
    expect scene.ask_one_group(ann, 4).int_at("drawn") == 3
  })
}

test "a correction has to name the latest withdrawn article that had its file" {
  with_server(() => {
    (keeper, ann) = (admin(), sign_up("ann"))
    drawn = scene.four_papers_with_a_gap(keeper, ann)
    for (contents, corrects, expected) in [
      ("paper 2", "1", "409 withdrawn_file"),
      ("paper 2", "99", "409 withdrawn_file"),
      ("paper 2", "-2", "409 withdrawn_file"),
      ("paper 2", "two", "400 bad_request"),
      ("paper 2", "2.0", "400 bad_request"),
      ("paper 2", "", "400 bad_request"),
      ("paper 9", "", "400 bad_request"),
      ("paper 9", "2", "409 not_a_correction"),
      ("paper 1", "1", "409 duplicate_file"),
    ] {
      expect refusal(scene.upload(keeper, contents, corrects: corrects)) == expected
    }

    expect ann.get("/corpus").int_at("edition") == 5

    query = "title=T&journal=Cell&field=biology&year=2021&language=en&terms=cc-by&corrects=2"
    corrected = keeper.call_with_bytes("POST", "/articles?{query}", "paper 2")
    expect corrected.status() == 201
    expect corrected.int_at("id") == 6 and corrected.int_at("year") == 2021
    expect refusal(keeper.call_with_bytes("POST", "/articles?{query}", "paper 2"))
      == "409 duplicate_file"

    cited = ann.get(scene.path_of(drawn))
    expect cited.text_at("fingerprint") == drawn.text_at("fingerprint")
    gaps = scene.checksums(drawn).lines().filter(line => line.starts_with("# withdrawn: "))
    expect cited.int_at("gaps") == 1 and gaps.size == 1 and gaps[0].ends_with("  2.pdf")
    expect ann.get("/files/2.pdf").status() == 410

    expect scene.withdraw(keeper, 6, "retracted").status() == 200
    stale = scene.upload(keeper, "paper 2", corrects: "2")
    expect refusal(stale) == "409 withdrawn_file"
    expect stale.text_at("message") == "article 6 had this file, and was withdrawn: retracted"
    expect scene.upload(keeper, "paper 2", corrects: "6").int_at("id") == 8
  })
}

test "a refusal gives the whole reason for the withdrawal, just as it was written" {
  with_server(() => {
    (keeper, reason) = (admin(), `"é\ {x}📖`.repeat(125))
    _ = scene.upload(keeper, "abc")
    expect scene.withdraw(keeper, 1, reason).status() == 200
    expect scene.upload(keeper, "abc").text_at("message").ends_with(": {reason}")
  })
}

test "a refused upload leaves no file behind, and doesn't use up its idempotency key" {
  with_server(() => {
    keeper = admin()
    keyed = with_key(keeper, "k")
    query = "/articles?title=T&journal=J&field=F&year=2020&language=en&terms=cc0"
    _ = keeper.call_with_bytes("POST", query, "forged results")
    _ = scene.withdraw(keeper, 1)

    expect refusal(keyed.call_with_bytes("POST", query, "forged results")) == "409 withdrawn_file"
    expect refusal(keyed.call_with_bytes("POST", "{query}&corrects=1", "other results"))
      == "409 not_a_correction"
    expect becomes_true(1m, () => count_files_containing(" results") == 0)
    expect keyed.call_with_bytes("POST", "{query}&corrects=1", "forged results").int_at("id") == 3
  })
}

test "an upload that's sent again with its key gets its first reply, even after a withdrawal" {
  with_server(() => {
    keeper = admin()
    first = scene.upload(with_key(keeper, "k"), "paper 1")
    expect scene.withdraw(keeper, 1).status() == 200

    again = scene.upload(with_key(keeper, "k"), "paper 1")
    expect again.status() == 201 and again.body == first.body and again.text_at("file") == "1.pdf"
    expect keeper.get("/corpus").int_at("edition") == 2
    expect keeper.get("/files/1.pdf").status() == 410
  })
}

test "of corrections and plain uploads of a withdrawn file at once, one correction is saved" {
  with_server(() => {
    keeper = admin()
    _ = scene.upload(keeper, "abc")
    _ = scene.withdraw(keeper, 1)
    statuses = simulate(only: [], () => tasks.map_index(4, n => {
      scene.upload(keeper, "abc", corrects: if n < 2 { none } else { "1" }).status()
    }))

    expect statuses[..2] == [409, 409] and statuses[2..].sorted() == [201, 409]
    expect keeper.get("/corpus").int_at("edition") == 3
  })
}

test "the census counts the available articles under each label" {
  with_server(() => {
    keeper = admin()
    scene.stock(keeper, 1, 3, "biology")
    _ = scene.upload(keeper, "abc", "History", terms: "cc0")
    _ = scene.withdraw(keeper, 1)
    expect sign_up("ann").get("/corpus").body
      == `{"edition":5,"articles":3,"withdrawn":1,`
        + `"fields":{"biology":2,"history":1},"languages":{"en":3},"terms":{"cc-by":2,"cc0":1},"years":{"2020":3}}`
  })
}
