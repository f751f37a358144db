import codec
import sha256
import server/scenarios { anonymous, checkpoint, power_loss, served_routes, start }
import ./scene { admin, ask, path_of, sign_up, stock, with_server }

with scenarios

test "anyone with its id sees a saved sample, and only its owner lists it" {
  with_server(() => {
    (keeper, ann, bo) = (admin(), sign_up("ann"), sign_up("bo"))
    stock(keeper, 1, 3, "biology")
    saved = ask(ann, 3)
    id = saved.text_at("sample")
    power_loss()
    start([])

    expect anonymous().get("/samples/{id}/versions/1").body == saved.body
    shown = anonymous().get("/samples/{id}")
    expect shown.text_at("recipe.seed") == "seed" and shown.int_at("versions.0.drawn") == 2
    expect shown.text_at("recipe.groups.0.criteria.fields.0") == "biology"
    for path in ["x", "{id}/versions/0", "{id}/versions/2", "{id}/versions/{Int.min_value()}"] {
      expect anonymous().get("/samples/{path}").status() == 404
    }

    expect ann.get("/samples").text_at("samples.0.id") == id
    expect ann.get("/samples?from={id}").text_at("samples.0.id") == id
    expect bo.get("/samples").int_at("samples.size") == 0
  })
}

test "a sample's id, which lets anyone read it, stays out of the log" {
  with_server(() => {
    (keeper, ann, since) = (admin(), sign_up("ann"), checkpoint())
    stock(keeper, 1, 3, "biology")
    id = ask(ann, 1).text_at("sample")
    expect scene.enlarge(ann, id, 3).status() == 201
    expect scene.split_in_two(ann, id).status() == 200
    expect scene.retitle(ann, id, "Other").status() == 200
    for (method, pattern) in served_routes() {
      path = pattern.replace(":id", id).replace(":number", "1")
      if not path.starts_with("/samples") { continue }
      for caller in [anonymous(), keeper, ann] { _ = caller.call(method, path, "") }
    }

    expect since.places_reached(id) == []

    // After restoring a backup, an operator needs this to withdraw the article again.
    expect scene.withdraw(keeper, 2).status() == 200
    expect since.log_lines().any(line => line.contains("/withdraw") and line.ends_with(" on 2"))
  })
}

test "a colleague downloads the files, and they match their checksums and the fingerprint" {
  with_server(() => {
    (keeper, ann, bo) = (admin(), sign_up("ann"), sign_up("bo"))
    stock(keeper, 1, 4, "biology")
    stock(keeper, 5, 6, "history")
    saved = ask(ann, 3)

    var hashes = ""
    for line in bo.get("{path_of(saved)}/checksums").body.lines() {
      [listed, name] = line.words().list() else panic("a line has a checksum and a name")
      expect codec.hex(sha256.sha256(bo.get("/files/{name}").bytes())) == listed
      hashes.add("{listed}\n")
    }

    expect hashes.lines().size == 3
    expect codec.hex(sha256.sha256(hashes)) == saved.text_at("fingerprint")
  })
}

test "a withdrawn article stays as a named gap, and nothing else changes" {
  with_server(() => {
    (keeper, ann) = (admin(), sign_up("ann"))
    stock(keeper, 1, 4, "biology")
    stock(keeper, 5, 6, "history")
    saved = ask(ann, 3)
    path = path_of(saved)
    before = ann.get("{path}/checksums").body.lines().map(line => "{line}")
    id = ann.get("{path}/manifest").int_at("entries.1.article.id")
    _ = scene.withdraw(keeper, id)

    expect ann.get("{path}/checksums").body
      == "{before[0]}\n# withdrawn: {before[1]}\n{before[2]}\n"
    expect ann.get(path).body == saved.body.replace(`"gaps":0`, `"gaps":1`)
    listed = ann.get("{path}/manifest")
    expect listed.int_at("entries.size") == 3
    expect listed.text_at("entries.1.article.title") == "paper {id}"
    expect listed.text_at("entries.1.article.withdrawn.reason") == "retracted"
  })
}

test "a manifest comes in pages" {
  with_server(() => {
    stock(admin(), 1, 4, "biology")
    ann = sign_up("ann")
    path = "{path_of(ask(ann, 4))}/manifest"

    first = ann.get("{path}?limit=2")
    expect first.int_at("entries.size") == 2 and first.int_at("next") == 3
    last = ann.get("{path}?limit=1&from=3")
    expect last.int_at("entries.0.position") == 3 and last.text_at("entries.0.group") == "bio"
    expect not last.contains(`"next"`)
    expect ann.get("{path}?from=4").int_at("entries.size") == 0
    expect ann.get("{path}?since={each(0, 2)}").status() == 400
  })
}

fn titles_in(page: scenarios.Reply) -> List<Text> {
  List.filled_by(page.int_at("samples.size"), at => page.text_at("samples.{at}.title"))
}

test "a member's own samples come in pages" {
  scene.with_six_papers(() => {
    (ann, bob) = (sign_up("ann"), sign_up("bob"))
    for (owner, title) in [(ann, "A"), (bob, "X"), (ann, "B"), (ann, "C")] {
      expect scene.ask_one_group(owner, 2, title).status() == 201
    }

    first = ann.get("/samples?limit=2")
    expect titles_in(first) == ["A", "B"]
    last = ann.get("/samples?limit=2&from={first.text_at("next").percent_encode()}")
    expect titles_in(last) == ["C"] and not last.contains(`"next"`)

    expect ann.get("/samples?limit=1000").status() == 200
    for limit in [0, 1_001] {
      expect scene.refused_name(ann.get("/samples?limit={limit}")) == "limit"
    }
  })
}
