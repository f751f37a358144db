import server/scenarios { anonymous }
import ./scene { admin, refused_name, sign_up, with_server }

with scenarios

test "a misspelled name in a list's query is refused" {
  with_server(() => {
    ann = sign_up("ann")
    path = scene.path_of(scene.four_papers_with_a_gap(admin(), ann))
    expect refused_name(ann.get("{path}/checksums?portions=test")) == "portions"
    expect refused_name(ann.get("{path}/checksums?Portion=test")) == "Portion"
    expect refused_name(ann.get("{path}/checksums?limit=1")) == "limit"
    expect refused_name(ann.get("{path}/manifest?sinse=1")) == "sinse"
    expect refused_name(ann.get("/corpus?language=de")) == "language"
    expect refused_name(ann.get("/articles?field=history")) == "field"

    listed = ann.get("{path}/manifest?portion=test&from=1&limit=10")
    expect listed.status() == 200 and listed.int_at("entries.size") == 1
    whole = anonymous().get("{path}/checksums?")
    expect whole.status() == 200 and whole.body.lines().size == 4
  })
}

test "a query is judged by its decoded names, and HEAD takes those that GET does" {
  with_server(() => {
    ann = sign_up("ann")
    path = "{scene.path_of(scene.four_papers_with_a_gap(admin(), ann))}/checksums"
    expect ann.get("{path}?&%70ortion=test&").body.lines().size == 1
    expect refused_name(ann.get("{path}?test")) == "test"
    expect refused_name(ann.get("{path}??portion=test")) == "?portion"
    expect ann.get("{path}?=test").status() == 400

    expect ann.call("HEAD", "{path}?portion=test", "").status() == 200
    expect ann.call("HEAD", "{path}?portions=test", "").status() == 400
  })
}

test "a write with an unknown name in its query changes nothing" {
  with_server(() => {
    (keeper, ann) = (admin(), sign_up("ann"))
    id = scene.four_papers_with_a_gap(keeper, ann).text_at("sample")
    _ = scene.upload(keeper, "paper 2", corrects: "2")
    _ = scene.withdraw(keeper, 6)
    _ = scene.upload(keeper, "paper 2", corrects: "6")

    path = "/articles?title=T&journal=J&field=F&year=2020&language=en&terms=cc0"
    expect refused_name(keeper.call_with_bytes("POST", "{path}&extention=txt", "paper 9"))
      == "extention"
    expect ann.get("/corpus").int_at("edition") == 8
    saved = keeper.call_with_bytes("POST", "{path}&extension=txt", "paper 9")
    expect saved.status() == 201 and saved.text_at("file") == "9.txt"

    expect refused_name(ann.post("/samples/{id}/versions?dry_run=1", `{"size": 5}`)) == "dry_run"
    expect ann.get("/samples/{id}").int_at("versions.size") == 1
  })
}

test "an unknown name is refused before the caller is checked, except by /healthz" {
  scene.with_six_papers(() => {
    expect refused_name(anonymous().get("/corpus?x=1")) == "x"
    expect anonymous().get("/corpus").status() == 401
    expect anonymous().get("/healthz?x=1").status() == 200
  })
}

// The names that README.md gives each route. Any other route takes none.
const documented = [
  ("POST /articles", "title journal field year language terms extension corrects"),
  ("GET /articles", "from limit"),
  ("GET /samples", "from limit"),
  ("GET /samples/:id/versions/:number/manifest", "portion since from limit"),
  ("GET /samples/:id/versions/:number/checksums", "portion since"),
]

// Each name that some route takes, its near misses, and those that are in paths and bodies.
fn names_to_try() -> Set<Text> {
  var names = Set<Text>()
  for (_, taken) in documented {
    for name in taken.words() {
      names.extend(["{name}", name.upper_ascii(), "{name}s", "{name} "])
    }
  }

  names.extend(["id", "number", "name", "password", "size", "limit[]", "from,limit", "é", "_"])
  names
}

// The routes come from the server, so one that's added later is tried too.
test "no route ignores a name in its query" {
  with_server(() => {
    keeper = admin()
    id = scene.four_papers_with_a_gap(keeper, keeper).text_at("sample")
    for (method, pattern) in scenarios.served_routes() {
      if pattern == "/healthz" { continue }
      route = "{method} {pattern}"
      taken = (documented.first_where(it => it.0 == route)?.1 else "").words().list()
      path = pattern
        .replace("/samples/:id", "/samples/{id}")
        .replace(":id", "1")
        .replace(":number", "1")
        .replace(":name", "1.pdf")

      valid = Map.of(taken, name => ("{name}", if name == "portion" { "test" } else { "1" }))
      query = valid.map((name, value) => "{name}={value}").join("&")

      // It takes all of its own names. The upload gets as far as finding that it corrects nothing.
      if not taken.is_empty() {
        status = keeper.call(method, "{path}?{query}", if method == "GET" { "" } else { "paper 9" })
          .status()
        expect (route, status) == (route, if method == "GET" { 200 } else { 409 })
      }

      // A name that the route takes is now there twice, which is only refused if it's really read.
      for name in names_to_try() {
        reply = keeper.call(method, "{path}?{query}&{name.percent_encode()}=1", "")
        expect (route, refused_name(reply)) == (route, name)
      }
    }
  })
}
