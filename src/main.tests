// Tests of the whole server: against crashes, strangers and generated requests.
import json
import tasks
import server/access_test { Customer }
import server/request_search
import server/scenarios { Reply, TestClient }
import ./scene { admin, ask, checksums, sign_up, stock, with_key, with_server }

with scenarios

test "whatever fails, an upload and a withdrawal are each saved once, with the whole file" {
  set_time_limit(120s)
  with_server(() => {
    keeper = admin()
    stock(keeper, 1, 1, "biology")
    tried = simulate(() => [scene.upload(with_key(keeper, "up"), "abc"), scene.withdraw(keeper, 1)])
    if tried[0].end is :status(201) { expect keeper.get("/files/2.pdf").body == "abc" }
    if tried[1].end is :status(200) { expect keeper.get("/files/1.pdf").status() == 410 }

    saved = scene.upload(with_key(keeper, "up"), "abc")
    expect keeper.get("/files/{saved.text_at("file")}").body == "abc"
    expect scene.withdraw(keeper, 1).status() == 200
    expect keeper.get("/corpus").int_at("edition") == 3
  })
}

test "whatever fails, a sample that was acknowledged is kept, and a retry saves nothing twice" {
  set_time_limit(120s)
  with_server(() => {
    (keeper, ann) = (admin(), sign_up("ann"))
    stock(keeper, 1, 4, "biology")
    id = ask(ann, 3).text_at("sample")
    tried = simulate(() => tasks.map_index(3, n => change_samples(ann, id, n)))
    if tried[0].end is :status(201) { expect ann.get(scene.path_of(tried[0])).status() == 200 }
    if tried[1].end is :status(201) { expect ann.get("/samples/{id}").int_at("versions.size") == 2 }
    if tried[2].end is :status(200) { expect ann.get("/samples/{id}/versions/1").contains("pilot") }

    expect [0, 1, 2].map(n => change_samples(ann, id, n).status()) == [201, 201, 200]
    own = ann.get("/samples")
    expect own.int_at("samples.size") == 2 and own.int_at("samples.0.versions.size") == 2
    second = ann.get("/samples/{id}/versions/2")
    expect second.int_at("portions.0.drawn") == 1 and second.int_at("portions.1.drawn") == 3
  })
}

fn change_samples(owner: TestClient, id: Str, step: Int) -> Reply {
  match step {
    0 => ask(with_key(owner, "ask"), 2)
    1 => scene.enlarge(with_key(owner, "enlarge"), id, 6)
    else => scene.split_in_two(owner, id)
  }
}

// Each write that the server has, but for those that start or end a session. Ann's have keys, which
// are new in each round unless the write would then be done twice.
fn write_everything(keeper: TestClient, ann: TestClient, id: Str, round: Int) -> List<Int> {
  replies = [
    keeper.put("/curators/bo", ""),
    keeper.delete("/curators/cy"),
    scene.upload(keeper, "abc"),
    scene.withdraw(keeper, 1),
    ask(with_key(ann, "ask"), 2),
    scene.enlarge(with_key(ann, "enlarge-{round}"), id, 6),
    scene.split_in_two(with_key(ann, "split-{round}"), id),
    scene.retitle(with_key(ann, "title-{round}"), id, "é".repeat(1_000)),
  ]

  replies.map(reply => reply.status())
}

test "a write that has already been done doesn't save any article or sample again" {
  with_server(() => {
    (keeper, ann, _, _) = (admin(), sign_up("ann"), sign_up("bo"), sign_up("cy"))
    stock(keeper, 1, 3, "biology")
    id = ask(ann, 3).text_at("sample")
    expect write_everything(keeper, ann, id, 1) == [204, 204, 201, 200, 201, 201, 200, 200]

    // Every article has these terms, and so does every recipe.
    writes = scenarios.count_writes_containing("cc-by")
    expect write_everything(keeper, ann, id, 2) == [204, 204, 409, 200, 201, 409, 200, 200]
    expect writes > 0 and scenarios.count_writes_containing("cc-by") == writes

    // A new route that writes belongs in `write_everything`. Three are for sessions, and two are
    // previews.
    expect scenarios.served_routes().count(((method, _)) => method != "GET") == 8 + 3 + 2
  })
}

test "whatever a researcher writes, little is stored for its idempotency key" {
  with_server(() => {
    ann = sign_up("ann")
    _ = write_everything(admin(), ann, ask(ann, 3).text_at("sample"), 1)
    sizes = scenarios.stored_rows("kit_keys_used").map(row => row.value.size)
    expect sizes.size == 4 and sizes.filter(size => size > 300) == []
  })
}

test "a member may have 64 requests open, and more are refused without hindering anyone else" {
  with_server(() => {
    (keeper, ann, bo) = (admin(), sign_up("ann"), sign_up("bo"))
    stock(keeper, 1, 1, "biology")
    expect tasks.map_index(64, _ => ann.get("/files/1.pdf").status()).all(status => status == 200)

    scenarios.set_disk_fault(:slow(100ms))  // This stands in for a large corpus.
    statuses = tasks.map_index(81, n => ask(if n < 80 { ann } else { bo }, 1).status())
    expect statuses[..80].sorted() == List.filled(64, 201) + List.filled(16, 429)
    expect statuses[80] == 201 and ask(ann, 1).status() == 201
  })
}

// The corpus belongs to neither customer. If a customer's set-up uploaded an article, the access
// test would take any sample that drew it for that customer's.
fn with_corpus(steps: fn()) {
  with_server(() => {
    stock(admin(), 1, 3, "biology")
    steps()
  })
}

fn set_up_customer(name: Str) -> Customer {
  (keeper, owner) = (admin(), sign_up(name))
  _ = owner.get("/files/1.pdf")

  id = ask(owner, 3).text_at("sample")
  _ = scene.split_in_two(owner, id)
  _ = scene.retitle(owner, id, "Study by {name}")
  enlargement = `{"size":6,"journal_cap":200,"edition":3}`
  _ = owner.post("/previews", scene.sample_request(3))
  _ = owner.post("/samples/{id}/previews", enlargement)
  larger = owner.post("/samples/{id}/versions", enlargement)
  _ = checksums(larger, "portion=main&since=1")

  // A preview shows a group's name, which is how the test can tell whose sample it is. The corpus
  // has no history, so a size over two wouldn't be full.
  for if_short in ["refuse", "trim"] {
    named = owner.post("/samples", scene.sample_request(1).replace(`"bio"`, json.quote(name)))
    path = "/samples/{named.text_at("sample")}"
    balanced = json.object().put("size", 2).put("if_short", if_short).finish()
    for route in ["previews", "versions"] { _ = owner.post("{path}/{route}", balanced) }
  }

  Customer { people: [owner], staff: [keeper], staff_only: ["POST /articles/*", "/curators/*"] }
}

test "one researcher can't change or list another's samples, or act as a curator" {
  set_time_limit(5m)
  access_test.run(with_corpus, set_up_customer, [
    :shared("GET /articles/*"),
    :shared("GET /files/*"),
    :shared("GET /corpus"),
    :shared("POST /previews"),    // It shows nothing but the corpus.
    :untested("POST /articles"),  // corpus_routes.tests tries it as each kind of caller.
    :shared("GET /samples/:id/*"),
  ])
}

fn set_up_with_curating(name: Str) -> Customer {
  (customer, keeper) = (set_up_customer(name), admin())
  _ = keeper.put("/curators/{name}", "")
  _ = keeper.delete("/curators/{name}")
  _ = scene.upload(keeper, "kept by {name}")

  // The search sends the same files again, so only a correction lets it save an upload.
  lost = scene.upload(keeper, "lost by {name}").int_at("id")
  _ = scene.withdraw(keeper, lost)
  _ = scene.withdraw(
    keeper,
    scene.upload(keeper, "lost by {name}", corrects: "{lost}").int_at("id"),
  )
  customer
}

test "no sequence of requests breaks a rule" (seed: request_search.Seed) {
  request_search.run(with_corpus, seed, set_up_with_curating)
}
