// Helpers for the tests that run the real server on a simulated network, disk and clock.
import json
import server/scenarios { Reply, TestClient, anonymous, as_user }
import ./main
import ./recipe { Criteria, Group }
import ./split { Portion }

pub fn with_server(scene: fn()) {
  scenarios.run(main.main, settings: ["ADMIN_NAME=keeper", "ADMIN_PASSWORD=a long password"], scene)
}

// Uploads "paper 1" to "paper 6", all in one journal.
pub fn with_six_papers(steps: fn()) {
  with_server(() => {
    keeper = admin()
    for n in 1..=6 { expect upload(keeper, "paper {n}").int_at("id") == n }
    steps()
  })
}

pub fn sign_up(name: Str) -> TestClient {
  as_user(name).with_login(anonymous().post("/join", "name={name}&password={name}+password", :form))
}

pub fn try_login(name: Str, password: Str) -> Reply {
  anonymous().post("/login", "name={name}&password={password.percent_encode()}", :form)
}

// The default password is the one that `sign_up` chose.
pub fn log_in(name: Str, password: Str? = none) -> TestClient {
  as_user(name).with_login(try_login(name, password else "{name} password"))
}

pub fn admin() -> TestClient { log_in("keeper", "a long password") }

// The same client, which now sends this idempotency key with each request.
pub fn with_key(client: TestClient, key: Str) -> TestClient {
  client.with_header("idempotency-key", key)
}

// A reply's status and error code, such as "409 duplicate_file".
pub fn refusal(reply: Reply) -> Text { "{reply.status()} {reply.text_at("error")}" }

// The name that a reply refuses, or else its status.
pub fn refused_name(reply: Reply) -> Text {
  if reply.status() != 400 { return "status {reply.status()}" }
  expect reply.text_at("error") == "bad_request"
  reply.text_at("field")
}

// Uploads `contents` as an article, which is also its title.
pub fn upload(
  curator: TestClient,
  contents: Str,
  field: Str = "biology",
  journal: Str = "Cell",
  terms: Str = "cc-by",
  corrects: Str? = none,
  year: Int = 2020,
) -> Reply {
  var query = "title={contents.percent_encode()}&journal={journal.percent_encode()}&field={field.percent_encode()}"
  if corrects is some(id) { query.add("&corrects={id}") }
  curator.call_with_bytes(
    "POST",
    "/articles?{query}&year={year}&language=en&terms={terms}",
    contents,
  )
}

pub fn withdraw(curator: TestClient, id: Int, reason: Str = "retracted") -> Reply {
  curator.post("/articles/{id}/withdraw", json.object().put("reason", reason).finish())
}

// Uploads "paper N" for each N from `first` to `last`. Each is from a journal of its own.
pub fn stock(curator: TestClient, first: Int, last: Int, field: Str) {
  for n in first..=last {
    expect upload(curator, "paper {n}", field, "Journal {n}").status() == 201
  }
}

const two_fields = [
  Group { name: "bio", share: 2, criteria: Criteria { fields: ["Biology"] } },
  Group { name: "hist", share: 1, criteria: Criteria { fields: ["history"] } },
]

pub fn ask(
  researcher: TestClient,
  size: Int,
  journal_cap: Int = 100,
  seed: Str = "seed",
  edition: Int? = none,
) -> Reply {
  researcher.post("/samples", sample_request(size, journal_cap, seed, edition))
}

// Asks for a sample of cc-by articles that's two thirds biology and one third history.
pub fn sample_request(
  size: Int,
  journal_cap: Int = 100,
  seed: Str = "seed",
  edition: Int? = none,
) -> Text {
  var body = json.object()
    .put("title", "Hedging")
    .put("seed", seed)
    .put("size", size)
    .put("journal_cap", journal_cap)
    .put("only", Criteria { terms: ["cc-by"] })
    .put("groups", two_fields)
  if edition is some(number) { body = body.put("edition", number) }
  body.finish()
}

// Asks for a sample with the seed "1", and one group that has no criteria.
pub fn one_group(
  size: Int,
  journal_cap: Int = 9,
  only: Criteria = Criteria {},
  edition: Int? = none,
  title: Str = "T",
) -> Text {
  var body = json.object()
    .put("title", title)
    .put("seed", "1")
    .put("size", size)
    .put("journal_cap", journal_cap)
    .put("only", only)
    .put("groups", [Group { name: "all", share: 1 }])
  if edition is some(number) { body = body.put("edition", number) }
  body.finish()
}

pub fn ask_one_group(researcher: TestClient, size: Int, title: Str = "T") -> Reply {
  researcher.post("/samples", one_group(size, title: title))
}

// The path of the version that a reply shows.
pub fn path_of(version: Reply) -> Text {
  "/samples/{version.text_at("sample")}/versions/{version.int_at("version")}"
}

pub fn enlarge(
  researcher: TestClient,
  id: Str,
  size: Int,
  journal_cap: Int? = none,
  edition: Int? = none,
) -> Reply {
  var body = json.object().put("size", size)
  if journal_cap is some(cap) { body = body.put("journal_cap", cap) }
  if edition is some(number) { body = body.put("edition", number) }
  researcher.post("/samples/{id}/versions", body.finish())
}

// The checksums of the version that a reply shows.
pub fn checksums(version: Reply, query: Str = "") -> Text {
  anonymous().get("{path_of(version)}/checksums?{query}").body
}

// The ids of the articles in the version that a reply shows, in order.
pub fn article_ids(version: Reply, query: Str = "") -> List<Int> {
  listed = anonymous().get("{path_of(version)}/manifest?{query}")
  List.filled_by(listed.int_at("entries.size"), at => listed.int_at("entries.{at}.article.id"))
}

pub fn split_in_two(researcher: TestClient, id: Str, second_name: Str = "main") -> Reply {
  portions = [Portion { name: "pilot", share: 1 }, Portion { name: second_name, share: 2 }]
  researcher.put("/samples/{id}/split", json.object().put("portions", portions).finish())
}

pub fn retitle(researcher: TestClient, id: Str, title: Str) -> Reply {
  researcher.put("/samples/{id}/title", json.object().put("title", title).finish())
}

// Uploads "paper 1" to "paper 4", has Ann draw and split them all, and withdraws article 2, which
// makes edition 5. Returns her first version.
pub fn four_papers_with_a_gap(curator: TestClient, ann: TestClient) -> Reply {
  for n in 1..=4 { expect upload(curator, "paper {n}").int_at("id") == n }

  drawn = ask_one_group(ann, 4)
  portions = `{"portions":[{"name":"train","share":3},{"name":"test","share":1}]}`
  expect ann.put("/samples/{drawn.text_at("sample")}/split", portions).status() == 200
  expect withdraw(curator, 2, "wrong year").status() == 200
  drawn
}
