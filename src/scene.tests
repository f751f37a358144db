// Helpers for the tests that run the real server on a simulated network, disk and clock.
import server/scenarios { Reply, TestClient, anonymous, as_user }
import ./main

pub fn with_server(scene: fn()) {
  scenarios.run(main.main, settings: ["ADMIN_NAME=keeper", "ADMIN_PASSWORD=keeper password"], scene)
}

pub fn sign_up(name: Str) -> TestClient {
  as_user(name).with_login(anonymous().post("/join", "name={name}&password={name}+password", :form))
}

pub fn log_in(name: Str) -> TestClient {
  as_user(name)
    .with_login(anonymous().post("/login", "name={name}&password={name}+password", :form))
}

pub fn admin() -> TestClient { log_in("keeper") }

// Uploads `contents` as an article, which is also its title.
pub fn upload(
  curator: TestClient,
  contents: Str,
  field: Str = "biology",
  journal: Str = "Cell",
  terms: Str = "cc-by",
) -> Reply {
  query = "title={contents.percent_encode()}&journal={journal.percent_encode()}&field={field.percent_encode()}"
  curator.call_with_bytes("POST", "/articles?{query}&year=2020&language=en&terms={terms}", contents)
}

pub fn withdraw(curator: TestClient, id: Int) -> Reply {
  curator.post("/articles/{id}/withdraw", `{"reason":"retracted"}`)
}
