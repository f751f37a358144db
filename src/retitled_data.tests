// Runs the server on test/retitled_data, which the release at commit a79456f saved.
//
// Keeper had uploaded "paper 1" to "paper 6". Ann had saved a sample of two titled "First", changed
// its title to "Second" with the idempotency key "title", enlarged it to 4 with the key "enlarge",
// and changed its title to "Third".
//
// A session lasts 30 days and a key lasts one, so this is a scene, which can set the date. But a
// scene can't read a real password hash, so it starts with no admin settings, and test/old_data.py
// checks that starting with the same ones changes nothing either.
import time
import server/scenarios { TestClient, anonymous, as_user }
import ./main
import ./scene { with_key }

with scenarios

const saved_files = embed "../test/retitled_data/"
const saved_by = "2027-01-09T12:31:00Z"
const id = "0664a23c21edc0037c9630bb7b918327"

// What that release showed.
const first_version = `{"sample":"0664a23c21edc0037c9630bb7b918327","version":1,`
  + `"citation":"First. Sample 0664a23c21edc0037c9630bb7b918327, version 1, 2027-01-09T12:30:16.600Z. 2 articles, `
  + `fingerprint a73e4c26a2335cfa4449df92b7f1581268aede8ba902c1046aba1b2fe782a7f1.",`
  + `"size":2,"journal_cap":9,"edition":6,"drawn":2,"gaps":0,`
  + `"fingerprint":"a73e4c26a2335cfa4449df92b7f1581268aede8ba902c1046aba1b2fe782a7f1",`
  + `"groups":[{"name":"all","places":2,"drawn":2}]}`

const second_version = `{"sample":"0664a23c21edc0037c9630bb7b918327","version":2,`
  + `"citation":"Second. Sample 0664a23c21edc0037c9630bb7b918327, version 2, 2027-01-09T12:30:16.603Z. 4 articles, `
  + `fingerprint 868b1390e1acc23bb63975b88c131e0eb3bbff60b753befcd9996d71fa2e103f.",`
  + `"size":4,"journal_cap":9,"edition":6,"drawn":4,"gaps":0,`
  + `"fingerprint":"868b1390e1acc23bb63975b88c131e0eb3bbff60b753befcd9996d71fa2e103f",`
  + `"groups":[{"name":"all","places":4,"drawn":4}]}`

// The steps get Keeper and Ann, with the tokens that they had then.
fn with_retitled_data(steps: fn(TestClient, TestClient)) {
  scenarios.run(main.main, autostart: false, () => {
    for (name, contents) in saved_files { scenarios.write_file("data/{name}", contents) }
    scenarios.move_clock((time.parse(saved_by) else panic("it's a time")) - Clock.now())
    scenarios.start([])
    steps(
      as_user("keeper").with_header("authorization", "Bearer [REDACTED]"),
      as_user("ann").with_header("authorization", "Bearer [REDACTED]"),
    )
  })
}

test "an earlier release's tokens still work, and its sample keeps its title and citations" {
  with_retitled_data((keeper, ann) => {
    expect keeper.get("/files/1.pdf").body == "paper 1"
    expect ann.get("/samples").text_at("samples.0.title") == "Third"
    expect anonymous().get("/samples/{id}").text_at("title") == "Third"
    expect anonymous().get("/samples/{id}/versions/1").body == first_version
    expect anonymous().get("/samples/{id}/versions/2").body == second_version

    third = scene.enlarge(ann, id, 5)
    expect scene.article_ids(third) == [6, 3, 2, 1, 5]
    expect third.text_at("citation").starts_with("Third. Sample ")
    expect third.text_at("fingerprint").starts_with("41bda846")
    expect scene.upload(keeper, "paper 7").status() == 201
  })
}

// A repeat has to have the very bytes of the first request.
test "a write that an earlier release answered is only done once" {
  with_retitled_data((_, ann) => {
    enlarged = with_key(ann, "enlarge").post("/samples/{id}/versions", `{"size": 4}`)
    expect enlarged.status() == 201 and enlarged.body == second_version
    retitled = with_key(ann, "title").put("/samples/{id}/title", `{"title": "Second"}`)
    expect retitled.header("x-already-done") == "1" and retitled.text_at("title") == "Third"
  })
}
