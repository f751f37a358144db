import json
import server/scenarios { Reply, TestClient }
import ./recipe { Criteria }
import ./scene { admin, checksums, path_of, sign_up, with_key, with_server }

with scenarios

// The `corrected_by` of the withdrawn article at this path in a reply, or a dash if it's left out.
fn corrected_by(reply: Reply, path: Str = "") -> Text {
  shown = json.parse(if path.is_empty() { reply.body } else { reply.json_at(path) })
  expect shown.root().get("file") is none and shown.root().get("withdrawn") is not none
  shown.at("withdrawn").get("corrected_by").map(it => it.json()) else "-"
}

test "a gap names the article that has its file now, and stays a gap" {
  with_server(() => {
    (keeper, ann) = (admin(), sign_up("ann"))
    scene.stock(keeper, 1, 3, "biology")
    saved = scene.ask_one_group(ann, 3)
    expect corrected_by(scene.withdraw(keeper, 2)) == "-"
    listed = checksums(saved)

    expect scene.upload(keeper, "paper 2", corrects: "2").int_at("id") == 5
    gap = scene.article_ids(saved).find(2) else panic("the sample has every article")
    expect corrected_by(ann.get("{path_of(saved)}/manifest"), "entries.{gap}.article") == "5"
    expect corrected_by(ann.get("/articles/2")) == "5"
    expect corrected_by(ann.get("/articles"), "articles.1") == "5"

    version = ann.get(path_of(saved))
    expect version.text_at("citation") == saved.text_at("citation") and version.int_at("gaps") == 1
    expect checksums(saved) == listed and ann.get("/files/2.pdf").status() == 410

    _ = scene.withdraw(keeper, 5)
    expect [2, 5].map(id => corrected_by(ann.get("/articles/{id}"))) == ["-", "-"]
    expect scene.upload(keeper, "paper 2", corrects: "5").int_at("id") == 7
    expect [2, 5].map(id => corrected_by(ann.get("/articles/{id}"))) == ["7", "7"]
  })
}

test "a withdrawal that's sent again, even with its key, shows the correction that there is now" {
  with_server(() => {
    keeper = admin()
    (first, second) = (with_key(keeper, "1"), with_key(keeper, "2"))
    _ = scene.upload(keeper, "abc")
    expect corrected_by(scene.withdraw(first, 1)) == "-"

    _ = scene.upload(keeper, "abc", corrects: "1")
    again = scene.withdraw(first, 1)
    expect corrected_by(again) == "3" and again.header("x-already-done") == "1"
    expect corrected_by(scene.withdraw(second, 1)) == "3"

    _ = scene.withdraw(keeper, 3)
    expect corrected_by(scene.withdraw(second, 1)) == "-"
  })
}

// Previews and saves a sample of size 3. Returns its articles and the shortage that both show.
fn shortage_of(ann: TestClient, terms: [Text], edition: Int? = none) -> (List<Int>, json.Doc) {
  asked = scene.one_group(size: 3, only: Criteria { terms }, edition: edition)
  (shown, saved) = (ann.post("/previews", asked), ann.post("/samples", asked))
  expect shown.json_at("groups") == saved.json_at("groups")
  (scene.article_ids(saved), json.parse(saved.json_at("groups.0.shortage")))
}

fn outcome(ann: TestClient, terms: [Text], edition: Int? = none) -> Text {
  (ids, shortage) = shortage_of(ann, terms, edition)
  "{ids}, {shortage.at("withdrawn").int()} withdrawn, {shortage.at("excluded").int()} excluded"
}

test "a shortage blames a withdrawal before `only`, counts a corrected file once, and names its edition" {
  with_server(() => {
    (keeper, ann) = (admin(), sign_up("ann"))
    for at, terms in ["cc0", "closed", "closed"] {
      _ = scene.upload(keeper, "paper {at + 1}", terms: terms)
    }

    for id in [2, 3] { _ = scene.withdraw(keeper, id) }
    expect outcome(ann, ["cc0"]) == "[1], 2 withdrawn, 0 excluded"

    _ = scene.withdraw(keeper, 1)
    expect scene.upload(keeper, "paper 1", terms: "cc0", corrects: "1").int_at("id") == 7
    expect outcome(ann, ["cc0"]) == "[7], 2 withdrawn, 0 excluded"
    expect outcome(ann, []) == "[7], 2 withdrawn, 0 excluded"
    expect outcome(ann, ["cc0"], edition: 6) == "[], 3 withdrawn, 0 excluded"
    expect outcome(ann, ["cc0"], edition: 3) == "[1], 0 withdrawn, 2 excluded"
    expect shortage_of(ann, ["cc0"], edition: 1).1.at("explanation").text()
      == "2 places are empty. Edition 1 of the corpus has no other articles in this group."
  })
}
