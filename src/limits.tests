// Tries each limit on a request, at the most that it allows and at one more.
import json
import server/scenarios { Reply, TestClient }
import ./scene { admin, refused_name, sign_up, with_six_papers }

with scenarios

// Each group has a field of its own.
fn ask_for_groups(researcher: TestClient, count: Size, share: Int = 1) -> Reply {
  groups = List.filled_by(count, n => {
    criteria = json.object().put("fields", ["field {n}"])
    json.object().put("name", "{n}").put("share", share).object("criteria", criteria).finish()
  })

  start = `{"title":"T","seed":"1","size":2,"journal_cap":9,"groups":[`
  researcher.post("/samples", start + groups.join(",") + "]}")
}

test "a sample may have 200 groups, and a share may be 1,000,000" {
  with_six_papers(() => {
    ann = sign_up("ann")
    expect ask_for_groups(ann, 200).status() == 201
    expect refused_name(ask_for_groups(ann, 201)) == "groups"
    expect ask_for_groups(ann, 1, share: 1_000_000).status() == 201
    expect refused_name(ask_for_groups(ann, 1, share: 1_000_001)) == "groups[0].share"
  })
}

fn split_into(owner: TestClient, id: Str, count: Size) -> Reply {
  portions = List.filled_by(count, n => json.object().put("name", "{n}").put("share", 1).finish())
  owner.put("/samples/{id}/split", `{"portions":[` + portions.join(",") + "]}")
}

test "a split has 2 to 20 portions" {
  with_six_papers(() => {
    ann = sign_up("ann")
    id = scene.ask_one_group(ann, 2).text_at("sample")
    for count in [1, 21] {
      expect refused_name(split_into(ann, id, count)) == "portions"
    }

    expect split_into(ann, id, 20).status() == 200
  })
}

test "a journal may have 200 characters, and a year may be 9999" {
  with_six_papers(() => {
    keeper = admin()
    expect refused_name(scene.upload(keeper, "paper 7", journal: "é".repeat(201))) == "journal"
    expect scene.upload(keeper, "paper 7", journal: "é".repeat(200)).status() == 201
    expect refused_name(scene.upload(keeper, "paper 8", year: 10_000)) == "year"
    expect scene.upload(keeper, "paper 8", year: 9_999).status() == 201
  })
}
