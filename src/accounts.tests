import server/scenarios
import ./scene { admin, sign_up, with_server }

with scenarios

test "only the admin appoints and dismisses curators" {
  with_server(() => {
    (keeper, ann, bo) = (admin(), sign_up("ann"), sign_up("bo"))
    expect ann.put("/curators/ann", "").status() == 403
    expect keeper.put("/curators/nobody", "").status() == 404
    expect keeper.delete("/curators/keeper").status() == 403

    expect keeper.put("/curators/ann", "").status() == 204
    expect scene.upload(ann, "first").status() == 201
    expect ann.put("/curators/bo", "").status() == 403
    expect scene.upload(bo, "second").status() == 403

    expect keeper.delete("/curators/ann").status() == 204
    expect scene.upload(ann, "second").status() == 403
  })
}

test "logging out ends just that session, for good" {
  with_server(() => {
    (first, second) = (sign_up("ann"), scene.log_in("ann"))
    expect first.post("/logout", "").status() == 204
    for _ in 0..2 {
      expect first.get("/corpus").status() == 401 and second.get("/corpus").status() == 200
      scenarios.start([])
    }
  })
}
