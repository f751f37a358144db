import server/scenarios
import ./scene { admin, sign_up, with_server }

with scenarios

test "only the admin appoints and dismisses curators" {
  with_server(() => {
    (keeper, ann, bo) = (admin(), sign_up("ann"), sign_up("bo"))
    expect ann.put("/curators/ann", "").status() == 403
    expect keeper.put("/curators/nobody", "").status() == 404
    expect keeper.delete("/curators/keeper").status() == 403

    expect keeper.put("/curators/ann", "").status() == 204
    expect scene.upload(ann, "first").status() == 201
    expect ann.put("/curators/bo", "").status() == 403
    expect scene.upload(bo, "second").status() == 403

    expect keeper.delete("/curators/ann").status() == 204
    expect scene.upload(ann, "second").status() == 403
  })
}
