import server/scenarios { anonymous, power_loss, start }
import ./scene { admin, ask, sign_up, stock, with_server }

with scenarios

test "anyone with its id sees a saved sample, and only its owner lists it" {
  with_server(() => {
    (keeper, ann, bo) = (admin(), sign_up("ann"), sign_up("bo"))
    stock(keeper, 1, 3, "biology")
    saved = ask(ann, 3)
    id = saved.text_at("sample")
    power_loss()
    start([])

    expect anonymous().get("/samples/{id}/versions/1").body == saved.body
    shown = anonymous().get("/samples/{id}")
    expect shown.text_at("recipe.seed") == "seed" and shown.int_at("versions.0.drawn") == 2
    expect shown.text_at("recipe.groups.0.criteria.fields.0") == "biology"
    for path in ["x", "{id}/versions/0", "{id}/versions/2", "{id}/versions/{Int.min_value()}"] {
      expect anonymous().get("/samples/{path}").status() == 404
    }

    expect ann.get("/samples").text_at("samples.0.id") == id
    expect bo.get("/samples").int_at("samples.size") == 0
  })
}
