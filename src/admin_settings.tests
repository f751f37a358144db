import json
import server/scenarios { Reply, TestClient, anonymous, as_user, checkpoint, start }
import ./scene { admin, sign_up, with_server }

with scenarios

// An empty setting is an absent one.
fn restart(name: Str, password: Str) { start(["ADMIN_NAME={name}", "ADMIN_PASSWORD={password}"]) }

fn try_login(name: Str, password: Str) -> Reply {
  anonymous().post("/login", json.object().put("name", name).put("password", password).finish())
}

fn logged_in(name: Str, password: Str) -> TestClient {
  as_user(name).with_login(try_login(name, password))
}

// Keeper uploads three files and appoints Cara. The steps get each of them, with the id of a sample
// of size 1 that they've saved.
fn with_keeper_and_cara(steps: fn((TestClient, Text), (TestClient, Text))) {
  with_server(() => {
    (keeper, cara) = (admin(), sign_up("cara"))
    scene.stock(keeper, 1, 3, "biology")
    expect keeper.put("/curators/cara", "").status() == 204
    steps(
      (keeper, scene.ask(keeper, 1).text_at("sample")),
      (cara, scene.ask(cara, 1).text_at("sample")),
    )
  })
}

test "unchanged or absent settings change nothing" {
  with_keeper_and_cara(((keeper, _), (cara, _)) => {
    for at, (name, password) in [
      ("keeper", "keeper password"),
      ("", ""),
      ("KEEPER", "keeper password"),
      ("keeper", ""),
      ("", "a different password"),
    ] {
      restart(name, password)
      expect scene.upload(keeper, "keeper's {at}").status() == 201
      expect scene.upload(cara, "cara's {at}").status() == 201
    }
  })
}

test "a different password replaces the admin's, ends their sessions and dismisses the curators" {
  with_keeper_and_cara(((thief, keepers_sample), (cara, caras_sample)) => {
    since = checkpoint()
    restart("keeper", "a different password")
    expect try_login("keeper", "keeper password").status() == 401
    expect thief.get("/corpus").status() == 401
    expect since.was_logged("every curator is now a researcher")

    expect scene.enlarge(cara, caras_sample, 2).status() == 201
    expect scene.upload(cara, "paper 4").status() == 403
    expect scene.withdraw(cara, 1).status() == 403

    keeper = logged_in("keeper", "a different password")
    expect scene.enlarge(keeper, keepers_sample, 2).status() == 201
    expect keeper.put("/curators/cara", "").status() == 204
    expect scene.upload(cara, "paper 4").status() == 201
    restart("keeper", "a different password")
    expect scene.upload(cara, "paper 5").status() == 201
  })
}

test "a new name makes the one admin, but a member's name or a bad password changes nothing" {
  with_keeper_and_cara(((keeper, keepers_sample), (cara, _)) => {
    _ = sign_up("bo")
    restart("second", "keeper password")
    second = logged_in("second", "keeper password")
    expect scene.upload(keeper, "paper 4").status() == 403
    expect scene.withdraw(keeper, 1).status() == 403
    expect keeper.put("/curators/bo", "").status() == 403
    expect scene.enlarge(keeper, keepers_sample, 2).status() == 201
    expect scene.upload(cara, "paper 4").status() == 403
    expect scene.upload(second, "paper 4").status() == 201
    expect second.put("/curators/bo", "").status() == 204

    bo = scene.log_in("bo")
    for at, (name, password) in [
      ("cara", "keeper password"),
      ("bo", "a different password"),
      ("keeper", "keeper password"),
      ("second", "short"),
      ("second", "iloveyou"),
      ("second", "a line break\n"),
      ("third", "short"),
      (" third", "a different password"),
    ] {
      since = checkpoint()
      restart(name, password)
      expect since.was_logged("WARNING: ADMIN_NAME and ADMIN_PASSWORD changed nothing")
      expect try_login("second", "keeper password").status() == 200
      expect scene.upload(bo, "bo's {at}").status() == 201
      expect second.put("/curators/bo", "").status() == 204
      expect scene.upload(cara, "cara's {at}").status() == 403
      expect scene.upload(keeper, "keeper's {at}").status() == 403
    }
  })
}
