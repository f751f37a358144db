import json
import server/scenarios { TestClient, anonymous, checkpoint, start }
import ./main
import ./scene { admin, log_in, sign_up, try_login, with_server }

with scenarios

// An empty setting is an absent one.
fn restart(name: Str, password: Str) { start(["ADMIN_NAME={name}", "ADMIN_PASSWORD={password}"]) }

// Keeper uploads three files and appoints Cara. The steps get each of them, with the id of a sample
// of size 1 that they've saved.
fn with_keeper_and_cara(steps: fn((TestClient, Text), (TestClient, Text))) {
  with_server(() => {
    (keeper, cara) = (admin(), sign_up("cara"))
    scene.stock(keeper, 1, 3, "biology")
    expect keeper.put("/curators/cara", "").status() == 204
    steps(
      (keeper, scene.ask(keeper, 1).text_at("sample")),
      (cara, scene.ask(cara, 1).text_at("sample")),
    )
  })
}

test "unchanged or absent settings change nothing" {
  with_keeper_and_cara(((keeper, _), (cara, _)) => {
    for at, (name, password) in [
      ("keeper", "a long password"),
      ("", ""),
      ("KEEPER", "a long password"),
      ("keeper", ""),
      ("", "a different password"),
    ] {
      restart(name, password)
      expect scene.upload(keeper, "keeper's {at}").status() == 201
      expect scene.upload(cara, "cara's {at}").status() == 201
    }
  })
}

test "a different password replaces the admin's, ends their sessions and dismisses the curators" {
  with_keeper_and_cara(((thief, keepers_sample), (cara, caras_sample)) => {
    since = checkpoint()
    restart("keeper", "a different password")
    expect try_login("keeper", "a long password").status() == 401
    expect thief.get("/corpus").status() == 401
    expect since.was_logged("every curator is now a researcher")

    expect scene.enlarge(cara, caras_sample, 2).status() == 201
    expect scene.upload(cara, "paper 4").status() == 403
    expect scene.withdraw(cara, 1).status() == 403

    keeper = log_in("keeper", "a different password")
    expect scene.enlarge(keeper, keepers_sample, 2).status() == 201
    expect keeper.put("/curators/cara", "").status() == 204
    expect scene.upload(cara, "paper 4").status() == 201
    restart("keeper", "a different password")
    expect scene.upload(cara, "paper 5").status() == 201
  })
}

test "a new name makes the one admin, but a member's name or a bad password changes nothing" {
  with_keeper_and_cara(((keeper, keepers_sample), (cara, _)) => {
    _ = sign_up("bo")
    restart("second", "a long password")
    second = log_in("second", "a long password")
    expect scene.upload(keeper, "paper 4").status() == 403
    expect scene.withdraw(keeper, 1).status() == 403
    expect keeper.put("/curators/bo", "").status() == 403
    expect scene.enlarge(keeper, keepers_sample, 2).status() == 201
    expect scene.upload(cara, "paper 4").status() == 403
    expect scene.upload(second, "paper 4").status() == 201
    expect second.put("/curators/bo", "").status() == 204

    bo = log_in("bo")
    refused: List<(Text, Text)> = [
      ("cara", "a long password"),
      ("bo", "a different password"),
      ("keeper", "a long password"),
      ("second", "short"),
      ("second", "iloveyou"),
      ("second", "a line break\n"),
      ("third", "short"),
      (" third", "a different password"),
      ("long".repeat(300), "a different password"),
      ("", "a different password"),
      ("third", ""),
    ]

    for at, (name, password) in refused {
      since = checkpoint()
      restart(name, password)
      expect since.was_logged("WARNING: ADMIN_NAME and ADMIN_PASSWORD changed nothing")
      expect try_login("second", "a long password").status() == 200
      expect scene.upload(bo, "bo's {at}").status() == 201
      expect second.put("/curators/bo", "").status() == 204
      expect scene.upload(cara, "cara's {at}").status() == 403
      expect scene.upload(keeper, "keeper's {at}").status() == 403
    }
  })
}

test "a former admin may be appointed, and a password that was replaced first stays shut out" {
  with_server(() => {
    thief = admin()
    restart("keeper", "a different password")
    restart("second", "a third password")
    expect log_in("second", "a third password").put("/curators/keeper", "").status() == 204

    expect try_login("keeper", "a long password").status() == 401
    expect scene.upload(thief, "paper 1").status() == 401
    expect scene.upload(log_in("keeper", "a different password"), "paper 1").status() == 201
  })
}

test "a server with no accounts doesn't start with settings that can't make its admin" {
  (name, password) = each(("keeper", "short"), ("keeper", ""), (" keeper", "a long password"))
  settings = ["ADMIN_NAME={name}", "ADMIN_PASSWORD={password}", "PORT=8090", "DATA=data"]
  scenarios.run(main.main, autostart: false, settings: settings.map(it => it[..]), () => {
    expect scenarios.run_command("").exit_code == 2
  })
}

type Name = keeper | second | cara | bo
type Password = first | second | third | short
type Step = restart(Name, Password) | restart_without_settings | join(Name) | appoint(Name)
type Steps = List<Step> where it.size <= 8

fn Password.typed(self) -> Text {
  if self is :short { "short" } else { "the {@name} password" }
}

// What a token lets its holder do. These two requests name nothing, so they change nothing.
type Power = signed_out | researcher | curator | admin

fn power_of(client: TestClient) -> Power {
  match (scene.withdraw(client, 1).status(), client.put("/curators/nobody", "").status()) {
    (401, 401) => :signed_out
    (403, 403) => :researcher
    (404, 403) => :curator
    (404, 404) => :admin
    else => panic("a token has one of those powers")
  }
}

data Account { password: Password, power: Power, client: TestClient }

// Who should be able to do what, by README.md's rules. `ended` has the sessions that should be
// over.
data Model { accounts: Map<Name, Account> = Map(), ended: List<TestClient> = [] }

fn Model.add(edit self, name: Name, password: Password, power: Power) {
  @accounts[name] = Account { password, power, client: log_in(name.name, password.typed()) }
}

fn Model.take_step(edit self, step: Step) {
  match step {
    :restart_without_settings => restart("", "")
    :restart(name, password) => {
      restart(name.name, password.typed())
      if password is :short { return }
      if @accounts.get(name) is some(account) {
        if account.power is not :admin or account.password == password { return }
        @ended.push(account.client)
      }

      for _, edit account in @accounts { account.power = :researcher }
      @add(name, password, :admin)
    }
    :join(name) => if not @accounts.has(name) {
      body = json.object().put("name", name.name).put("password", Password.first.typed()).finish()
      expect anonymous().post("/join", body).status() == 200
      @add(name, :first, :researcher)
    }
    :appoint(name) => {
      appointer = @accounts.values().first_where(it => it.power is :admin)?.client
        else panic("there's an admin")
      _ = appointer.put("/curators/{name.name}", "")
      if edit @accounts.get(name) is some(account) and account.power is :researcher {
        account.power = :curator
      }
    }
  }
}

test "after any restarts, just the last admin that the settings made and their curators have power" (
  steps: Steps,
) {
  set_time_limit(120s)
  scenarios.run(main.main, autostart: false, () => {
    var model = Model {}
    for step in [Step.restart(:keeper, :first), :join(:cara), :appoint(:cara)] + steps {
      model.take_step(step)
      for _, account in model.accounts { expect power_of(account.client) == account.power }
      for client in model.ended { expect power_of(client) == :signed_out }
    }

    for name in Name.all {
      for password in Password.all {
        is_theirs = model.accounts.get(name)?.password == password
        expect try_login(name.name, password.typed()).status() == if is_theirs { 200 } else { 401 }
      }
    }
  })
}

test "whatever fails as the password is replaced, the server doesn't serve the old admin or curators" {
  set_time_limit(120s)
  with_keeper_and_cara(((thief, _), (cara, _)) => {
    early = simulate(() => {
      restart("keeper", "a different password")
      [scene.withdraw(thief, 1), scene.withdraw(cara, 2)]
    })

    expect not early.any(reply => reply.end is :status(200))
    expect scene.withdraw(thief, 1).status() == 401 and scene.withdraw(cara, 2).status() == 403
    expect log_in("keeper", "a different password").get("/corpus").int_at("withdrawn") == 0
  })
}
