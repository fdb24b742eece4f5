import json
import server/scenarios { Reply, TestClient }
import ./scenes { varsity_limits, with_server }

const limits_path = "/levels/varsity/limits/2027-01-01"

test "only the chief appoints and dismisses officials" with scenarios {
  with_server(() => {
    chief = scenes.log_in("chief")
    (ann, ann_id) = scenes.join("ann")
    (_, bo_id) = scenes.join("bo")
    expect ann.put("/officials/{ann_id}", "").status() == 403
    expect chief.put("/officials/nobody", "").status() == 404

    expect chief.put("/officials/{ann_id}", "").status() == 204
    expect ann.put(limits_path, varsity_limits).status() == 200
    expect ann.put("/officials/{bo_id}", "").status() == 403

    expect chief.delete("/officials/{ann_id}").status() == 204
    expect ann.put(limits_path, varsity_limits).status() == 403
  })
}

test "the chief can't be dismissed" with scenarios {
  with_server(() => {
    login = scenarios.anonymous().post("/login", "name=chief&password=chief+password", :form)
    expect scenes.log_in("chief").delete("/officials/{login.text_at("id")}").status() == 403
  })
}

fn try_login(name: Str, password: Str) -> Reply {
  scenarios.anonymous()
    .post("/login", json.object().put("name", name).put("password", password).finish())
}

fn change_password(client: TestClient, password: Str, new_password: Str) -> Reply {
  client.post(
    "/password",
    json.object().put("password", password).put("new_password", new_password).finish(),
  )
}

test "a new password shuts out the old one, and the account's other tokens" with scenarios {
  with_server(() => {
    first = scenes.league().oak_scorer
    second = scenes.log_in("oak-scorer")
    (old_password, new_password) = ("oak-scorer password", "a fresh start")
    expect change_password(first, "a wrong guess", new_password).status() == 403
    for weak in ["", "short", "password", "x".repeat(5000)] {
      refusal = scenarios.anonymous().post("/join", "name=ann&password={weak}", :form)
      expect refusal.status() == 400
      expect change_password(first, old_password, weak).status() == 400
    }

    expect first.get("/squads").status() == 200 and second.get("/squads").status() == 200
    expect try_login("oak-scorer", old_password).status() == 200

    expect change_password(first, old_password, new_password).status() == 204
    if each(false, true) { scenarios.start([]) }
    expect second.get("/squads").status() == 401
    expect try_login("oak-scorer", old_password).status() == 401
    third = scenarios.as_user("third").with_login(try_login("oak-scorer", new_password))
    for scorer in [first, third] {
      expect scorer.put("/games/opener/batters/top-1-1-1/reports/home", scenes.threw("al", 4))
          .status()
        == 200
    }
  })
}

// Restarts the server with that ADMIN_NAME, and the password that `scenes.log_in` gives.
fn start_with_admin(name: Str) {
  scenarios.start(["ADMIN_NAME={name}", "ADMIN_PASSWORD={name} password"])
}

test "a new chief replaces the old one, and can dismiss whom he appointed" with scenarios {
  with_server(() => {
    it = scenes.league()
    (bea, bea_id) = scenes.join("bea")
    expect it.chief.put("/officials/{bea_id}", "").status() == 204
    for at, official in [it.chief, bea] {
      version = it.home("top-1-1-{at + 1}", scenes.threw("al", 9)).text_at("version")
      expect scenes.rule_on(official, "top-1-1-{at + 1}", version, scenes.threw("al", 5)).status()
        == 200
    }

    start_with_admin("second")
    expect it.chief.get("/disputes").status() == 401
    expect scenes.log_in("chief").get("/disputes").status() == 403

    second = scenes.log_in("second")
    listed = second.get("/officials")
    expect listed.int_at("officials.size") == 2 and listed.text_at("officials.1.name") == "second"
    expect listed.json_at("officials.0")
      == json.object().put("id", bea_id).put("name", "bea").finish()
    expect bea.get("/officials").status() == 403
    expect second.delete("/officials/{bea_id}").status() == 204
    expect bea.get("/disputes").status() == 403
    expect it.al_on("2027-03-01") == "cleared 10"

    start_with_admin("chief")
    expect scenes.log_in("chief").get("/disputes").status() == 403
    listed_again = second.get("/officials")
    expect listed_again.int_at("officials.size") == 1
      and listed_again.text_at("officials.0.name") == "second"
  })
}
