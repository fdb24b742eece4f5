// Tests that cut across the routes: crashes, races, who may see what, and generated requests.
import json
import tasks
import server/access_test { Customer }
import server/request_search
import server/scenarios { Reply, TestClient }
import ./scenes { League, add_player, add_squad, appoint_new, league, threw, with_server }

// Both scorers report two batters at once. Elm's has one more pitch for each.
fn report_at_once(it: League) -> List<Reply> {
  tasks.map_index(4, at => {
    (scorer, side, pitches) = if at < 2 {
      (it.oak_scorer, "home", 4)
    } else {
      (it.elm_scorer, "away", 5)
    }

    scorer.put("/games/opener/batters/top-1-1-{1 + at % 2}/reports/{side}", threw("al", pitches))
  })
}

const all_reported = `[{"pitcher":"al","date":"2027-03-01","home":8,"away":10,"charged":10}]`

test "scorers who report at the same time don't overwrite each other" with scenarios {
  with_server(() => {
    it = league()
    replies = simulate(only: [], () => report_at_once(it))
    expect replies.all(reply => reply.status() == 200)
    expect it.coach.get("/games/opener/batters").json_at("pitchers") == all_reported
  })
}

test "whatever fails, an acknowledged report is kept, and a retry counts once" with scenarios {
  set_time_limit(120s)
  with_server(() => {
    it = league()
    replies = simulate(() => report_at_once(it))
    saved = json.parse(it.coach.get("/games/opener/batters").body)
    for at, reply in replies {
      if reply.end is not :status(200) { continue }
      (cell, side) = ("top-1-1-{1 + at % 2}", if at < 2 { "home" } else { "away" })
      expect saved.at("batters").items().any(line => {
        line.at("batter").text() == cell and line.at(side).at("overruled").opt_bool() == false
      })
    }

    expect report_at_once(it).all(reply => reply.status() == 200)
    expect it.coach.get("/games/opener/batters").json_at("pitchers") == all_reported
    expect it.coach.get("/squads/oak/availability").int_at("players.0.pitches") == 10
  })
}

// A customer here is a school whose two squads have played each other, and have a dispute.
fn set_up_school(name: Str) -> Customer {
  chief = scenes.chief_with_levels()
  (varsity, junior, player, game) =
    ("{name}-varsity", "{name}-junior", "{name}-pitcher", "{name}-scrimmage")
  add_squad(chief, varsity, "varsity")
  add_squad(chief, junior, "jv")
  add_player(chief, player, [varsity, junior])
  expect scenes.schedule(chief, game, varsity, junior, ["2027-03-01 08:00"]).status() == 200

  coach = appoint_new(chief, varsity, "coach")
  (home, away) = (appoint_new(chief, varsity, "scorer"), appoint_new(chief, junior, "scorer"))
  (spare, spare_id) = scenes.join("{name}-spare")
  expect chief.put("/squads/{varsity}/staff/{spare_id}", `{"roles":["coach","scorer"]}`).status()
    == 200

  // Without this, the access test tries the route on the spare, who then rightly sees everything.
  (_, umpire_id) = scenes.join("{name}-umpire")
  expect chief.put("/officials/{umpire_id}", "").status() == 204

  leadoff = "/games/{game}/batters/top-1-1-1"
  expect home.put("{leadoff}/reports/home", threw(player, 4)).status() == 200
  version = away.put("{leadoff}/reports/away", threw(player, 5)).text_at("version")
  ruling = `{"version":` + json.quote(version) + `,"account":` + threw(player, 5) + "}"
  expect chief.put("{leadoff}/ruling", ruling).status() == 200
  expect home.put("{leadoff}/reports/home", threw(player, 6)).status() == 200

  Customer {
    people: [coach, home, away],
    staff: [chief],
    staff_only: [
      "/officials/*",
      "/players/*",
      "/disputes",
      "PUT /levels/*",
      "PUT DELETE /squads/*",
      "PUT /games/:game",
      "/games/:game/batters/:batter/ruling",
    ],
    refused: [(coach, "PUT DELETE /games/*")],
    leavers: [(spare, chief.new_request("DELETE", "/squads/{varsity}/staff/{spare_id}", ""))],
  }
}

test "each route keeps schools apart" with scenarios {
  set_time_limit(5m)
  access_test.run(with_server, set_up_school, [:shared("/levels/*")])
}

test "no sequence of requests breaks a rule" (seed: request_search.Seed) with scenarios {
  set_time_limit(5m)
  request_search.run(with_server, seed, set_up_school)
}
