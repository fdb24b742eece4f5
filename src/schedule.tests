import server/scenarios
import ./scenes { appoint_new, league_on_1_march_2027, schedule, with_server }

test "both squads see a game and each other's rosters, and nobody else does" with scenarios {
  with_server(() => {
    it = league_on_1_march_2027()
    for client in [it.chief, it.coach, it.oak_scorer, it.elm_scorer] {
      reply = client.get("/games/opener")
      expect reply.text_at("game.sessions.0.date") == "2027-03-01"
      expect reply.text_at("home_roster.0.id") == "al" and reply.text_at("away_roster.0.id") == "cy"
    }

    outsider = appoint_new(it.chief, "oak-jv", "coach")
    expect outsider.get("/games/opener").status() == 404
    expect outsider.get("/squads/oak/games").status() == 404
    expect schedule(it.coach, "extra", "oak", "elm", ["2027-03-02 16:00"]).status() == 403
  })
}

test "a squad's games are listed by when they begin" with scenarios {
  with_server(() => {
    it = league_on_1_march_2027()
    expect schedule(it.chief, "a", "elm", "oak", ["2027-03-01 18:00", "2027-03-02 16:00"]).status()
      == 200
    expect schedule(it.chief, "z", "oak", "elm", ["2027-02-27 16:00"]).status() == 200
    expect schedule(it.chief, "other", "oak-jv", "elm", ["2027-02-27 12:00"]).status() == 200

    reply = it.coach.get("/squads/oak/games")
    expect reply.int_at("games.size") == 3
    for at, id in ["z", "opener", "a"] { expect reply.text_at("games.{at}.id") == id }
  })
}

test "a game needs two squads, limits for both, and sessions in order" with scenarios {
  with_server(() => {
    chief = league_on_1_march_2027().chief
    expect schedule(chief, "g", "oak", "oak", ["2027-03-02 16:00"]).status() == 400
    expect schedule(chief, "g", "oak", "elm", []).status() == 400
    for (resumed, status) in [
      ("2027-03-01 18:00", 400),
      ("2027-03-02 15:59", 400),
      ("2027-03-02 16:00", 400),
      ("2027-03-02 18:00", 200),
      ("2027-03-03 09:00", 200),
    ] {
      expect schedule(chief, "g", "oak", "elm", ["2027-03-02 16:00", resumed]).status() == status
    }

    expect schedule(chief, "g", "oak", "ash", ["2027-03-02 16:00"]).text_at("error") == "no_squad"
    expect schedule(chief, "g", "oak", "elm", ["2026-12-31 16:00"]).text_at("error") == "no_limits"
  })
}

test "a squad's level is fixed once it has a game" with scenarios {
  with_server(() => {
    chief = league_on_1_march_2027().chief
    expect chief.put("/squads/oak", `{"name":"Oak","level":"jv"}`).text_at("error") == "has_games"
    expect chief.put("/squads/oak", `{"name":"Oak Hill","level":"varsity"}`).status() == 200
    expect chief.put("/squads/oak-jv", `{"name":"Oak B","level":"varsity"}`).status() == 200
  })
}
