import server/scenarios { move_clock, stored_rows }
import ./scenes { april_6, league_on_1_march_2027, schedule, threw, with_server, with_version }

const home_book = "/games/opener/batters/top-1-1-1/reports/home"
const away_book = "/games/opener/batters/top-1-1-1/reports/away"

test "only a team's own scorer writes in its book" with scenarios {
  with_server(() => {
    it = league_on_1_march_2027()
    expect it.oak_scorer.put(home_book, threw("al", 4)).status() == 200
    for other in [it.elm_scorer, it.coach, it.chief] {
      expect other.put(home_book, threw("al", 1)).status() == 403
      expect other.delete(home_book).status() == 403
    }

    expect scenes.sign_up("ann").put(home_book, threw("al", 1)).status() == 404
    expect it.elm_scorer.delete(away_book).status() == 404
    expect scenes.withdraw(it.oak_scorer, "top-1-1-1", "home").status() == 204
    expect stored_rows("batters").is_empty()
  })
}

test "the pitcher has to be on the team in the field, or to have been" with scenarios {
  with_server(() => {
    it = league_on_1_march_2027()
    expect it.oak_scorer.put(home_book, threw("cy", 4)).text_at("error") == "not_on_roster"
    expect it.oak_scorer.put("/games/opener/batters/bottom-1-1-1/reports/home", threw("cy", 4))
        .status()
      == 200
    expect it.chief.delete("/squads/oak/roster/al").status() == 204
    expect it.oak_scorer.put(home_book, threw("al", 4)).status() == 200
    expect it.oak_scorer.put(home_book, threw("al", -1)).status() == 400
    expect it.oak_scorer.put(home_book, scenes.void).status() == 400
  })
}

test "pitches are dated in one of the game's sessions, and not ahead of the local date"
    with scenarios {
  with_server(() => {
    it = league_on_1_march_2027()
    tomorrow = threw("al", 4, "2027-03-02")
    expect it.oak_scorer.put(home_book, tomorrow).text_at("error") == "no_session"
    expect schedule(it.chief, "opener", "oak", "elm", ["2027-03-01 08:00", "2027-03-02 16:00"])
        .status()
      == 200

    // It's 05:00 tomorrow in UTC, but 23:00 today six hours to the west.
    scenarios.kill()
    scenarios.start(["TZ=CST6"])
    move_clock(20h)
    expect it.oak_scorer.put(home_book, tomorrow).text_at("error") == "future_date"
    move_clock(1h)
    expect it.oak_scorer.put(home_book, tomorrow).status() == 200
  })
}

test "a game can't be moved out from under its pitches" with scenarios {
  with_server(() => {
    it = league_on_1_march_2027()
    expect it.oak_scorer.put(home_book, threw("al", 4)).status() == 200
    expect schedule(it.chief, "opener", "oak", "elm", ["2027-03-02 08:00"]).text_at("error")
      == "has_pitches"
    expect schedule(it.chief, "opener", "oak-jv", "elm", ["2027-03-01 08:00"]).text_at("error")
      == "has_pitches"
    expect schedule(it.chief, "opener", "oak", "elm", ["2027-03-01 07:00"]).status() == 200
  })
}

test "a late report or withdrawal doesn't clear a pitcher who is at the limit" with scenarios {
  with_server(() => {
    it = scenes.league_on_6_and_9_april_2026()
    third = "/games/opener/batters/top-1-1-3/reports/home"
    _ = it.home("top-1-1-1", threw("al", 52, april_6))
    _ = it.home("top-1-1-2", threw("al", 51, april_6))
    early = it.home("top-1-1-3", threw("al", 1, april_6, finished: false)).text_at("version")
    current = it.home("top-1-1-3", threw("al", 7, april_6)).text_at("version")
    for pitches in [1, 7] {
      late = it.oak_scorer.put(third, threw("al", pitches, april_6, finished: false))
      expect it.al_on(april_6) == "at_limit 110"
      expect late.status() == 409 and late.text_at("error") == "needs_version"
    }

    // A correction needs the current version, and can be sent twice.
    six = threw("al", 6, april_6)
    stale = it.oak_scorer.put(third, with_version(six, early))
    expect stale.status() == 409 and stale.text_at("error") == "stale_version"
    corrected = it.home("top-1-1-3", with_version(six, current))
    expect it.home("top-1-1-3", with_version(six, current)).body == corrected.body
    expect it.al_on(april_6) == "cleared 109"
    expect it.coach.get("/squads/oak/availability?date={april_6}").int_at("players.0.pitches_left")
      == 1

    // So does a withdrawal.
    bare = it.oak_scorer.delete(third)
    expect bare.status() == 409 and bare.text_at("error") == "needs_version"
    withdrawal = "{third}?version={corrected.text_at("version")}"
    expect it.oak_scorer.delete(withdrawal).status() == 204
    expect it.al_on(april_6) == "cleared 103"
    expect it.oak_scorer.delete(withdrawal).status() == 404
    _ = it.home("top-1-1-3", threw("al", 7, april_6))
    again = it.oak_scorer.delete(withdrawal)
    expect again.status() == 409 and again.text_at("error") == "stale_version"
    expect it.al_on(april_6) == "at_limit 110"
  })
}

test "a report is refused for its roster, then its session, its date and its version"
    with scenarios {
  with_server(() => {
    it = scenes.league_on_6_april_2026()
    it.host("opener", "oak", ["{april_6} 10:00", "2099-04-06 10:00"])
    it.keep_book(:home, "al", [5])
    for (pitcher, date, code) in [
      ("cy", "2099-04-07", "not_on_roster"),
      ("al", "2099-04-07", "no_session"),
      ("al", "2099-04-06", "future_date"),
      ("al", april_6, "needs_version"),
    ] {
      reply = it.oak_scorer.put(home_book, threw(pitcher, 4, date))
      expect reply.status() == 409 and reply.text_at("error") == code
    }

    expect it.al_on(april_6) == "cleared 5"
  })
}

test "a voided batter fixes a game's squads but not its dates, even once he's withdrawn"
    with scenarios {
  with_server(() => {
    it = scenes.league_on_6_april_2026()
    it.keep_book(:home, "al", [3])
    it.rule("top-1-1-1", scenes.void)
    expect scenes.withdraw(it.oak_scorer, "top-1-1-1", "home").status() == 204

    swapped = schedule(it.chief, "opener", "elm", "oak", ["{april_6} 10:00"])
    expect swapped.status() == 409 and swapped.text_at("error") == "has_pitches"
    expect schedule(it.chief, "opener", "oak", "elm", ["{scenes.april_7} 10:00"]).status() == 200
  })
}
