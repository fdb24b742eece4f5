import server/scenarios { Reply, TestClient, day, move_clock }
import ./scenes {
  april_6, league_on_1_march_2027, march_1, march_2, rule_on, schedule, threw, with_server, League,
}

fn on_day(it: League, date: Str) -> Reply { it.chief.get("/squads/oak/availability?date={date}") }

// A league in which Al is one pitch short of the limit.
fn league_at_109() -> League {
  it = league_on_1_march_2027()
  _ = it.home("top-1-1-1", threw("al", 99))
  _ = it.home("top-1-1-2", threw("al", 10))
  it
}

test "a coach sees who may pitch today, and how many throws remain" with scenarios {
  with_server(() => {
    it = league_on_1_march_2027()
    _ = it.home("top-1-1-1", threw("al", 45))
    today = it.coach.get("/squads/oak/availability")
    expect today.json_at("players.0")
      == `{"id":"al","name":"al","status":"cleared","pitches":45,`
        + `"daily_limit":110,"pitches_left":65,"pitches_before_more_rest":5,"available_on":"2027-03-01"}`
    expect today.int_at("players.1.pitches_before_more_rest") == 30
    expect it.al_on(march_2) == "resting 0"
      and on_day(it, march_2).text_at("players.0.available_on") == "2027-03-03"

    expect it.elm_scorer.get("/squads/oak/availability").status() == 404
    expect it.coach.get("/squads/oak/availability?date=9999-12-31").status() == 200
    expect it.coach.get("/squads/oak/availability?date=0000-01-01").text_at("error") == "no_limits"
  })
}

test "today is the federation's date, even when it's tomorrow in UTC" with scenarios {
  with_server(() => {
    it = league_on_1_march_2027()
    _ = it.home("top-1-1-1", threw("al", 25))
    scenarios.kill()
    scenarios.start(["TZ=CST6"])

    move_clock(20h)  // to 23:00 there
    evening = it.coach.get("/squads/oak/availability")
    expect evening.text_at("date") == "2027-03-01"
    expect evening.int_at("players.0.pitches_before_more_rest") == 5

    move_clock(1h)
    expect it.coach.get("/squads/oak/availability").text_at("date") == "2027-03-02"
  })
}

test "the higher count decides rest until the dispute is settled" with scenarios {
  with_server(() => {
    it = league_on_1_march_2027()
    _ = it.home("top-1-1-1", threw("al", 30))
    version = it.away("top-1-1-1", threw("al", 31)).text_at("version")
    expect it.al_on(march_2) == "resting 0"
    expect rule_on(it.chief, "top-1-1-1", version, threw("al", 30)).status() == 200
    expect it.al_on(march_2) == "cleared 0"
  })
}

test "a pitcher at the limit finishes the batter, and is never cleared for another" with scenarios {
  with_server(() => {
    it = league_at_109()
    expect it.al_on(march_1) == "cleared 109"
    _ = it.home("top-1-1-3", threw("al", 3, finished: false))
    expect it.al_on(march_1) == "finish_batter 112"
      and it.al_on(march_1, "oak-jv") == "at_limit 112"
    _ = it.away("top-1-1-3", threw("al", 4))
    expect it.al_on(march_1) == "at_limit 113"

    // If he faces another anyway, those pitches count too.
    _ = it.home("top-1-1-4", threw("al", 2, finished: false))
    expect it.al_on(march_1) == "at_limit 115"
    expect on_day(it, march_1).text_at("players.0.available_on") == "2027-03-05"
  })
}

// A league in which both books have Al two pitches short of the limit on 6 April.
fn league_at_108() -> League {
  it = scenes.league_on_6_april_2026()
  it.pitch("al", [54, 54])
  it
}

test "a book or a ruling that's merely behind doesn't stop him from finishing a batter he took over"
    with scenarios {
  with_server(() => {
    it = league_at_108()
    it.host("nightcap", "oak", ["2026-04-04 16:00", "{april_6} 16:00"])
    earlier = each(scenes.throws("bo", 2, april_6), scenes.throws("al", 2, "2026-04-04"))
    behind = scenes.account([earlier], false)
    _ = it.home("top-1-1-1", behind, "nightcap")
    version = it.away("top-1-1-1", behind, "nightcap").text_at("version")
    if each(false, true) {
      expect rule_on(it.chief, "top-1-1-1", version, behind, "nightcap").status() == 200
    }

    taken_over = scenes.account([earlier, scenes.throws("al", 2, april_6)], false)
    _ = it.home("top-1-1-1", taken_over, "nightcap")
    expect it.al_on(april_6) == "finish_batter 110"

    (next, status) =
      each((scenes.account([earlier], true), "at_limit"), (taken_over, "finish_batter"))
    _ = it.away("top-1-1-1", next, "nightcap")
    expect it.al_on(april_6) == "{status} 110"
  })
}

test "a book that has another pitcher in his place, or after him, ends his batter" with scenarios {
  with_server(() => {
    it = league_at_108()
    by_al = threw("al", 2, april_6, finished: false)
    _ = it.home("top-1-1-3", by_al)
    mistake = it.away("top-1-1-3", threw("bo", 2, april_6, finished: false))
    expect it.al_on(april_6) == "at_limit 110"

    _ = it.away("top-1-1-3", scenes.with_version(by_al, mistake.text_at("version")))
    expect it.al_on(april_6) == "finish_batter 110"

    relieved = [scenes.throws("al", 2, april_6), scenes.throws("bo", 1, april_6)]
    _ = it.home("top-1-1-3", scenes.account(relieved, false))
    expect it.al_on(april_6) == "at_limit 110"
  })
}

test "a batter who was left unfinished isn't the current one once play has moved on"
    with scenarios {
  with_server(() => {
    it = league_at_109()
    _ = it.home("top-1-1-3", threw("al", 3, finished: false))
    version = it.away("bottom-1-1-1", threw("cy", 1)).text_at("version")
    expect it.al_on(march_1) == "at_limit 112"
    expect rule_on(it.chief, "bottom-1-1-1", version, scenes.void).status() == 200
    expect it.al_on(march_1) == "finish_batter 112"

    // Nor is it once he has pitched in the second game of a doubleheader.
    start = each("2027-03-01 08:00", "2027-03-01 08:30")
    expect schedule(it.chief, "nightcap", "oak", "elm", [start]).status() == 200
    _ = it.home("top-1-1-1", threw("al", 1), "nightcap")
    expect it.al_on(march_1) == "at_limit 113"
  })
}

// Al has reached 111 on a batter who was left unfinished, and another game is set for that date.
// Ash is a third school, for which Di pitches. Returns that game's home scorer too.
fn left_unfinished_before(home: Str, away: Str, starts: [Str]) -> (League, TestClient) {
  it = league_at_109()
  _ = it.home("top-1-1-3", threw("al", 2, finished: false))
  scenes.add_squad(it.chief, "ash", "varsity")
  scenes.add_player(it.chief, "di", ["ash"])
  expect schedule(it.chief, "other", home, away, starts).status() == 200
  (scorer, id) = scenes.join("other-scorer")
  expect it.chief.put("/squads/{home}/staff/{id}", `{"roles":["scorer"]}`).status() == 200
  expect it.al_on(march_1) == "finish_batter 111"
  (it, scorer)
}

const other_leadoff = "/games/other/batters/top-1-1-1/reports/home"

test "play has moved on once either squad has begun a later game, whoever pitches in it"
    with scenarios {
  with_server(() => {
    (home, away, pitcher, start, status) = each(
      ("oak", "elm", "bo", "14:00", "at_limit"),
      ("ash", "oak", "di", "14:00", "at_limit"),  // Oak has only batted so far.
      ("elm", "ash", "cy", "14:00", "at_limit"),  // The batter's own squad has left.
      ("oak", "elm", "bo", "08:00", "at_limit"),  // They begin together, so either may be over.
      ("oak", "elm", "bo", "06:00", "finish_batter"),
      ("ash", "oak-jv", "di", "14:00", "finish_batter"),
    )

    (it, scorer) = left_unfinished_before(home, away, ["2027-03-01 {start}"])
    expect scorer.put(other_leadoff, threw(pitcher, 1)).status() == 200
    expect it.al_on(march_1) == "{status} 111"
    expect scenes.withdraw(scorer, "top-1-1-1", "home", "other").status() == 204
    expect it.al_on(march_1) == "finish_batter 111"
  })
}

test "a suspended game hasn't resumed until it has a batter on that date" with scenarios {
  with_server(() => {
    (it, scorer) = left_unfinished_before("oak", "elm", ["2027-02-27 16:00", "2027-03-01 14:00"])
    expect scorer.put(other_leadoff, threw("bo", 1, "2027-02-27")).status() == 200
    expect it.al_on(march_1) == "finish_batter 111"

    // An intentional walk takes no pitches, but it's still play.
    resumed = scenes.account([scenes.throws("bo", 1, "2027-02-27"), scenes.throws("bo", 0)], true)
    expect scorer.put(other_leadoff, resumed).status() == 200
    expect it.al_on(march_1) == "at_limit 111"
  })
}

// The opener is suspended, the second game is played, and the opener resumes that evening.
fn resume_opener_after_nightcap(it: League) {
  expect schedule(it.chief, "opener", "oak", "elm", ["2027-03-01 08:00", "2027-03-01 17:00"])
      .status()
    == 200
}

test "a game that resumes on the same date gives a pitcher at the limit no other batter"
    with scenarios {
  with_server(() => {
    it = league_on_1_march_2027()
    expect schedule(it.chief, "nightcap", "oak", "elm", ["2027-03-01 13:00"]).status() == 200

    // Al leaves a batter unfinished in one game, and later reaches the limit in the other.
    if each("opener", "nightcap") == "opener" {
      _ = it.home("top-1-1-1", threw("al", 5, finished: false))
      _ = it.home("top-1-1-1", threw("al", 99), "nightcap")
      _ = it.home("top-1-1-2", threw("al", 6), "nightcap")
      resume_opener_after_nightcap(it)
    } else {
      _ = it.home("top-1-1-1", threw("al", 99))
      _ = it.home("top-1-1-1", threw("al", 5, finished: false), "nightcap")
      resume_opener_after_nightcap(it)
      _ = it.home("top-1-1-2", threw("al", 6))
    }

    expect it.al_on(march_1) == "at_limit 110"
  })
}

test "a pitcher who reaches the limit in a game that has resumed may finish the batter"
    with scenarios {
  with_server(() => {
    it = league_at_109()
    expect schedule(it.chief, "nightcap", "oak", "elm", ["2027-03-01 13:00"]).status() == 200
    _ = it.home("top-1-1-1", threw("bo", 4), "nightcap")
    resume_opener_after_nightcap(it)
    _ = it.home("top-1-1-3", threw("al", 2, finished: false))
    expect it.al_on(march_1) == "finish_batter 111"
  })
}

test "pitches for two squads on one date add up, under the stricter limits" with scenarios {
  with_server(() => {
    it = league_on_1_march_2027()
    expect schedule(it.chief, "jv", "oak-jv", "elm", ["2027-03-01 06:00"]).status() == 200
    _ = it.away("top-1-1-1", threw("al", 40), "jv")
    _ = it.home("top-1-1-1", threw("al", 30))
    expect it.chief.delete("/squads/oak-jv/roster/al").status() == 204
    expect on_day(it, march_1).int_at("players.0.pitches_left") == 15
    expect it.al_on("2027-03-05") == "resting 0" and it.al_on("2027-03-06") == "cleared 0"
  })
}

test "a game that's suspended in the middle of a batter counts each pitch on its own date"
    with scenarios {
  with_server(() => {
    it = league_on_1_march_2027()
    version = it.home("top-1-1-1", threw("al", 31, finished: false)).text_at("version")
    ruled = rule_on(it.chief, "top-1-1-1", version, threw("al", 30, finished: false))
    expect ruled.status() == 200
    expect schedule(it.chief, "opener", "oak", "elm", ["2027-03-01 08:00", "2027-03-02 08:00"])
        .status()
      == 200
    move_clock(day)
    both = scenes.account([scenes.throws("al", 30), scenes.throws("al", 2, "2027-03-02")], true)
    _ = it.home("top-1-1-1", scenes.with_version(both, ruled.text_at("version")))

    expect on_day(it, march_1).int_at("players.0.pitches") == 30
    expect it.al_on(march_2) == "cleared 2" and it.al_on("2027-03-03") == "cleared 0"
  })
}

test "the longest rest is served in full, even if later limits are looser" with scenarios {
  with_server(() => {
    it = league_on_1_march_2027()
    strict = `{"daily_limit":50,"rest":[{"from_pitches":1,"days":30}]}`
    expect it.chief.put("/levels/varsity/limits/2027-03-01", strict).status() == 200
    expect it.chief.put("/levels/varsity/limits/2027-03-02", `{"daily_limit":200,"rest":[]}`)
        .status()
      == 200
    _ = it.home("top-1-1-1", threw("al", 1))
    expect it.al_on("2027-03-31") == "resting 0"
    expect on_day(it, "2027-03-31").text_at("players.0.available_on") == "2027-04-01"
  })
}
