import server/scenarios
import ./scenes {
  account, add_player, appoint_new, april_6, april_7, april_9, league_on_6_april_2026,
  league_with_violation, rule_on, send_decision, threw, throws, violations_in, with_server,
}

// Whether that decision on Al's violation gets 409 with that code, and changes nothing.
fn is_refused(it: scenes.League, version: Str, outcome: Str, code: Str, note: Str = "") -> Bool {
  before = it.chief.get("/violations").body
  reply = send_decision(it.chief, version, outcome, note)
  reply.status() == 409
    and reply.text_at("error") == code
    and it.chief.get("/violations").body == before
}

test "a batter begun at the limit is a violation, which the second book confirms" with scenarios {
  with_server(() => {
    it = league_on_6_april_2026()
    it.pitch("al", [55, 54, 6, 0])
    expect it.chief.get("/violations").body == `{"violations":[]}`

    _ = it.home("top-1-1-5", threw("al", 3, april_6))
    expect it.violations() == ["al 04-06 over_limit provisional 118 open"]
    expect it.chief.get("/violations").int_at("violations.0.daily_limit") == 110
    expect is_refused(it, it.violation_version(), "upheld", "not_confirmed")

    _ = it.away("top-1-1-5", threw("al", 3, april_6))
    expect it.violations() == ["al 04-06 over_limit confirmed 118 open"]
  })
}

test "batters who bat out of turn show a violation, if they're numbered as they came up"
    with scenarios {
  with_server(() => {
    it = league_on_6_april_2026()
    it.pitch("al", [55, 50, 5, 4])  // The fourth in the lineup saw the 5.
    expect it.violations() == ["al 04-06 over_limit confirmed 114 open"]
  })
}

test "a ruling ends or confirms a violation" with scenarios {
  with_server(() => {
    it = league_on_6_april_2026()
    it.pitch("bo", [55, 54, 4])
    disputed = it.away("top-1-1-2", threw("bo", 55, april_6)).text_at("version")
    expect it.violations() == ["bo 04-06 over_limit provisional 114 open"]
    seen = it.violation_version()

    ruled = rule_on(it.chief, "top-1-1-2", disputed, threw("bo", 54, april_6)).text_at("version")
    expect it.violations().is_empty()
    expect send_decision(it.chief, seen, "upheld", "", "bo/{april_6}/over_limit").status() == 404

    expect rule_on(it.chief, "top-1-1-2", ruled, threw("bo", 55, april_6)).status() == 200
    expect it.violations() == ["bo 04-06 over_limit confirmed 114 open"]
  })
}

test "a violation is shown to the coaches of the squad that he pitched for, until he leaves"
    with scenarios {
  with_server(() => {
    it = league_on_6_april_2026()
    add_player(it.chief, "cy", ["oak", "oak-jv"])
    it.host("juniors", "oak-jv", ["{april_7} 10:00"])
    it.pitch("cy", [24, 6])
    disputed = it.away("top-1-1-2", threw("cy", 7, april_6)).text_at("version")
    it.pitch("cy", [5], april_7, "juniors")
    expect it.violations() == ["cy 04-07 rest_day provisional 5 open"]
    expect it.chief.get("/violations").json_at("violations.0.rest_from") == `["2026-04-06"]`

    expect rule_on(it.chief, "top-1-1-2", disputed, threw("cy", 7, april_6)).status() == 200
    juniors = "/squads/oak-jv/violations"
    coach = appoint_new(it.chief, "oak-jv", "coach")
    expect violations_in(coach.get(juniors)) == ["cy 04-07 rest_day confirmed 5 open"]
    expect violations_in(it.coach.get("/squads/oak/violations")).is_empty()
    expect it.oak_scorer.get(juniors).status() == 403
    expect appoint_new(it.chief, "elm-jv", "coach").get(juniors).status() == 404
    expect coach.get("/violations").status() == 403
    expect it.chief.get("/squads/ash/violations").status() == 404

    expect it.chief.delete("/squads/oak-jv/roster/cy").status() == 204
    expect violations_in(coach.get(juniors)).is_empty()
    expect violations_in(it.chief.get(juniors)) == ["cy 04-07 rest_day confirmed 5 open"]
  })
}

test "finishing a suspended batter on a rest day is a violation, and earns more rest"
    with scenarios {
  with_server(() => {
    it = league_on_6_april_2026()
    add_player(it.chief, "di", ["oak", "oak-jv"])
    it.host("opener", "oak", ["{april_6} 10:00", "2026-04-08 10:00"])
    suspended = threw("di", 76, april_6, finished: false)
    resumed = account([throws("di", 76, april_6), throws("di", 31, "2026-04-08")], true)
    for said in [suspended, resumed] {
      _ = it.home("top-1-1-1", said)
      _ = it.away("top-1-1-1", said)
    }

    for date in [april_9, "2026-04-10"] {
      it.host("on-{date}", "oak", ["{date} 10:00"])
      it.pitch("di", [1], date, "on-{date}")
    }

    first = it.chief.get("/violations?limit=1")
    expect violations_in(first) == ["di 04-09 rest_day confirmed 1 open"]
    expect first.json_at("violations.0.rest_from") == `["2026-04-06","2026-04-08"]`

    second = it.chief.get("/violations?limit=1&cursor={first.text_at("next")}")
    expect violations_in(second) == ["di 04-08 rest_day confirmed 31 open"]
    expect second.json_at("violations.0.rest_from") == `["2026-04-06"]`
    expect not second.body.contains("next") and not second.body.contains("daily_limit")
  })
}

test "the schedule says which of his games may have been last" with scenarios {
  with_server(() => {
    it = league_on_6_april_2026()
    add_player(it.chief, "ed", ["oak", "oak-jv"])
    it.host("juniors", "oak-jv", ["{april_6} 14:00"])
    it.pitch("ed", [50, 35])
    it.pitch("ed", [4], game: "juniors")
    for list in ["/violations", "/squads/oak/violations", "/squads/oak-jv/violations"] {
      page = it.chief.get(list)
      expect violations_in(page) == ["ed 04-06 over_limit confirmed 89 open"]
      expect page.int_at("violations.0.daily_limit") == 80
    }

    it.host("opener", "oak", ["{april_6} 10:00", "{april_6} 16:00"])
    expect it.violations() == ["ed 04-06 over_limit provisional 89 open"]
    it.host("juniors", "oak-jv", ["{april_6} 16:00"])
    expect it.violations() == ["ed 04-06 over_limit provisional 89 open"]
    it.host("juniors", "oak-jv", ["{april_6} 09:00"])
    expect it.violations().is_empty()
  })
}

test "a game with no pitches is shown as in a history, and plays no other part" with scenarios {
  with_server(() => {
    it = league_on_6_april_2026()
    it.host("juniors", "oak-jv", ["{april_6} 14:00", "{april_7} 14:00"])
    it.pitch("al", [0], april_6, "juniors")
    it.pitch("al", [0], april_7, "juniors", inning: 2)
    it.pitch("al", [55, 54, 6])
    expect it.violations().is_empty()

    it.pitch("al", [1], inning: 2)
    expect it.violations() == ["al 04-06 over_limit confirmed 116 open"]
    expect it.chief.get("/violations").json_at("violations.0.games")
      == it.coach.get("/squads/oak/roster/al/days?through={april_6}").json_at("days.0.games")
    expect violations_in(it.chief.get("/squads/oak-jv/violations")).is_empty()
  })
}

test "the longest rest covers its last day, and no more" with scenarios {
  with_server(() => {
    it = league_on_6_april_2026()
    longest = `{"daily_limit":110,"rest":[{"from_pitches":2,"days":30}]}`
    expect it.chief.put("/levels/varsity/limits/2026-01-01", longest).status() == 200
    it.host("opener", "oak", ["{april_6} 10:00", "2026-05-06 10:00", "2026-05-07 10:00"])
    it.pitch("al", [2])
    it.pitch("al", [1], "2026-05-06", inning: 2)
    it.pitch("al", [1], "2026-05-07", inning: 3)
    expect it.violations() == ["al 05-06 rest_day confirmed 1 open"]
  })
}

test "the pages have each violation once, by date, player and kind" with scenarios {
  with_server(() => {
    it = league_on_6_april_2026()
    add_player(it.chief, "al-2", ["oak"])
    var expected = List<Text>()
    for date in [april_7, april_6] {
      for player in ["al", "al-2", "bo"] {
        it.host("{player}-{date}", "oak", ["{date} 10:00"])
        it.pitch(player, [55, 55, 1], date, "{player}-{date}")
        expected.push("{player} {date[5..]} over_limit confirmed 111 open")
        if date == april_7 { expected.push("{player} 04-07 rest_day confirmed 111 open") }
      }
    }

    list = each("/violations", "/squads/oak/violations")
    for limit in [1, 2, 9] {
      var cursor: Text? = "nonsense"
      for lines in expected.chunks(limit) {
        page = it.chief.get("{list}?limit={limit}&cursor={cursor else panic("a page is missing")}")
        expect violations_in(page) == lines
        cursor = json.parse(page.body).at("next").opt_text()
      }

      expect cursor is none
    }

    expect it.chief.get("{list}?limit=201").status() == 400

    // A cursor outlasts the violation that it comes after.
    next = it.chief.get("{list}?limit=3").text_at("next")
    it.set_limit("varsity", 120)
    expect violations_in(it.chief.get("{list}?cursor={next}")) == [expected[3], expected[5]]
  })
}

// ## Decisions

test "a decision is in force just while the facts are those that the official saw" with scenarios {
  with_server(() => {
    it = league_with_violation()
    seen = it.violation_version()
    expect send_decision(it.chief, seen, "upheld", "Forfeit").status() == 204
    expect it.violations("state=upheld") == ["al 04-06 over_limit confirmed 118 upheld"]
    expect it.violations("state=open").is_empty()
    expect violations_in(it.coach.get("/squads/oak/violations?state=open")).is_empty()
    upheld = `{"violations":[{"player":"al","date":"2026-04-06","kind":"over_limit",`
      + `"state":"upheld","decision":{"outcome":"upheld","note":"Forfeit"},"version":`
      + json.quote(it.violation_version())
      + `,"evidence":"confirmed","pitches":118,`
      + `"games":[{"game":"opener","squad":"oak","pitches":118}],"daily_limit":110}]}`
    expect it.coach.get("/squads/oak/violations").body == upheld

    expect send_decision(it.chief, seen, "upheld", "Forfeit").status() == 204
    expect is_refused(it, seen, "dismissed", "stale_version", "Forfeit")
    expect is_refused(it, seen, "upheld", "stale_version", "Another note")

    _ = it.home("top-1-1-6", threw("al", 2, april_6))
    expect it.violations("state=open") == ["al 04-06 over_limit confirmed 120 open"]
    expect it.chief.get("/violations").text_at("violations.0.decision.outcome") == "upheld"
    expect is_refused(it, seen, "upheld", "stale_version", "Forfeit")

    expect scenes.withdraw(it.oak_scorer, "top-1-1-6", "home").status() == 204
    expect it.chief.get("/violations").body == upheld
    scenes.cut_power()
    expect it.chief.get("/violations").body == upheld
  })
}

test "an upheld violation that no longer holds is listed until it's dismissed" with scenarios {
  with_server(() => {
    it = league_with_violation()
    seen = it.violation_version()
    expect send_decision(it.chief, seen, "upheld").status() == 204

    it.set_limit("varsity", 120)
    expect it.violations("state=open") == ["al 04-06 over_limit lapsed 118 open"]
    expect it.chief.get("/violations").int_at("violations.0.daily_limit") == 110
    lapsed = it.violation_version()
    expect is_refused(it, seen, "upheld", "stale_version")
    expect is_refused(it, lapsed, "upheld", "not_confirmed")

    expect send_decision(it.chief, lapsed, "dismissed").status() == 204
    expect it.violations().is_empty()
    expect send_decision(it.chief, lapsed, "dismissed").status() == 404

    it.set_limit("varsity", 110)
    expect it.violations() == ["al 04-06 over_limit confirmed 118 open"]
    expect it.chief.get("/violations").text_at("violations.0.decision.outcome") == "dismissed"
  })
}

test "scorers can't remove an upheld violation by withdrawing every pitch" with scenarios {
  with_server(() => {
    it = league_on_6_april_2026()
    it.host("juniors", "oak-jv", ["{april_7} 10:00"])
    it.pitch("al", [31])
    it.pitch("al", [5], april_7, "juniors")
    seen = it.violation_version()
    expect send_decision(it.chief, seen, "upheld", "", "al/{april_7}/rest_day").status() == 204

    // It lapses with the facts that were upheld, and not the last that held.
    it.pitch("al", [9], april_7, "juniors")
    expect scenes.withdraw(it.oak_scorer, "top-1-1-1", "home", "juniors").status() == 204
    expect scenes.withdraw(it.elm_scorer, "top-1-1-1", "away", "juniors").status() == 204
    it.host("juniors", "oak", ["{april_9} 10:00"])
    expect it.chief.delete("/squads/oak-jv/roster/al").status() == 204
    for list in ["/violations", "/squads/oak-jv/violations"] {
      expect violations_in(it.chief.get(list)) == ["al 04-07 rest_day lapsed 5 open"]
    }

    expect violations_in(it.chief.get("/squads/oak/violations")).is_empty()

    it.host("juniors", "oak-jv", ["{april_7} 10:00"])
    it.pitch("al", [5], april_7, "juniors")
    expect it.violations() == ["al 04-07 rest_day confirmed 5 upheld"]
  })
}

test "a version is stale once the facts or the decision differ, and only then" with scenarios {
  with_server(() => {
    it = league_with_violation()
    confirmed = it.violation_version()
    expect scenes.withdraw(it.elm_scorer, "top-1-1-5", "away").status() == 204
    expect is_refused(it, confirmed, "upheld", "stale_version")

    _ = it.away("top-1-1-5", threw("al", 3, april_6, finished: false))
    expect send_decision(it.chief, confirmed, "upheld").status() == 204

    // Upholding it again looks the same, but someone who saw it open mustn't undo that.
    it.pitch("al", [2], inning: 2)
    reopened = it.violation_version()
    expect send_decision(it.chief, reopened, "upheld").status() == 204
    expect is_refused(it, reopened, "dismissed", "stale_version")
  })
}

test "a decision is about one violation, and changes nobody's rest" with scenarios {
  with_server(() => {
    it = league_on_6_april_2026()
    add_player(it.chief, "flo", ["oak", "oak-jv"])
    it.host("rematch", "oak", ["{april_7} 10:00"])
    it.pitch("flo", [31])
    it.pitch("flo", [55, 55, 1], april_7, "rematch")
    rest_day = "flo 04-07 rest_day confirmed 111 open"
    expect it.violations() == ["flo 04-07 over_limit confirmed 111 open", rest_day]
    before = it.coach.get("/squads/oak/availability?date=2026-04-08")
    expect before.text_at("players.2.status") == "resting"
    expect before.text_at("players.2.available_on") == "2026-04-11"

    seen = it.violation_version()
    for (kind, status) in [("rest_day", 409), ("over_limit", 204)] {
      expect send_decision(it.chief, seen, "dismissed", "", "flo/{april_7}/{kind}").status()
        == status
    }

    expect it.violations() == ["flo 04-07 over_limit confirmed 111 dismissed", rest_day]
    expect it.violations("state=open&limit=1") == [rest_day]
    expect not it.chief.get("/violations?state=dismissed&limit=1").body.contains("next")
    expect it.coach.get("/squads/oak/availability?date=2026-04-08").body == before.body
  })
}

test "only an official decides, and only with a request that makes sense" with scenarios {
  with_server(() => {
    it = league_with_violation()
    seen = it.violation_version()
    for member in [it.coach, it.oak_scorer] {
      expect send_decision(member, seen, "dismissed").status() == 403
    }

    for other in [
      "al/{april_6}/rest_day",
      "al/{april_6}/balk",
      "al/{april_7}/over_limit",
      "zed/{april_6}/over_limit",
    ] {
      expect send_decision(it.chief, seen, "dismissed", "", other).status() == 404
    }

    expect send_decision(it.chief, seen, "open").status() == 400
    expect send_decision(it.chief, seen, "upheld", "x".repeat(501)).status() == 400
    expect it.chief.get("/violations?state=lapsed").status() == 400

    no_note = json.object().put("version", seen).put("outcome", "upheld").finish()
    expect it.chief.put("/violations/al/{april_6}/over_limit/decision", no_note).status() == 204
  })
}
