// Tests that cut across the routes: crashes, races, who may see what, and generated requests.
import json
import tasks
import server/access_test { Customer }
import server/request_search
import server/scenarios { Reply }
import ./scenes {
  League, add_player, add_squad, appoint_new, april_6, cut_power, league_on_1_march_2027,
  league_with_violation, rule_on, send_adoption, send_decision, threw, version_of, with_server,
  with_version,
}

// Both scorers report two batters at once. Elm's has one more pitch for each.
fn report_at_once(it: League) -> List<Reply> {
  tasks.map_index(4, at => {
    (scorer, side, pitches) = if at < 2 {
      (it.oak_scorer, "home", 4)
    } else {
      (it.elm_scorer, "away", 5)
    }

    scorer.put("/games/opener/batters/top-1-1-{1 + at % 2}/reports/{side}", threw("al", pitches))
  })
}

const all_reported = `[{"pitcher":"al","date":"2027-03-01","home":8,"away":10,"charged":10}]`

test "scorers who report at the same time don't overwrite each other" with scenarios {
  with_server(() => {
    it = league_on_1_march_2027()
    replies = simulate(only: [], () => report_at_once(it))
    expect replies.all(reply => reply.status() == 200)
    expect it.coach.get("/games/opener/batters").json_at("pitchers") == all_reported
  })
}

test "whatever fails, an acknowledged report is kept, and a retry counts once" with scenarios {
  set_time_limit(120s)
  with_server(() => {
    it = league_on_1_march_2027()
    replies = simulate(() => report_at_once(it))

    // A report that got no answer may have been saved, but only in full.
    saved = json.parse(it.coach.get("/games/opener/batters").body)
    var charged = [0, 0]
    for at, reply in replies {
      cell = "top-1-1-{1 + at % 2}"
      (side, pitches) = if at < 2 { ("home", 4) } else { ("away", 5) }
      line = saved.at("batters").items().first_where(line => line.at("batter").text() == cell)
      if line?.at(side) is some(report) and report.at("overruled").opt_bool() is some(overruled) {
        expect not overruled and report.at("account").json() == threw("al", pitches)
        charged[at % 2] = max(charged[at % 2], pitches)
      } else {
        expect reply.end is not :status(200)
      }
    }

    expect it.coach.get("/squads/oak/availability").int_at("players.0.pitches") == charged.sum()

    expect report_at_once(it).all(reply => reply.status() == 200)
    expect it.coach.get("/games/opener/batters").json_at("pitchers") == all_reported
    expect it.coach.get("/squads/oak/availability").int_at("players.0.pitches") == 10
  })
}

data Versions { first: Text, second: Text }

// Al is charged 16. The first batter is disputed at 4 and 7, the second is in only one book at 3,
// and the third has been settled at 6. Returns the first two's versions too.
fn league_in_play() -> (League, Versions) {
  it = league_on_1_march_2027()
  second = it.home("top-1-1-2", threw("al", 3)).text_at("version")
  third = it.home("top-1-1-3", threw("al", 5)).text_at("version")
  expect rule_on(it.chief, "top-1-1-3", third, threw("al", 6)).status() == 200
  _ = it.home("top-1-1-1", threw("al", 4))
  first = it.away("top-1-1-1", threw("al", 7)).text_at("version")
  (it, Versions { first, second })
}

// Each write's reply, what it adds to Al's count, and what it adds to the list of disputes.
table Write       | status: Int | pitches: Int | disputes: Int {
  second_report   | 200         | 0            | -1
  correction_up   | 200         | 2            | 0
  correction_down | 200         | -3           | -1
  withdrawal      | 204         | -3           | 0
  last_withdrawal | 204         | -3           | -1
  ruling          | 200         | -2           | -1
  voiding         | 200         | -7           | -1
  reopening       | 200         | 4            | 1
}

fn send(it: League, versions: Versions, write: Write) -> Reply {
  book = "/games/opener/batters"
  Versions { first, second } = versions
  match write {
    :second_report => it.elm_scorer.put("{book}/top-1-1-2/reports/away", threw("al", 3))
    :correction_up => it.oak_scorer.put("{book}/top-1-1-1/reports/home", threw("al", 9))
    :correction_down =>
      it.elm_scorer.put("{book}/top-1-1-1/reports/away", with_version(threw("al", 4), first))
    :withdrawal => it.elm_scorer.delete("{book}/top-1-1-1/reports/away?version={first}")
    :last_withdrawal => it.oak_scorer.delete("{book}/top-1-1-2/reports/home?version={second}")
    :ruling => rule_on(it.chief, "top-1-1-1", first, threw("al", 5))
    :voiding => rule_on(it.chief, "top-1-1-1", first, scenes.void)
    :reopening => it.oak_scorer.put("{book}/top-1-1-3/reports/home", threw("al", 10))
  }
}

data Seen { sheet: Text, pitches: Int, disputes: Int }

fn look(it: League) -> Seen {
  sheet = it.coach.get("/games/opener/batters")
  pitches = it.coach.get("/squads/oak/availability").int_at("players.0.pitches")
  expect sheet.int_at("pitchers.0.charged") == pitches
  Seen { sheet: sheet.body, pitches, disputes: it.chief.get("/disputes").int_at("batters.size") }
}

fn Seen.has_just(self, writes: [Write]) -> Bool {
  @pitches == 16 + writes.sum(it => it.pitches) and @disputes == 2 + writes.sum(it => it.disputes)
}

test "whatever fails, an acknowledged correction, withdrawal or ruling is kept, and counts once"
    with scenarios {
  set_time_limit(5m)
  with_server(() => {
    write = each(Write.all)
    (it, versions) = league_in_play()
    before = look(it)
    is_acknowledged = simulate(() => send(it, versions, write)).end is :status(200..=299)

    // This comes before any retry, which would hide a loss.
    after = look(it)
    is_saved = after.has_just([write])
    expect is_saved or (not is_acknowledged and after == before)
    if is_acknowledged {
      cut_power()
      expect look(it) == after
    }

    // A withdrawal that's repeated finds no report.
    repeat_status = if write.status == 204 { 404 } else { 200 }
    expect send(it, versions, write).status() == if is_saved { repeat_status } else { write.status }
    retried = look(it)
    expect retried.has_just([write]) and (retried == after) == is_saved

    cut_power()
    expect look(it) == retried
  })
}

test "whatever fails, writes of different kinds at once are each kept if acknowledged"
    with scenarios {
  set_time_limit(120s)
  with_server(() => {
    (it, versions) = league_in_play()
    writes = [Write.ruling, :last_withdrawal, :reopening]  // one for each batter, in order
    before = List.filled_by(3, at => version_of(it.coach, "top-1-1-{at + 1}"))
    replies = simulate(() => tasks.map_index(3, at => send(it, versions, writes[at])))

    var saved = List<Write>()
    for at, reply in replies {
      is_saved = version_of(it.coach, "top-1-1-{at + 1}") != before[at]
      expect is_saved or reply.end is not :status(200..=299)
      if is_saved { saved.push(writes[at]) }
    }

    expect look(it).has_just(saved)
  })
}

test "a late repeat with its idempotency key doesn't undo a correction" with scenarios {
  with_server(() => {
    it = league_on_1_march_2027()
    leadoff = "/games/opener/batters/top-1-1-1/reports/home"
    keyed = it.oak_scorer.with_header("idempotency-key", "leadoff-first-pitch")
    expect keyed.put(leadoff, threw("al", 1, finished: false)).status() == 200
    _ = it.home("top-1-1-1", threw("al", 6))
    cut_power()
    expect keyed.put(leadoff, threw("al", 1, finished: false)).status() == 200
    expect look(it).pitches == 6
  })
}

test "a correction never takes back pitches that arrive at the same time" with scenarios {
  with_server(() => {
    (it, versions) = league_in_play()
    write = each(Write.correction_down, :withdrawal)
    (correction, _) = simulate(
      only: [],
      () => tasks.all(() => send(it, versions, write), () => it.away("top-1-1-1", threw("al", 8))),
    )

    expect correction.status() == write.status or correction.text_at("error") == "stale_version"
    expect look(it).pitches == 17
  })
}

// Elm's adoption lowers the first batter, adds the next two, and withdraws the fourth. That takes
// Al from 21 to 13, and no part of it does.
fn league_to_adopt_in() -> League {
  it = league_on_1_march_2027()
  for (slot, pitches) in [(1, 4), (2, 3), (3, 6)] {
    _ = it.home("top-1-1-{slot}", threw("al", pitches))
  }

  for (slot, pitches) in [(1, 7), (4, 5)] { _ = it.away("top-1-1-{slot}", threw("al", pitches)) }
  it
}

test "whatever fails, an adoption is saved whole or not at all, and can be sent again"
    with scenarios {
  set_time_limit(120s)
  with_server(() => {
    it = league_to_adopt_in()
    (before, seen) = (look(it), it.sheet_version())
    reply = simulate(() => send_adoption(it.elm_scorer, "away", seen))
    is_acknowledged = reply.end is :status(200)
    if is_acknowledged { cut_power() }

    after = look(it)
    is_saved = after.pitches == 13 and after.disputes == 0
    expect if is_acknowledged {
      is_saved and after.sheet == reply.body
    } else {
      is_saved or after == before
    }

    again = send_adoption(it.elm_scorer, "away", seen)
    expect again.status() == 200 and (again.body == after.sheet) == is_saved
    cut_power()
    expect look(it) == Seen { sheet: again.body, pitches: 13, disputes: 0 }
  })
}

test "an adoption never copies or takes back a report that arrives at the same time"
    with scenarios {
  with_server(() => {
    it = league_to_adopt_in()
    seen = it.sheet_version()
    side = each("home", "away")
    (adoption, _) = simulate(
      only: [],
      () => tasks.all(
        () => send_adoption(it.elm_scorer, "away", seen),
        () => if side == "home" {
          it.home("top-1-1-5", threw("al", 2))
        } else {
          it.away("top-1-1-5", threw("al", 2))
        },
      ),
    )

    is_adopted = adoption.status() == 200
    expect is_adopted or adoption.text_at("error") == "stale_version"
    after = look(it)
    expect (after.pitches, after.disputes) == if is_adopted { (15, 1) } else { (23, 5) }
  })
}

test "scorers who adopt at the same time don't swap books" with scenarios {
  with_server(() => {
    it = league_to_adopt_in()
    seen = it.sheet_version()
    replies = simulate(
      only: [],
      () => tasks.all(
        () => send_adoption(it.oak_scorer, "home", seen),
        () => send_adoption(it.elm_scorer, "away", seen),
      ),
    )

    // The second finds nothing to change.
    after = look(it)
    expect replies.0.body == after.sheet and replies.1.body == after.sheet
    expect after.pitches is 12 | 13 and after.disputes == 0
  })
}

test "whatever fails, an acknowledged decision is kept, and can be sent again" with scenarios {
  set_time_limit(120s)
  with_server(() => {
    it = league_with_violation()
    seen = it.violation_version()
    upheld = "al 04-06 over_limit confirmed 118 upheld"
    is_acknowledged = simulate(() => send_decision(it.chief, seen, "upheld")).end is :status(204)
    if is_acknowledged { cut_power() }
    expect it.violations() == [upheld] or (not is_acknowledged and it.violation_version() == seen)

    expect send_decision(it.chief, seen, "upheld").status() == 204
    cut_power()
    expect it.violations() == [upheld]
  })
}

test "of two decisions at the same time, just one is accepted" with scenarios {
  with_server(() => {
    it = league_with_violation()
    seen = it.violation_version()
    (upholding, dismissal) = simulate(
      only: [],
      () => tasks.all(
        () => send_decision(it.chief, seen, "upheld").status(),
        () => send_decision(it.chief, seen, "dismissed").status(),
      ),
    )

    expect (upholding, dismissal) is (204, 409) | (409, 204)
    outcome = if upholding == 204 { "upheld" } else { "dismissed" }
    expect it.violations() == ["al 04-06 over_limit confirmed 118 {outcome}"]
  })
}

test "a decision never covers pitches that arrive at the same time" with scenarios {
  with_server(() => {
    it = league_with_violation()
    seen = it.violation_version()
    (dismissal, _) = simulate(
      only: [],
      () => tasks.all(
        () => send_decision(it.chief, seen, "dismissed"),
        () => it.home("top-1-1-6", threw("al", 2, april_6)),
      ),
    )

    expect dismissal.status() == 204 or dismissal.text_at("error") == "stale_version"
    expect it.violations() == ["al 04-06 over_limit confirmed 120 open"]
  })
}

test "a late dismissal with its idempotency key doesn't undo a later decision" with scenarios {
  with_server(() => {
    it = league_with_violation()
    expect send_decision(it.chief, it.violation_version(), "upheld").status() == 204
    seen = it.violation_version()
    keyed = it.chief.with_header("idempotency-key", "dismissed-on-appeal")
    expect send_decision(keyed, seen, "dismissed").status() == 204
    expect send_decision(it.chief, it.violation_version(), "upheld").status() == 204
    expect send_decision(keyed, seen, "dismissed").status() == 204
    expect it.violations() == ["al 04-06 over_limit confirmed 118 upheld"]
  })
}

test "a stale version's refusal says what has changed" with scenarios {
  with_server(() => {
    it = scenes.league_on_6_april_2026()
    it.keep_book(:home, "al", [55, 55, 3])
    it.keep_book(:away, "al", [55, 55, 4])
    lower = with_version(threw("al", 2, april_6), "x")
    for (reply, changed) in [
      (it.oak_scorer.put("/games/opener/batters/top-1-1-3/reports/home", lower), "batter"),
      (rule_on(it.chief, "top-1-1-3", "x", threw("al", 3, april_6)), "batter"),
      (send_adoption(it.elm_scorer, "away", "x"), "scoresheet"),
      (send_decision(it.chief, "x", "dismissed"), "violation"),
    ] {
      expect reply.status() == 409 and reply.text_at("error") == "stale_version"
      expect reply.text_at("message") == "the {changed} has changed since that version"
    }
  })
}

// A customer here is a school whose two squads have played each other. It has a dispute and a
// violation.
fn set_up_school(name: Str) -> Customer {
  chief = scenes.chief_with_levels()
  (varsity, junior, player, game) =
    ("{name}-varsity", "{name}-junior", "{name}-pitcher", "{name}-scrimmage")
  add_squad(chief, varsity, "varsity")
  add_squad(chief, junior, "jv")
  add_player(chief, player, [varsity, junior])
  expect scenes.schedule(chief, game, varsity, junior, ["2027-03-01 08:00"]).status() == 200

  coach = appoint_new(chief, varsity, "coach")
  (home, away) = (appoint_new(chief, varsity, "scorer"), appoint_new(chief, junior, "scorer"))

  // It's the same password, so that this still works when the search replays it.
  password = "{varsity}-coach+password"
  expect coach.post("/password", "password={password}&new_password={password}", :form).status()
    == 204

  (spare, spare_id) = scenes.join("{name}-spare")
  expect chief.put("/squads/{varsity}/staff/{spare_id}", `{"roles":["coach","scorer"]}`).status()
    == 200

  // Without this, the access test tries the route on the spare, who then rightly sees everything.
  (_, umpire_id) = scenes.join("{name}-umpire")
  expect chief.put("/officials/{umpire_id}", "").status() == 204

  for slot in 2..=4 {
    cell = "/games/{game}/batters/top-1-1-{slot}"
    expect home.put("{cell}/reports/home", threw(player, 55)).status() == 200
    expect away.put("{cell}/reports/away", threw(player, 55)).status() == 200
  }

  missed = "/games/{game}/batters/bottom-1-1-1"
  expect home.put("{missed}/reports/home", threw(player, 2)).status() == 200
  sheet = away.get("/games/{game}/batters").text_at("version")
  expect scenes.send_adoption(away, "away", sheet, "bottom", game).status() == 200

  seen = coach.get("/squads/{varsity}/violations").text_at("violations.0.version")
  violation = "{player}/2027-03-01/over_limit"
  expect scenes.send_decision(chief, seen, "upheld", "{name} forfeits", violation).status() == 204

  leadoff = "/games/{game}/batters/top-1-1-1"
  expect home.put("{leadoff}/reports/home", threw(player, 1, finished: false)).status() == 200
  expect home.put("{leadoff}/reports/home", threw(player, 4)).status() == 200
  version = away.put("{leadoff}/reports/away", threw(player, 5)).text_at("version")
  ruling = `{"version":` + json.quote(version) + `,"account":` + threw(player, 5) + "}"
  expect chief.put("{leadoff}/ruling", ruling).status() == 200
  expect home.put("{leadoff}/reports/home", threw(player, 6)).status() == 200

  Customer {
    people: [coach, home, away],
    staff: [chief],
    staff_only: [
      "/officials/*",
      "/players/*",
      "/disputes",
      "/violations/*",
      "PUT /levels/*",
      "PUT DELETE /squads/*",
      "PUT /games/:game",
      "/games/:game/batters/:batter/ruling",
    ],
    refused: [(coach, "POST PUT DELETE /games/*")],
    leavers: [(spare, chief.new_request("DELETE", "/squads/{varsity}/staff/{spare_id}", ""))],
  }
}

test "each route keeps schools apart" with scenarios {
  set_time_limit(5m)
  access_test.run(with_server, set_up_school, [:shared("/levels/*")])
}

test "no sequence of requests breaks a rule" (seed: request_search.Seed) with scenarios {
  set_time_limit(5m)
  request_search.run(with_server, seed, set_up_school)
}
