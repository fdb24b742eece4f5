import json
import tasks
import server/scenarios
import ./scenes {
  april_6, april_7, april_9, league_on_1_march_2027, rule_on, threw, with_server, League,
}

fn charged(it: League) -> Int {
  it.chief.get("/games/opener/batters").int_at("pitchers.0.charged")
}

test "an official finds a dispute and settles it" with scenarios {
  with_server(() => {
    it = league_on_1_march_2027()
    _ = it.home("top-1-1-1", threw("al", 1))
    _ = it.home("top-1-1-2", threw("al", 4))
    version = it.away("top-1-1-2", threw("al", 9)).text_at("version")
    disputes = it.chief.get("/disputes")
    expect disputes.text_at("batters.0.batter") == "top-1-1-2"
    expect disputes.text_at("batters.1.status") == "one_sided"
    expect it.coach.get("/disputes").status() == 403
    expect rule_on(it.oak_scorer, "top-1-1-2", version, threw("al", 4)).status() == 403
    expect charged(it) == 10

    // Sending it twice does no harm.
    for _ in 0..2 {
      expect rule_on(it.chief, "top-1-1-2", version, threw("al", 5)).text_at("status") == "settled"
    }

    expect charged(it) == 6 and it.chief.get("/disputes").int_at("batters.size") == 1
  })
}

test "the pages of disputes have each unsettled batter once, from every game" with scenarios {
  with_server(() => {
    it = league_on_1_march_2027()
    expect scenes.schedule(it.chief, "rematch", "oak", "elm", ["2027-03-01 13:00"]).status() == 200
    for game in ["opener", "rematch"] {
      for slot in 1..=3 { _ = it.home("top-1-1-{slot}", threw("al", 4), game) }
      _ = it.away("top-1-1-2", threw("al", 4), game)
      _ = it.away("top-1-1-3", threw("al", 5), game)
    }

    limit = each(1, 3)
    var listed = List<Text>(), cursor = ""
    loop {
      page = json.parse(it.chief.get("/disputes?limit={limit}&cursor={cursor}").body)
      for line in page.at("batters").items() {
        listed.push("{line.at("game").text()} {line.at("batter").text()}")
      }

      cursor = page.at("next").opt_text() else break
    }

    expect listed
      == ["opener top-1-1-3", "rematch top-1-1-3", "opener top-1-1-1", "rematch top-1-1-1"]
  })
}

test "a ruling can void a batter, and is checked as a report is" with scenarios {
  with_server(() => {
    it = league_on_1_march_2027()
    version = it.away("top-1-1-1", threw("al", 9)).text_at("version")
    expect rule_on(it.chief, "top-1-1-2", version, threw("al", 9)).status() == 404
    expect rule_on(it.chief, "top-1-1-1", version, threw("cy", 9)).text_at("error")
      == "not_on_roster"
    expect rule_on(it.chief, "top-1-1-1", version, scenes.void).status() == 200
    expect charged(it) == 0
  })
}

test "a scorer can reopen a settled batter, but can't lower it" with scenarios {
  with_server(() => {
    it = league_on_1_march_2027()
    version = it.home("top-1-1-1", threw("al", 3)).text_at("version")
    expect rule_on(it.chief, "top-1-1-1", version, threw("al", 6)).status() == 200
    repeat = it.home("top-1-1-1", threw("al", 3))
    expect repeat.text_at("status") == "settled"
    lower = scenes.with_version(threw("al", 2), repeat.text_at("version"))
    expect it.home("top-1-1-1", lower).text_at("status") == "disputed"
    expect charged(it) == 6
    expect scenes.withdraw(it.oak_scorer, "top-1-1-1", "home").status() == 204
    expect charged(it) == 6
  })
}

test "a ruling never overrules a report that arrives at the same time" with scenarios {
  with_server(() => {
    it = league_on_1_march_2027()
    version = it.home("top-1-1-1", threw("al", 3)).text_at("version")
    (ruling, _) = simulate(
      only: [],
      () => tasks.all(
        () => rule_on(it.chief, "top-1-1-1", version, threw("al", 2)),
        () => it.away("top-1-1-1", threw("al", 8)),
      ),
    )

    expect ruling.status() == 200 or ruling.text_at("error") == "stale_version"
    expect charged(it) == 8
  })
}

const ruled_cell = "top-1-1-9"

// Both books give Al those finished batters. For the next, home has 6 and away has 7, unfinished,
// and an official rules that it was 6. `finished` is what home and the official say.
fn league_with_ruling(agreed: [Int], finished: Bool) -> League {
  it = scenes.league_on_6_and_9_april_2026()
  it.pitch("al", agreed)
  six = threw("al", 6, april_6, finished)
  _ = it.home(ruled_cell, six)
  _ = it.away(ruled_cell, threw("al", 7, april_6, finished: false))
  it.rule(ruled_cell, six)
  it
}

test "marking a batter finished keeps the ruling, and changing the count reopens it"
    with scenarios {
  with_server(() => {
    it = league_with_ruling([24], finished: true)
    marked = it.away(ruled_cell, threw("al", 7, april_6))
    expect it.al_on(april_6) == "cleared 30" and it.al_on(april_7) == "cleared 0"
    expect marked.text_at("status") == "settled"

    expect it.away(ruled_cell, threw("al", 8, april_6)).text_at("status") == "disputed"
    expect it.al_on(april_6) == "cleared 32" and it.al_on(april_7) == "resting 0"
  })
}

test "a later date's pitches count at once, and the ruling holds for the earlier date"
    with scenarios {
  with_server(() => {
    it = league_with_ruling([24], finished: false)
    resumed =
      scenes.account([scenes.throws("al", 7, april_6), scenes.throws("al", 2, april_9)], true)
    expect it.away(ruled_cell, resumed).text_at("status") == "disputed"
    expect it.al_on(april_6) == "cleared 30" and it.al_on(april_7) == "cleared 0"
    expect it.al_on(april_9) == "cleared 2"
  })
}

test "a scorer can finish a batter whom the ruling left open" with scenarios {
  with_server(() => {
    it = league_with_ruling([52, 53], finished: false)
    expect it.al_on(april_6) == "finish_batter 111"
    marked = it.away(ruled_cell, threw("al", 7, april_6))
    expect it.al_on(april_6) == "at_limit 111" and marked.text_at("status") == "settled"
  })
}

test "an overruled report ends a batter whom the ruling left open only once it has been withdrawn"
    with scenarios {
  with_server(() => {
    it = scenes.league_on_6_april_2026()
    it.keep_book(:home, "al", [55, 54, 3])
    it.keep_book(:away, "al", [55, 54, 4])
    it.rule("top-1-1-3", threw("al", 3, april_6, finished: false))
    _ = it.away("top-1-1-3", threw("al", 4, april_6))
    expect it.al_on(april_6) == "finish_batter 112"

    expect scenes.withdraw(it.elm_scorer, "top-1-1-3", "away").status() == 204
    expect it.away("top-1-1-3", threw("al", 4, april_6)).text_at("status") == "disputed"
    expect it.al_on(april_6) == "at_limit 113"
  })
}

test "a voided batter stays void until a count changes, or the report is withdrawn" with scenarios {
  with_server(() => {
    it = league_with_ruling([52, 53], finished: false)
    next = "top-1-1-10"
    version = it.away(next, threw("bo", 2, april_6, finished: false)).text_at("version")
    expect rule_on(it.chief, next, version, scenes.void).status() == 200
    marked = it.away(next, threw("bo", 2, april_6))
    expect it.al_on(april_6) == "finish_batter 111" and marked.text_at("status") == "settled"

    pitches = each(2, 3)
    if pitches == 2 {
      expect scenes.withdraw(it.elm_scorer, next, "away").status() == 204
    }

    expect it.away(next, threw("bo", pitches, april_6)).text_at("status") == "disputed"
    expect it.al_on(april_6) == "at_limit 111"
    expect it.coach.get("/games/opener/batters").int_at("pitchers.1.charged") == pitches
  })
}
