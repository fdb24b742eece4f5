import server/scenarios
import ./scenes { league_on_1_march_2027, threw, with_server }

test "a batter whom one scorer missed doesn't shift the others" with scenarios {
  with_server(() => {
    it = league_on_1_march_2027()
    for (cell, pitches) in [
      ("top-1-1-1", 4),
      ("top-1-1-2", 6),
      ("top-1-1-3", 2),
      ("top-2-1-4", 5),
    ] {
      _ = it.home(cell, threw("al", pitches))
    }

    // Elm's book comes in backward, lacks the second batter, and differs on the last.
    expect it.away("top-2-1-4", threw("al", 7)).text_at("status") == "disputed"
    expect it.away("top-1-1-3", threw("al", 2)).text_at("status") == "agreed"
    _ = it.away("top-1-1-1", threw("al", 4))

    sheet = it.coach.get("/games/opener/batters")
    for at, status in ["agreed", "one_sided", "agreed", "disputed"] {
      expect sheet.text_at("batters.{at}.status") == status
    }

    expect sheet.json_at("pitchers")
      == `[{"pitcher":"al","date":"2027-03-01","home":17,"away":13,"charged":19}]`

    unsettled = it.coach.get("/games/opener/batters?unsettled=true")
    expect unsettled.int_at("batters.size") == 2
    expect unsettled.text_at("batters.0.batter") == "top-1-1-2"
    expect unsettled.int_at("batters.1.away.account.throws.0.pitches") == 7
  })
}

test "batters are listed as they were played" with scenarios {
  with_server(() => {
    it = league_on_1_march_2027()
    cells = ["top-2-1-9", "top-2-2-1", "bottom-2-1-4", "top-10-5-2"]
    for cell in cells.reversed() {
      _ = it.home(cell, threw(if cell.starts_with("top") { "al" } else { "cy" }, 3))
    }

    sheet = it.elm_scorer.get("/games/opener/batters")
    for at, cell in cells { expect sheet.text_at("batters.{at}.batter") == cell }
  })
}

test "scorers end a dispute by correcting their books" with scenarios {
  with_server(() => {
    it = league_on_1_march_2027()
    _ = it.home("top-1-1-1", threw("al", 4))
    mistake = it.away("top-1-1-1", threw("bo", 4))
    expect mistake.text_at("status") == "disputed"
    expect it.chief.get("/games/opener/batters").int_at("pitchers.size") == 2
    correction = scenes.with_version(threw("al", 4), mistake.text_at("version"))
    expect it.away("top-1-1-1", correction).text_at("status") == "agreed"
    expect it.chief.get("/games/opener/batters").int_at("pitchers.size") == 1
  })
}

test "the scoresheet shows what each scorer sent, and which counts are overruled" with scenarios {
  with_server(() => {
    it = league_on_1_march_2027()
    (al, bo) = (scenes.throws("al", 7), scenes.throws("bo", 2))
    first = it.away("top-1-1-1", scenes.account([al], false))
    expect first.json_at("away.overruled") == "false"
      and first.json_at("away.overruled_throws") == "[]"
    expect scenes.rule_on(it.chief, "top-1-1-1", first.text_at("version"), threw("al", 6)).status()
      == 200

    for size in 1..=2 {
      sent = scenes.account([al, bo][..size], true)
      _ = it.away("top-1-1-1", sent)
      sheet = it.coach.get("/games/opener/batters")
      expect sheet.json_at("batters.0.away.account") == sent
      expect sheet.json_at("batters.0.away.overruled") == "{size == 1}"
      expect sheet.json_at("batters.0.away.overruled_throws") == "[{al}]"
      expect sheet.int_at("pitchers.0.away") == 7 and sheet.int_at("pitchers.0.charged") == 6
    }
  })
}

test "the scoresheet's version is new after each change to it, and only then" with scenarios {
  with_server(() => {
    it = league_on_1_march_2027()
    expect scenes.schedule(it.chief, "rematch", "oak", "elm", ["2027-03-01 13:00"]).status() == 200
    var versions: List<Text> = [it.sheet_version("rematch"), it.sheet_version()]
    first = it.home("top-1-1-1", threw("al", 4)).text_at("version")
    versions.push(it.sheet_version())
    expect scenes.rule_on(it.chief, "top-1-1-1", first, threw("al", 5)).status() == 200
    versions.push(it.sheet_version())
    _ = it.away("top-1-1-2", threw("al", 3))
    versions.push(it.sheet_version())
    expect scenes.withdraw(it.elm_scorer, "top-1-1-2", "away").status() == 204
    last = it.sheet_version()
    expect Set.of(versions + [last]).size == 6

    _ = it.home("top-1-1-1", threw("al", 4))
    _ = it.home("top-1-1-1", threw("al", 9), "rematch")
    scenes.cut_power()
    expect it.sheet_version() == last
    expect it.coach.get("/games/opener/batters?unsettled=false").text_at("version") == last
  })
}

test "the list of unsettled batters has the whole game's totals, and no settled batter"
    with scenarios {
  with_server(() => {
    it = scenes.league_on_6_april_2026()
    it.keep_book(:home, "al", [20, 7])
    it.keep_book(:away, "al", [20, 5])
    unsettled = "/games/opener/batters?unsettled=true"
    totals = `[{"pitcher":"al","date":"2026-04-06","home":27,"away":25,"charged":`

    disputed = it.coach.get(unsettled)
    expect disputed.int_at("batters.size") == 1
    expect disputed.text_at("batters.0.batter") == "top-1-1-2"
    expect disputed.json_at("pitchers") == totals + "27}]"

    it.rule("top-1-1-2", threw("al", 6, scenes.april_6))
    settled = it.coach.get(unsettled)
    expect settled.json_at("batters") == "[]" and settled.json_at("pitchers") == totals + "26}]"
  })
}
