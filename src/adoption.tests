import settings
import zone
import server/saved_state
import server/scenarios
import ./dates { march }
import ./model { Author, Pitcher, Place, Said, Season, Voice }
import ./model_state
import ./scenes { april_6, april_7, april_9, send_adoption, threw, with_server, League }

// Cy pitches in the bottom.
fn league_with_books(home: [Int], away: [Int]) -> League {
  it = scenes.league_on_6_and_9_april_2026()
  it.keep_book(:home, "al", home)
  it.keep_book(:away, "al", away)
  it
}

fn sheet(it: League) -> Text { it.coach.get("/games/opener/batters").body }

// Returns each batter's status, and then what each pitcher is charged, as in "agreed al 6".
fn summary(it: League) -> Text {
  body = json.parse(sheet(it))
  statuses = body.at("batters").items().map(line => copy line.at("status").text())
  charges = body.at("pitchers")
    .items()
    .map(total => "{total.at("pitcher").text()} {total.at("charged").int()}")
  (statuses + charges).join(" ")
}

// Whether Elm's scorer gets 409 with that code, and nothing changes.
fn is_refused(it: League, version: Str, code: Str, half: Text? = none) -> Bool {
  before = sheet(it)
  reply = send_adoption(it.elm_scorer, "away", version, half)
  reply.status() == 409 and reply.text_at("error") == code and sheet(it) == before
}

test "a scorer who fell a slot behind mends her book in one call, and can send it again"
    with scenarios {
  with_server(() => {
    it = league_with_books([9, 2, 9, 2, 8], [9, 9, 2, 8])
    expect it.al_on(april_6) == "cleared 43" and it.al_on(april_7) == "resting 0"
    seen = it.sheet_version()
    reply = send_adoption(it.elm_scorer, "away", seen)
    expect reply.status() == 200
    expect reply.json_at("pitchers")
      == `[{"pitcher":"al","date":"2026-04-06","home":30,"away":30,"charged":30}]`

    if each(false, true) { scenes.cut_power() }

    expect sheet(it) == reply.body and summary(it) == "agreed ".repeat(5) + "al 30"
    expect it.al_on(april_7) == "cleared 0"
    expect it.chief.get("/disputes").int_at("batters.size") == 0
    again = send_adoption(it.elm_scorer, "away", each(seen, "any version"))
    expect again.status() == 200 and again.body == reply.body
  })
}

test "a batter whom the other book lacks is withdrawn, and one who's the same keeps his version"
    with scenarios {
  with_server(() => {
    it = league_with_books([5, 4], [5])
    _ = it.away("top-1-1-3", threw("al", 4, april_6))
    expect it.al_on(april_6) == "cleared 13"
    first = scenes.version_of(it.coach, "top-1-1-1")
    expect it.adopt(:away).text_at("batters.0.version") == first
    expect summary(it) == "agreed agreed al 9"
  })
}

test "a half limits the copy, in every inning" with scenarios {
  with_server(() => {
    it = league_with_books([6], [7])
    inning = each(1, 9)
    _ = it.home("bottom-{inning}-1-1", threw("cy", 3, april_6))
    _ = it.away("bottom-{inning}-1-1", threw("cy", 5, april_6))
    if each("top", "bottom") == "top" {
      expect it.adopt(:away, "top").int_at("batters.size") == 2
      expect summary(it) == "agreed disputed al 6 cy 5"
      _ = it.adopt(:home)
      expect summary(it) == "agreed agreed al 6 cy 5"
    } else {
      _ = it.adopt(:away, "bottom")
      expect summary(it) == "disputed agreed al 7 cy 3"
    }
  })
}

test "with no half, one that only she has kept is left alone" with scenarios {
  with_server(() => {
    it = league_with_books([5], [6])
    kept = it.away("bottom-1-1-1", threw("cy", 80, april_6)).text_at("version")
    expect it.adopt(:away).text_at("batters.1.version") == kept
    expect summary(it) == "agreed one_sided al 5 cy 80"
    next_day = it.chief.get("/squads/elm/availability?date={april_7}")
    expect next_day.text_at("players.0.status") == "resting"
    expect next_day.text_at("players.0.available_on") == "2026-04-10"

    _ = it.adopt(:home)
    expect summary(it) == "agreed agreed al 5 cy 80"
  })
}

test "a half in the URL is refused" with scenarios {
  with_server(() => {
    it = league_with_books([5], [6])
    _ = it.away("bottom-1-1-1", threw("cy", 80, april_6))
    query = each("half=top", "half=middle", "half=", "half", "half=top&half=bottom", "x=1&half=top")
    body = json.object().put("version", it.sheet_version())
    reply = it.elm_scorer.post(
      "/games/opener/books/away/adopt?{query}",
      if each(false, true) { body.put("half", "top").finish() } else { body.finish() },
    )

    expect reply.status() == 400 and summary(it) == "disputed one_sided al 6 cy 80"
  })
}

test "a version is stale once the other book has another batter" with scenarios {
  with_server(() => {
    it = league_with_books([4], [6])
    seen = it.sheet_version()
    _ = it.home("top-1-1-2", threw("al", 3, april_6))
    expect is_refused(it, seen, "stale_version") and it.al_on(april_6) == "cleared 9"
    _ = it.adopt(:away)
    expect it.al_on(april_6) == "cleared 7"
  })
}

type Change = withdrawal | finish | other_half | there_and_back

test "any change to the other book makes a version stale" with scenarios {
  with_server(() => {
    it = league_with_books([4], [6])
    _ = it.home("top-1-1-2", threw("al", 3, april_6, finished: false))
    seen = it.sheet_version()
    match each(Change.all) {
      :withdrawal => expect scenes.withdraw(it.oak_scorer, "top-1-1-2", "home").status() == 204
      :finish => _ = it.home("top-1-1-2", threw("al", 3, april_6))
      :other_half => _ = it.home("bottom-1-1-1", threw("cy", 3, april_6))
      :there_and_back => {
        _ = it.home("top-1-1-3", threw("al", 1, april_6))
        expect scenes.withdraw(it.oak_scorer, "top-1-1-3", "home").status() == 204
      }
    }

    expect is_refused(it, seen, "stale_version", "top")
  })
}

test "a version has to be one of that game's scoresheet" with scenarios {
  with_server(() => {
    it = league_with_books([4], [6])
    it.host("rematch", "oak", ["{april_7} 16:00"])
    of_batter = scenes.version_of(it.coach, "top-1-1-1") else panic("he was reported")
    for version in [
      "",
      "...opener",
      of_batter,
      it.sheet_version("rematch"),
      it.sheet_version() + "x",
    ] {
      expect is_refused(it, version, "stale_version")
    }
  })
}

test "an empty book isn't copied, whatever the version" with scenarios {
  with_server(() => {
    it = scenes.league_on_6_and_9_april_2026()
    expect is_refused(it, it.sheet_version(), "empty_book")
    it.keep_book(:away, "al", [6])
    seen = it.sheet_version()
    expect is_refused(it, seen, "empty_book")
    _ = it.home("bottom-1-1-1", threw("cy", 3, april_6))
    expect is_refused(it, each(seen, it.sheet_version()), "empty_book", "top")
    expect it.al_on(april_6) == "cleared 6"
  })
}

test "an adoption confirms a violation, and later reports go into one book" with scenarios {
  with_server(() => {
    it = league_with_books([55, 55, 3], [])
    expect it.violations() == ["al 04-06 over_limit provisional 113 open"]
    _ = it.adopt(:away)
    expect it.violations() == ["al 04-06 over_limit confirmed 113 open"]
    expect it.home("top-1-1-4", threw("al", 2, april_6)).text_at("status") == "one_sided"
  })
}

test "whether a batter is finished is copied too" with scenarios {
  with_server(() => {
    it = league_with_books([55, 54], [55, 54, 3])
    _ = it.home("top-1-1-3", threw("al", 3, april_6, finished: false))
    expect it.al_on(april_6) == "at_limit 112"
    _ = it.adopt(:away)
    expect it.al_on(april_6) == "finish_batter 112"
  })
}

test "the list of unsettled batters has no version, so she reads the whole scoresheet to adopt"
    with scenarios {
  with_server(() => {
    it = league_with_books([55, 54], [55, 53, 3])
    _ = it.home("top-1-1-3", threw("al", 3, april_6, finished: false))
    expect it.al_on(april_6) == "at_limit 112"
    unsettled = it.elm_scorer.get("/games/opener/batters?unsettled=true")
    expect unsettled.int_at("batters.size") == 1
    expect unsettled.text_at("batters.0.version") == scenes.version_of(it.coach, "top-1-1-2")
    expect json.parse(unsettled.body).root().entries().map(field => copy field.name)
      == ["pitchers", "batters"]

    of_batter = unsettled.text_at("batters.0.version")
    expect is_refused(it, of_batter, "stale_version")
    _ = it.adopt(:away)
    expect it.al_on(april_6) == "finish_batter 112"
  })
}

test "only a team's own scorer adopts, and only with a request that makes sense" with scenarios {
  with_server(() => {
    it = league_with_books([4], [6])
    seen = it.sheet_version()
    for other in [it.oak_scorer, scenes.appoint_new(it.chief, "elm", "coach"), it.chief] {
      reply = send_adoption(other, "away", seen)
      expect reply.status() == 403 and reply.text_at("error") == "not_scorer"
    }

    expect send_adoption(scenes.sign_up("ann"), "away", seen).status() == 404
    expect it.elm_scorer.post("/games/opener/books/away/adopt", `{}`).status() == 400
    expect send_adoption(it.elm_scorer, "away", seen, "middle").status() == 400
    expect it.sheet_version() == seen and it.al_on(april_6) == "cleared 6"
  })
}

test "an account that she couldn't report refuses the whole adoption" with scenarios {
  with_server(() => {
    it = league_with_books([4], [6])
    it.host("opener", "oak", ["{april_6} 16:00", "2027-03-01 08:00"])
    _ = it.home("top-1-1-2", threw("al", 3))
    scenarios.kill()
    scenarios.start(["TZ=HST10"])  // where it's still February
    expect is_refused(it, it.sheet_version(), "future_date")
  })
}

// ## Late adoptions

test "a late adoption takes back nothing that she has reported since" with scenarios {
  with_server(() => {
    it = league_with_books([4], [6])
    _ = it.home("top-1-1-2", threw("al", 3, april_6, finished: false))
    seen = it.sheet_version()
    is_repeat = each(false, true)
    if is_repeat { _ = it.adopt(:away) }

    // The last puts back just what she had when she read the scoresheet, if it's a repeat.
    (cell, pitches) =
      each(("top-1-1-3", 2), ("top-1-1-2", 3), ("top-1-1-1", if is_repeat { 6 } else { 7 }))
    _ = it.away(cell, threw("al", pitches, april_6))
    scenes.cut_power()
    expect is_refused(it, seen, "stale_version")

    _ = it.adopt(:away)
    expect summary(it) == "agreed agreed al 7"
  })
}

test "her own reports since that version don't matter if the adoption takes none of them back"
    with scenarios {
  with_server(() => {
    it = league_with_books([4, 5, 3], [6])
    seen = it.sheet_version()
    _ = it.away("top-1-1-2", threw("al", 2, april_6, finished: false))
    _ = it.away("top-1-1-3", threw("al", 3, april_6))
    _ = it.away("bottom-1-1-1", threw("cy", 7, april_6))
    expect send_adoption(it.elm_scorer, "away", seen, "top").status() == 200
    expect summary(it) == "agreed agreed agreed one_sided al 12 cy 7"
  })
}

test "a late repeat with its idempotency key doesn't undo a correction downward" with scenarios {
  with_server(() => {
    it = league_with_books([4], [6])
    seen = it.sheet_version()
    keyed = it.elm_scorer.with_header("idempotency-key", "adopted-after-the-first")
    adopted = send_adoption(keyed, "away", seen)
    _ = it.away(
      "top-1-1-1",
      scenes.with_version(threw("al", 3, april_6), adopted.text_at("batters.0.version")),
    )
    expect send_adoption(keyed, "away", seen).body == adopted.body
    expect summary(it) == "disputed al 4"
  })
}

// ## Rulings

test "a batter with a ruling is left alone, even if it came after she read the scoresheet"
    with scenarios {
  with_server(() => {
    it = league_with_books([20, 7, 4], [20, 5, 3])
    before_ruling = it.sheet_version()
    it.rule("top-1-1-2", threw("al", 6, april_6))
    ruled = it.coach.get("/games/opener/batters").json_at("batters.1")
    seen = each(before_ruling, it.sheet_version())
    reply = send_adoption(it.elm_scorer, "away", seen)
    expect reply.status() == 200 and summary(it) == "agreed settled agreed al 30"
    expect reply.json_at("batters.1") == ruled
    expect reply.json_at("batters.1.away.account") == threw("al", 5, april_6)
    expect reply.json_at("batters.1.away.overruled") == "true"

    if each(false, true) { scenes.cut_power() }

    expect it.al_on(april_6) == "cleared 30" and it.al_on(april_7) == "cleared 0"
    again = send_adoption(it.elm_scorer, "away", seen)
    expect again.status() == 200 and again.body == reply.body
  })
}

test "a voided batter stays void, and isn't one to copy" with scenarios {
  with_server(() => {
    it = league_with_books([28, 5], [27])
    _ = it.home("bottom-1-1-1", threw("cy", 3, april_6))
    _ = it.away("bottom-1-1-2", threw("cy", 80, april_6))
    for cell in ["top-1-1-2", "bottom-1-1-1"] { it.rule(cell, scenes.void) }
    expect is_refused(it, it.sheet_version(), "empty_book", "bottom")

    reply = it.adopt(:away)
    expect summary(it) == "agreed settled settled one_sided al 28 cy 80"
    for at in 1..=2 { expect not reply.json_at("batters.{at}").contains(`"away"`) }

    it.rule("top-1-1-1", threw("al", 28, april_6))
    expect is_refused(it, it.sheet_version(), "empty_book")
  })
}

test "a batter who's disputed since his ruling is left for her to correct by hand" with scenarios {
  with_server(() => {
    it = league_with_books([24, 7], [24, 5])
    it.rule("top-1-1-2", threw("al", 6, april_6))
    version = it.away("top-1-1-2", threw("al", 8, april_6)).text_at("version")
    before = sheet(it)
    expect it.adopt(:away).body == before and summary(it) == "agreed disputed al 32"

    _ = it.away("top-1-1-2", scenes.with_version(threw("al", 6, april_6), version))
    expect summary(it) == "agreed settled al 30"
  })
}

test "a ruling outlasts an adoption, whatever the books have for its batter" with scenarios {
  with_server(() => {
    (home, away) = each<(List<Int>, List<Int>)>(
      ([1, 4], [1, 5]),
      ([1, 8], [1, 5]),
      ([1, 6], [1, 5]),
      ([1, 8], [2, 8]),
      ([1], [1, 8]),
    )

    it = league_with_books(home, away)
    it.rule("top-1-1-2", threw("al", 6, april_6))
    reply = it.adopt(:away)
    expect summary(it) == "agreed settled al 7"
    expect reply.int_at("pitchers.0.away") == home[0] + away[1]
    expect reply.json_at("batters.1.ruling.account") == threw("al", 6, april_6)
  })
}

test "a ruling makes no adoption stale" with scenarios {
  with_server(() => {
    it = league_with_books([4, 5, 1], [6, 5, 2])
    seen = it.sheet_version()
    (cell, pitches, expected) = each(
      ("top-1-1-1", 5, "settled agreed agreed al 11"),
      ("top-1-1-2", 3, "agreed settled agreed al 8"),
    )

    it.rule(cell, threw("al", pitches, april_6))
    expect send_adoption(it.elm_scorer, "away", seen).status() == 200
    expect summary(it) == expected
  })
}

test "an overruled account isn't copied if its date has left the schedule" with scenarios {
  with_server(() => {
    it = league_with_books([4], [6])
    _ = it.home("top-1-1-2", threw("al", 3, april_9))
    it.rule("top-1-1-2", scenes.void)
    it.host("opener", "oak", ["{april_6} 16:00"])
    expect not it.adopt(:away).json_at("batters.1").contains(`"away"`)
    expect summary(it) == "agreed settled al 4 al 0"
  })
}

// ## Against the plain model

// Voices that are drawn freely seldom meet, so these have just a few places and accounts.
const places = [Place.second_slot, :home_half, :next_inning]
type Pick = Int where 0 <= it <= 2

// An adoption's version is from `age` moves ago.
type Age = Int where 0 <= it <= 4

type Move =
  | write(place: Pick, author: Author, said: Pick?)
  | adoption(side: Side, half: Half?, age: Age)

// Returns the code of a refusal.
fn try_adoption(edit state: State, edit tx: Tx, side: Side, adoption: Adoption) -> Text? {
  game = state.games.get("opener") else panic("it's scheduled")
  with settings.Given = settings.give(zone.Zone.new_utc()) {
    copy_book(edit state, edit tx, "opener", game, side, adoption) catch e { return e.code }
  }

  none
}

fn compare(state: State, season: Season) {
  for place in places {
    cell = Cell.read(place.cell) else panic("not a cell")
    stored = state.batters.get(("opener", cell)) else continue
    expect stored.batter.agreement().name == season.agreement(:opener, place)
  }

  batters = state.batters.all().values().map(stored => stored.batter)
  for pitcher in Pitcher.all {
    for day in 1..=model.last_day_of_play {
      expect batters.sum(it => it.charged(pitcher.name, march(day)))
        == season.day_of(pitcher, day).total
    }
  }
}

test "adoptions agree with a plain model, however late they are" (
  accounts: [Said; 3],
  moves: List<Move>,
) {
  var state = model_state.new_league(), season = Season()
  var tx =
    saved_state.fake_tx("", march(31).at(time.TimeOfDay.of(0, 0, 0) else panic("it's midnight")))
  for pitcher in Pitcher.all {
    for squad in ["oak", "elm"] { state.rosters.put((squad, pitcher.name), :active) }
  }

  var versions = List<Text>(), seasons = List<Season>()
  for at, move in moves {
    versions.push("{SheetVersion.of(state, "opener")}")
    seasons.push(season)
    match move {
      :write(place, author, said) => {
        voice = Voice { author, said: said.map(pick => accounts[pick]) }
        model_state.record(edit state, edit tx, :opener, places[place], voice)
        season.hear(:opener, places[place], voice)
      }
      :adoption(side, half, age) => {
        read_at = max(at - age, 0)
        author: Author = if side is :home { :home } else { :away }
        expect try_adoption(edit state, edit tx, side, Adoption {
          version: versions[read_at],
          half,
        }) == season.adopt(:opener, author, half.map(it => it is :top), seasons[read_at..])
      }
    }

    compare(state, season)
  }
}
