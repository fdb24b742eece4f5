// Steps that the scenario tests share. They run the real server on a simulated network, disk and
// clock, which starts on Monday 2027-03-01 at 09:00 UTC.
import json
import server/scenarios { Reply, TestClient, anonymous, as_user }
import ./batter { Side }
import ./main

pub fn with_server(scene: fn()) {
  scenarios.run(main.main, settings: ["ADMIN_NAME=chief", "ADMIN_PASSWORD=chief password"], scene)
}

// Loses whatever wasn't synced, and starts the server again.
pub fn cut_power() {
  scenarios.power_loss()
  scenarios.start([])
}

fn credentials(name: Str) -> Text { "name={name}&password={name}+password" }

// Returns the new member's client and id.
pub fn join(name: Str) -> (TestClient, Text) {
  reply = anonymous().post("/join", credentials(name), :form)
  (as_user(name).with_login(reply), reply.text_at("id"))
}

pub fn sign_up(name: Str) -> TestClient { join(name).0 }

// Returns a client with a new token, and the member's id.
pub fn log_in_with_id(name: Str) -> (TestClient, Text) {
  reply = anonymous().post("/login", credentials(name), :form)
  (as_user(name).with_login(reply), reply.text_at("id"))
}

pub fn log_in(name: Str) -> TestClient { log_in_with_id(name).0 }

pub const varsity_limits = """
  \{"daily_limit":110,"rest":[\{"from_pitches":31,"days":1},\{"from_pitches":51,"days":2},
  \{"from_pitches":76,"days":3}]}
  """

const jv_limits =
  `{"daily_limit":85,"rest":[{"from_pitches":21,"days":1},{"from_pitches":66,"days":4}]}`

// Sets limits for "varsity" and "jv", and returns the official who did.
pub fn chief_with_levels() -> TestClient {
  chief = log_in("chief")
  expect chief.put("/levels/varsity/limits/2027-01-01", varsity_limits).status() == 200
  expect chief.put("/levels/jv/limits/2027-01-01", jv_limits).status() == 200
  chief
}

pub fn add_squad(chief: TestClient, squad: Str, level: Str) {
  body = json.object().put("name", squad).put("level", level).finish()
  expect chief.put("/squads/{squad}", body).status() == 200
}

// Signs up someone with a name such as "oak-coach", and gives them that job.
pub fn appoint_new(chief: TestClient, squad: Str, role: Str) -> TestClient {
  (client, id) = join("{squad}-{role}")
  body = json.object().put("roles", [role]).finish()
  expect chief.put("/squads/{squad}/staff/{id}", body).status() == 200
  client
}

// Makes the chief a scorer too, so that one client can keep all of those squads' books.
pub fn let_chief_score(squads: [Str]) {
  (chief, id) = log_in_with_id("chief")
  for squad in squads {
    expect chief.put("/squads/{squad}/staff/{id}", `{"roles":["scorer"]}`).status() == 200
  }
}

pub fn add_player(chief: TestClient, player: Str, squads: [Str]) {
  expect chief.put("/players/{player}", json.object().put("name", player).finish()).status() == 200
  for squad in squads {
    expect chief.put("/squads/{squad}/roster/{player}", "").status() == 204
  }
}

// Each of `starts` is written as "2027-03-01 16:00".
pub fn schedule(client: TestClient, game: Str, home: Str, away: Str, starts: [Str]) -> Reply {
  sessions =
    starts.map(start => json.object().put("date", start[..10]).put("time", start[11..]).finish())
  client.put(
    "/games/{game}",
    "\{\"home\":\"{home}\",\"away\":\"{away}\",\"sessions\":[{sessions.join(",")}]}",
  )
}

pub data League {
  chief: TestClient,
  coach: TestClient,
  oak_scorer: TestClient,
  elm_scorer: TestClient,
}

// Oak hosts Elm at 08:00 on the scene's first day, in a varsity game whose id is "opener". Al and
// Bo pitch for Oak, and Cy for Elm. Al is also on Oak's junior varsity. The coach is Oak's.
pub fn league_on_1_march_2027() -> League {
  chief = chief_with_levels()
  add_squad(chief, "oak", "varsity")
  add_squad(chief, "oak-jv", "jv")
  add_squad(chief, "elm", "varsity")
  add_player(chief, "al", ["oak", "oak-jv"])
  add_player(chief, "bo", ["oak"])
  add_player(chief, "cy", ["elm"])
  expect schedule(chief, "opener", "oak", "elm", ["2027-03-01 08:00"]).status() == 200
  League {
    chief,
    coach: appoint_new(chief, "oak", "coach"),
    oak_scorer: appoint_new(chief, "oak", "scorer"),
    elm_scorer: appoint_new(chief, "elm", "scorer"),
  }
}

pub const march_1 = "2027-03-01"
pub const march_2 = "2027-03-02"
pub const april_6 = "2026-04-06"
pub const april_7 = "2026-04-07"
pub const april_9 = "2026-04-09"

// The same league, but the opener was begun at 16:00 on 6 April 2026, and resumed on the 9th.
pub fn league_on_6_and_9_april_2026() -> League {
  it = league_on_1_march_2027()
  expect it.chief.put("/levels/varsity/limits/2026-01-01", varsity_limits).status() == 200
  expect schedule(it.chief, "opener", "oak", "elm", ["{april_6} 16:00", "{april_9} 16:00"]).status()
    == 200
  it
}

// Gives a level that daily limit from the start of 2026, with the varsity table of rest.
pub fn League.set_limit(self, level: Str, limit: Int) {
  body = varsity_limits.replace("110", "{limit}")
  expect @chief.put("/levels/{level}/limits/2026-01-01", body).status() == 200
}

// The same league, but the opener has one session, at 10:00 on 6 April 2026. That year the junior
// varsity's limit was 80, and Elm had one too. Each school's scorer keeps both of its books.
pub fn league_on_6_april_2026() -> League {
  it = league_on_1_march_2027()
  it.set_limit("varsity", 110)
  it.set_limit("jv", 80)
  add_squad(it.chief, "elm-jv", "jv")
  for school in ["oak", "elm"] {
    staff = json.parse(it.chief.get("/squads/{school}/staff").body)
    for member in staff.at("staff").items() {
      if member.at("name").text() != "{school}-scorer" { continue }
      path = "/squads/{school}-jv/staff/{member.at("member").text()}"
      expect it.chief.put(path, `{"roles":["scorer"]}`).status() == 200
    }
  }

  it.host("opener", "oak", ["{april_6} 10:00"])
  it
}

// Schedules a game in which one of Oak's squads hosts Elm's of the same level.
pub fn League.host(self, game: Str, squad: Str, starts: [Str]) {
  expect schedule(@chief, game, squad, squad.replace("oak", "elm"), starts).status() == 200
}

// Returns Al's status and count on that date, as in "cleared 30". He's first on each of his
// rosters.
pub fn League.al_on(self, date: Str, squad: Str = "oak") -> Text {
  asker = if squad == "oak" { @coach } else { @chief }
  reply = asker.get("/squads/{squad}/availability?date={date}")
  "{reply.text_at("players.0.status")} {reply.int_at("players.0.pitches")}"
}

// One entry in an account.
pub fn throws(pitcher: Str, pitches: Int, date: Str = march_1) -> Text {
  json.object().put("pitcher", pitcher).put("date", date).put("pitches", pitches).finish()
}

// The body of a report of one batter.
pub fn account(entries: [Text], finished: Bool) -> Text {
  `{"throws":[` + entries.join(",") + `],"finished":` + "{finished}}"
}

// The same, for a batter who saw one pitcher on one date.
pub fn threw(pitcher: Str, pitches: Int, date: Str = march_1, finished: Bool = true) -> Text {
  account([throws(pitcher, pitches, date)], finished)
}

// The account of a ruling that there was no such batter.
pub const void = `{"throws":[],"finished":true}`

// Adds a batter's version to the body of a report.
pub fn with_version(account: Str, version: Str) -> Text {
  `{"version":` + json.quote(version) + "," + account[1..]
}

// Has Oak's scorer report a batter.
pub fn League.home(self, cell: Str, account: Str, game: Str = "opener") -> Reply {
  reply = @oak_scorer.put("/games/{game}/batters/{cell}/reports/home", account)
  expect reply.status() == 200
  reply
}

// Has Elm's scorer report a batter.
pub fn League.away(self, cell: Str, account: Str, game: Str = "opener") -> Reply {
  reply = @elm_scorer.put("/games/{game}/batters/{cell}/reports/away", account)
  expect reply.status() == 200
  reply
}

// Has one side's scorer report the top of an inning, with a finished batter for each of `counts`.
pub fn League.keep_book(
  self,
  side: Side,
  pitcher: Str,
  counts: [Int],
  date: Str = april_6,
  game: Str = "opener",
  inning: Int = 1,
) {
  for at, count in counts {
    (cell, said) = ("top-{inning}-1-{at + 1}", threw(pitcher, count, date))
    _ = if side is :home { @home(cell, said, game) } else { @away(cell, said, game) }
  }
}

// The same, in both books.
pub fn League.pitch(
  self,
  pitcher: Str,
  counts: [Int],
  date: Str = april_6,
  game: Str = "opener",
  inning: Int = 1,
) {
  for side in Side.all { @keep_book(side, pitcher, counts, date, game, inning) }
}

// Returns none if the game has no such batter.
pub fn version_of(client: TestClient, cell: Str, game: Str = "opener") -> Text? {
  sheet = json.parse(client.get("/games/{game}/batters").body)
  for line in sheet.at("batters").items() {
    if line.at("batter").text() == cell { return line.at("version").text() }
  }

  none
}

pub fn League.sheet_version(self, game: Str = "opener") -> Text {
  @coach.get("/games/{game}/batters").text_at("version")
}

// Withdraws a report, with the batter's current version.
pub fn withdraw(client: TestClient, cell: Str, side: Str, game: Str = "opener") -> Reply {
  version = version_of(client, cell, game) else ""
  client.delete("/games/{game}/batters/{cell}/reports/{side}?version={version}")
}

pub fn rule_on(
  client: TestClient,
  cell: Str,
  version: Str,
  account: Str,
  game: Str = "opener",
) -> Reply {
  client.put(
    "/games/{game}/batters/{cell}/ruling",
    `{"version":` + json.quote(version) + `,"account":` + account + "}",
  )
}

// Has the chief rule on one of the opener's batters, with its current version.
pub fn League.rule(self, cell: Str, account: Str) {
  version = version_of(@chief, cell) else panic("there's no such batter")
  expect rule_on(@chief, cell, version, account).status() == 200
}

pub fn send_adoption(
  client: TestClient,
  side: Str,
  version: Str,
  half: Text? = none,
  game: Str = "opener",
) -> Reply {
  body = json.object().put("version", version)
  client.post(
    "/games/{game}/books/{side}/adopt",
    if half is some(name) { body.put("half", name).finish() } else { body.finish() },
  )
}

pub fn League.scorer(self, side: Side) -> TestClient {
  if side is :home { @oak_scorer } else { @elm_scorer }
}

// Has that side's scorer read the scoresheet, and adopt the other book.
pub fn League.adopt(self, side: Side, half: Text? = none) -> Reply {
  reply = send_adoption(@scorer(side), side.name, @sheet_version(), half)
  expect reply.status() == 200
  reply
}

// ## Violations

// Returns a line for each violation on a page, as in "al 04-06 over_limit confirmed 118 open".
pub fn violations_in(page: Reply) -> List<Text> {
  body = json.parse(page.body)
  body.at("violations").items().map(it => {
    "{it.at("player").text()} {it.at("date").text()[5..]} {it.at("kind").text()}"
      + " {it.at("evidence").text()} {it.at("pitches").int()} {it.at("state").text()}"
  })
}

pub fn League.violations(self, query: Str = "") -> List<Text> {
  violations_in(@chief.get("/violations?{query}"))
}

// Returns the version of the first violation in the officials' list.
pub fn League.violation_version(self) -> Text {
  @chief.get("/violations").text_at("violations.0.version")
}

pub fn send_decision(
  client: TestClient,
  version: Str,
  outcome: Str,
  note: Str = "",
  violation: Str = "al/2026-04-06/over_limit",
) -> Reply {
  body = json.object().put("version", version).put("outcome", outcome).put("note", note).finish()
  client.put("/violations/{violation}/decision", body)
}

// A league in which both books have Al begin a batter at 115, and end on 118.
pub fn league_with_violation() -> League {
  it = league_on_6_april_2026()
  it.pitch("al", [55, 54, 6, 0, 3])
  it
}
