// Sends the built server the largest game that it allows, kills it, and reads everything back.
import exec
import json { Json }
import settings
import tasks
import web

data Login is Json { name: Text, password: Text }
data Session is Json { id: Text, token: Text }
data Throws is Json { pitcher: Text, date: Text, pitches: Int }
data Account is Json { throws: List<Throws>, finished: Bool }
data Ruling is Json { version: Text, account: Account }
data Decision is Json { version: Text, outcome: Text, note: Text }
data Adoption is Json { version: Text, half: Text }
data Start is Json { date: Text, time: Text }
data Game is Json { home: Text, away: Text, sessions: List<Start> }

const admin: Login = Login { name: "chief", password: "a long password" }
const batters_in_book = 500
const throws_in_account = 8
const most_pitches = 99

// Starts the server, and waits until it says that it's ready.
fn start() -> exec.Child {
  program = settings.program("PROGRAM") else panic("PROGRAM isn't set")
  options = exec.Start {
    output: :pipe,
    error: :inherit,
    overrides: exec.any_environment(),
    env: [
      exec.Variable { name: "ADMIN_NAME", value: admin.name },
      exec.Variable { name: "ADMIN_PASSWORD", value: admin.password },
    ],
  }

  :started(server) = exec.start(program, options) else panic("the server didn't start")
  if Exec.stream(server, :output)?.next() is none { panic("the server didn't start") }
  server
}

fn put(api: web.Client, path: Url, body: json.Whole) {
  _ = api.request(path, web.Request { method: "PUT", body: :json(body) })
}

fn session_date(day: Int) -> Text { "2024-03-{day.zero_pad(2)}" }

// The chief also scores for both squads.
fn set_up_games(api: web.Client, chief: Str, pitcher: Str) {
  put(
    api,
    "/levels/varsity/limits/2024-01-01",
    `{"daily_limit":110,"rest":[{"from_pitches":76,"days":3}]}`,
  )
  for squad in ["oak", "elm"] {
    put(api, "/squads/{squad}", `{"name":"A squad","level":"varsity"}`)
    put(api, "/squads/{squad}/staff/{chief}", `{"roles":["scorer"]}`)
  }

  put(api, "/players/{pitcher}", `{"name":"Iron Arm"}`)
  for squad in ["oak", "elm"] { put(api, "/squads/{squad}/roster/{pitcher}", "\{}") }
  sessions = List.filled_by(20, at => Start { date: session_date(at + 1), time: "16:00" })
  for game in ["marathon", "rematch"] {
    put(api, "/games/{game}", json.encode(Game {
      home: "oak",
      away: "elm",
      sessions: copy sessions,
    }))
  }
}

// Returns an account that spans as many dates as it can.
fn longest_account(pitcher: Str, first_day: Int, finished: Bool) -> Account {
  throws = List.filled_by(throws_in_account, at => Throws {
    pitcher,
    date: session_date(first_day + at),
    pitches: most_pitches,
  })

  Account { throws, finished }
}

// The books have no batter in common.
fn fill_books(api: web.Client, game: Str, account: Account) {
  _ = tasks.map_index(2 * batters_in_book, 16, at => {
    side = if at % 2 == 0 { "home" } else { "away" }
    put(
      api,
      "/games/{game}/batters/top-{1 + at / 20}-1-{1 + at % 20}/reports/{side}",
      json.encode(account),
    )
  })

  one_more = web.Request { method: "PUT", body: :json(json.encode(account)) }
  status = api.send("/games/{game}/batters/top-99-1-1/reports/home", one_more).status()
  if status != 409 { panic("a full book did not refuse another batter") }
}

fn read_back(api: web.Client, path: Url) -> json.Doc {
  began = Clock.monotonic()
  reply = api.get(path)
  Console.print("{reply.body.size} bytes in {Clock.monotonic() - began}")
  json.parse(reply.body)
}

// Moves every batter to other dates by a ruling, and then has his scorer finish the old report.
fn overrule_books(api: web.Client, pitcher: Str) {
  account = longest_account(pitcher, 1 + throws_in_account, finished: false)
  sheet = json.parse(api.get("/games/marathon/batters").body)
  lines = sheet.at("batters")
    .items()
    .map(it => (copy it.at("batter").text(), copy it.at("version").text()))
  _ = tasks.map_index(lines.size, 16, at => {
    (cell, version) = lines[at]
    put(api, "/games/marathon/batters/{cell}/ruling", json.encode(Ruling { version, account }))
  })

  fill_books(api, "marathon", longest_account(pitcher, 1, finished: true))
}

// Each of his dates is over the limit, and each but the first is a rest day.
const violations_in_game = 2 * throws_in_account - 1

fn count_violations(api: web.Client, path: Url, evidence: Str) -> Int {
  page = read_back(api, path)
  page.at("violations").items().filter(it => it.at("evidence").text() == evidence).size
}

fn uphold_violations(api: web.Client, pitcher: Str) {
  page = read_back(api, "/violations?limit=200")
  for it in page.at("violations").items() {
    decision = Decision {
      version: it.at("version").text(),
      outcome: "upheld",
      note: "x".repeat(500),
    }

    put(
      api,
      "/violations/{pitcher}/{it.at("date").text()}/{it.at("kind").text()}/decision",
      json.encode(decision),
    )
  }
}

fn charges(api: web.Client, game: Str) -> List<Int> {
  sheet = read_back(api, "/games/{game}/batters")
  sheet.at("pitchers").items().map(it => it.at("charged").int())
}

// Has away adopt the top halves of home's book, and returns the status.
fn adopt(api: web.Client, game: Str) -> u16? {
  sheet = json.parse(api.get("/games/{game}/batters").body)
  body = json.encode(Adoption { version: sheet.at("version").text(), half: "top" })
  began = Clock.monotonic()
  reply =
    api.send("/games/{game}/books/away/adopt", web.Request { method: "POST", body: :json(body) })
  Console.print("an adoption in {Clock.monotonic() - began}")
  reply.status()
}

// Away trades a batter in the top for one in the bottom, which leaves no room to copy him back.
fn adopt_into_full_book(api: web.Client, game: Str, pitcher: Str) {
  sheet = json.parse(api.get("/games/{game}/batters").body)
  version = sheet.at("batters").item(0).at("version").text()
  _ = api.request("/games/{game}/batters/top-1-1-1/reports/away?version={version}", web.Request {
    method: "DELETE",
  })

  account = longest_account(pitcher, 1, finished: true)
  put(api, "/games/{game}/batters/bottom-1-1-1/reports/away", json.encode(account))
  before = charges(api, game)
  if adopt(api, game) != 409 or charges(api, game) != before {
    panic("a full book did not refuse an adoption")
  }
}

fn main() {
  url = settings.url("URL") else panic("URL isn't set")
  var api = web.Client { site: web.site(url) }, server = start()
  session = api.post_json<Session>("/login", json.encode(admin))
  api.auth = web.bearer_from_secret(copy session.token, url)
  pitcher = "a".repeat(64)
  set_up_games(api, session.id, pitcher)
  fill_books(api, "marathon", longest_account(pitcher, 1, finished: false))

  _ = exec.stop(server, :kill, 0s)
  server = start()
  each_date = 2 * batters_in_book * most_pitches
  last_date = session_date(throws_in_account)
  counts = [
    read_back(api, "/games/marathon/batters").at("pitchers").item(0).at("charged").int(),
    read_back(api, "/squads/oak/availability?date={last_date}")
      .at("players")
      .item(0)
      .at("pitches")
      .int(),
    read_back(api, "/squads/oak/roster/{pitcher}/days?from=2024-01-01&through=2024-12-31")
      .at("days")
      .item(0)
      .at("pitches")
      .int(),
  ]

  if counts.any(count => count != each_date) { panic("pitches were lost") }
  if read_back(api, "/disputes?limit=200").at("batters").items().count() != 200 {
    panic("disputes were lost")
  }

  if count_violations(api, "/violations?limit=200", "provisional") != violations_in_game {
    panic("violations were missed")
  }

  overrule_books(api, pitcher)
  ruled = List.filled(throws_in_account, 0) + List.filled(throws_in_account, each_date)
  if charges(api, "marathon") != ruled { panic("a ruling was undone") }

  uphold_violations(api, pitcher)
  _ = exec.stop(server, :kill, 0s)
  server = start()
  if count_violations(api, "/squads/oak/violations?state=upheld", "confirmed")
      != violations_in_game {
    panic("decisions were lost")
  }

  if adopt(api, "marathon") != 409 or charges(api, "marathon") != ruled {
    panic("a batter with a ruling was adopted")
  }

  // It changes every batter.
  fill_books(api, "rematch", longest_account(pitcher, 1, finished: true))
  if adopt(api, "rematch") != 200 { panic("the largest adoption was refused") }
  _ = exec.stop(server, :kill, 0s)
  server = start()
  if charges(api, "rematch") != List.filled(throws_in_account, batters_in_book * most_pitches) {
    panic("an adoption was lost")
  }

  adopt_into_full_book(api, "rematch", pitcher)
  if exec.stop(server, :term, 10s) is not :exited(0) { panic("the server didn't stop cleanly") }
}
