// The routes for scheduling games.
import error
import json { Json }
import server/http { Request, Response, SignedIn }
import server/verbs { Verbs }
import ./access { Official }
import ./game { Game, Sessions }
import ./names { Id }
import ./paging { Paging }
import ./players { PlayerView }
import ./state { database, State }

pub fn add_routes(edit router: http.Router<Text>) {
  router.write("PUT /games/:game", set_game)
  router.read("GET /games/:game", show_game)
  router.read("GET /squads/:squad/games", list_games)
}

data GameView is Json { id: Text, home: Text, away: Text, sessions: Sessions }

fn view(id: Str, game: Game) -> GameView {
  GameView { id, home: game.home, away: game.away, sessions: game.sessions }
}

data NewGame is Json { home: Id, away: Id, sessions: Sessions }

// This also moves a game that was rained out, and resumes one that was suspended.
fn set_game(caller: Official, request: Request, game: Id, new: NewGame) -> Response {
  if new.home == new.away { fail error.bad_request("a squad can't play itself") }
  scheduled = Game { home: new.home, away: new.away, sessions: new.sessions }
  database.write(request, caller, (state, _) => {
    check_squads(state, scheduled)
    if state.games.get(game) is some(was) and not state.keeps_pitches(game, was, scheduled) {
      fail error.conflict("a game keeps the squads and dates of its pitches", code: "has_pitches")
    }

    state.games.put(game, scheduled)
    http.json_of(200, view(game, scheduled))
  })
}

fn check_squads(state: State, game: Game) {
  for id in [game.home, game.away] {
    squad = state.squads.get(id) else fail error.conflict("there's no such squad", code: "no_squad")
    if state.limits_on(squad.level, game.sessions[0].date) is none {
      fail error.conflict("a squad's level has no limits on that date", code: "no_limits")
    }
  }
}

// Each scorer needs the other team's ids too.
data GameWithRosters is Json {
  game: GameView,
  home_roster: List<PlayerView>,
  away_roster: List<PlayerView>,
}

fn show_game(caller: SignedIn<Text>, request: Request, game: Id) -> GameWithRosters {
  database.read(request, state => {
    found = access.viewer_for(caller).game(state, game)
    GameWithRosters {
      game: view(game, found),
      home_roster: players.roster(state, found.home),
      away_roster: players.roster(state, found.away),
    }
  })
}

data GamesView is Json { games: List<GameView>, next: Text? }

fn list_games(caller: SignedIn<Text>, request: Request, squad: Id, paging: Paging) -> GamesView {
  database.read(request, state => {
    _ = access.viewer_for(caller).squad(state, squad, :see_squad)
    games = state.games.all_by(it => it.schedule).under(squad)
    page = games.page<GameView>(paging.cursor, paging.limit, (id, game) => view(id, game))
    GamesView { games: page.items, next: page.next }
  })
}
