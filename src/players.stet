// The routes for players and rosters. A player is registered once, for the whole federation, so
// that his pitches follow him to every squad that he joins.
import error
import json { Json }
import server/http { Request, Response, SignedIn }
import server/verbs { Verbs }
import ./access { Official }
import ./names { Id, Name }
import ./paging { Paging }
import ./state { database, Player, State }

pub fn add_routes(edit router: http.Router<Text>) {
  router.read("GET /players", list_players)
  router.write("PUT /players/:player", set_player)
  router.read("GET /squads/:squad/roster", show_roster)
  router.write("PUT /squads/:squad/roster/:player", add_to_roster)
  router.write("DELETE /squads/:squad/roster/:player", take_off_roster)
}

pub data PlayerView is Json { id: Text, name: Text }
data PlayersView is Json { players: List<PlayerView>, next: Text? = none }

// Returns the players who are on a squad now.
pub fn roster(state: State, squad: Str) -> List<PlayerView> {
  state.rosters.all().under(squad).to_list().filter_map((((_, id), membership)) => {
    if membership is :left { return none }
    player = state.players.get(id) else panic("players are never removed")
    PlayerView { id, name: player.name }
  })
}

fn list_players(_: Official, request: Request, paging: Paging) -> PlayersView {
  database.read(request, state => {
    page = state.players.all().page<PlayerView>(paging.cursor, paging.limit, (id, player) => {
      PlayerView { id, name: player.name }
    })

    PlayersView { players: page.items, next: page.next }
  })
}

data NewPlayer is Json { name: Name }

fn set_player(caller: Official, request: Request, player: Id, new: NewPlayer) -> Response {
  database.write(request, caller, (state, _) => {
    state.players.put(player, Player { name: new.name })
    http.json_of(200, PlayerView { id: player, name: new.name })
  })
}

fn show_roster(caller: SignedIn<Text>, request: Request, squad: Id) -> PlayersView {
  database.read(request, state => {
    _ = access.viewer_for(caller).squad(state, squad, :see_squad)
    PlayersView { players: roster(state, squad) }
  })
}

fn add_to_roster(caller: Official, request: Request, squad: Id, player: Id) -> Response {
  database.write(request, caller, (state, _) => {
    if not state.squads.has(squad) or not state.players.has(player) { fail error.not_found() }
    state.rosters.put((squad, player), :active)
    http.empty(204)
  })
}

fn take_off_roster(caller: Official, request: Request, squad: Id, player: Id) -> Response {
  database.write(request, caller, (state, _) => {
    if not state.rosters.has((squad, player)) { fail error.not_found() }
    state.rosters.put((squad, player), :left)
    http.empty(204)
  })
}
