// The routes that list violations.
import format { Flat }
import json { Json }
import time { Date }
import server/http { Request, SignedIn }
import server/verbs { Verbs }
import ./access { Official }
import ./names { Id }
import ./paging { Paging }
import ./state { database, State }
import ./violation { Facts, Kind, Violation }

pub fn add_routes(edit router: http.Router<Text>) {
  router.read("GET /violations", list_all)
  router.read("GET /squads/:squad/violations", list_for_squad)
}

data ViolationView is Json { player: Text, date: Date, kind: Kind, facts: Flat<Facts> }
data ViolationsView is Json { violations: List<ViolationView>, next: Text? }

fn view(it: Violation) -> ViolationView {
  ViolationView { player: it.player, date: it.date, kind: it.kind, facts: Flat(it.facts) }
}

fn list_all(_: Official, request: Request, paging: Paging) -> ViolationsView {
  database.read(request, state => page_of(state, state.players.all().keys(), paging, _ => true))
}

fn list_for_squad(
  caller: SignedIn<Text>,
  request: Request,
  squad: Id,
  paging: Paging,
) -> ViolationsView {
  database.read(request, state => {
    players = access.viewer_for(caller).players_with_history(state, squad)
    page_of(state, players, paging, it => it.has_pitch_for(squad))
  })
}

// Returns a page of those players' violations, out of the ones that are wanted.
fn page_of(
  state: State,
  players: [Text],
  paging: Paging,
  is_wanted: fn(Violation) -> Bool,
) -> ViolationsView {
  after = Position.read(paging.cursor)
  var found = List<(Position, Violation)>()
  for player in players {
    for it in take violation.listed_for(state, player) {
      position = Position.of(it.date, it.player, it.kind)
      if after is some(last) and position <= last { continue }
      if is_wanted(it) { found.push((position, it)) }
    }
  }

  found.sort_with((a, b) => a.0 < b.0)
  ViolationsView {
    violations: found.first_items(paging.limit).map(((_, it)) => view(it)),
    next: if found.size > paging.limit { cursor_after(found[paging.limit - 1].1) } else { none },
  }
}

// A place in the lists. The fields are in this order so that it sorts as they do.
data Position { age: Int, player: Text, is_rest_day: Bool }
Position is Ordered

fn Position.of(date: Date, player: Str, kind: Kind) -> Position {
  Position { age: -Int(date.day_number()), player, is_rest_day: kind is :rest_day }
}

// A cursor names a place, so it still works once that violation has left the list.
fn cursor_after(it: Violation) -> Text { "{it.date}.{it.player}.{it.kind.name}" }

fn Position.read(cursor: Str) -> Position? {
  [date, player, kind] = cursor.split('.').list() else return none
  Position.of(try Date.parse(date), player, try Kind.from_name(kind))
}
