// The routes that list violations, and by which officials decide them.
import error
import format { Flat }
import json { Json }
import time { Date }
import server/http { Request, Response, SignedIn }
import server/verbs { Verbs }
import ./access { Official }
import ./names { Id, Note }
import ./paging { Paging }
import ./refusals { stale_version }
import ./state { database, State }
import ./violation { Decision, Facts, Kind, Outcome, Violation, ViolationState }

pub fn add_routes(edit router: http.Router<Text>) {
  router.read("GET /violations", list_all)
  router.read("GET /squads/:squad/violations", list_for_squad)
  router.write("PUT /violations/:player/:date/:kind/decision", decide)
}

data DecisionView is Json { outcome: Outcome, note: Text }

data ViolationView is Json {
  player: Text,
  date: Date,
  kind: Kind,
  state: ViolationState,
  decision: DecisionView?,
  version: Text,
  facts: Flat<Facts>,
}

fn view(it: Violation) -> ViolationView {
  ViolationView {
    player: it.player,
    date: it.date,
    kind: it.kind,
    state: it.state(),
    decision: it.decision.map(latest => DecisionView {
      outcome: latest.outcome,
      note: latest.note,
    }),
    version: it.version(),
    facts: Flat(it.facts),
  }
}

data ViolationsView is Json { violations: List<ViolationView>, next: Text? }
data Filter is http.Query { state: ViolationState? }

fn Filter.keeps(self, it: Violation) -> Bool { @state is none or @state == it.state() }

fn list_all(_: Official, request: Request, paging: Paging, filter: Filter) -> ViolationsView {
  database.read(request, state => {
    page_of(state, state.players.all().keys(), paging, it => filter.keeps(it))
  })
}

fn list_for_squad(
  caller: SignedIn<Text>,
  request: Request,
  squad: Id,
  paging: Paging,
  filter: Filter,
) -> ViolationsView {
  database.read(request, state => {
    players = access.viewer_for(caller).players_with_history(state, squad)
    page_of(state, players, paging, it => filter.keeps(it) and it.has_pitch_for(squad))
  })
}

// Returns a page of those players' violations, out of the ones that are wanted.
fn page_of(
  state: State,
  players: [Text],
  paging: Paging,
  is_wanted: fn(Violation) -> Bool,
) -> ViolationsView {
  after = Position.read(paging.cursor)
  needed = paging.limit + 1  // One more shows that there's another page.
  var found = List<(Position, Violation)>()
  for player in players {
    for it in take violation.listed_for(state, player) {
      position = Position.of(it.date, it.player, it.kind)
      if after is some(last) and position <= last { continue }
      if is_wanted(it) { found.push((position, it)) }
    }

    // A wrong limit can make a violation of every outing, so don't hold them all.
    if found.size > 2 * needed { keep_first(edit found, needed) }
  }

  keep_first(edit found, needed)
  ViolationsView {
    violations: found.first_items(paging.limit).map(((_, it)) => view(it)),
    next: if found.size > paging.limit { cursor_after(found[paging.limit - 1].1) } else { none },
  }
}

fn keep_first(edit found: List<(Position, Violation)>, count: Int) {
  found.sort_with((a, b) => a.0 < b.0)
  found.truncate(count)
}

// A place in the lists. The fields are in this order so that it sorts as they do.
data Position { age: Int, player: Text, is_rest_day: Bool }
Position is Ordered

fn Position.of(date: Date, player: Str, kind: Kind) -> Position {
  Position { age: -Int(date.day_number()), player, is_rest_day: kind is :rest_day }
}

// A cursor names a place, so it still works once that violation has left the list.
fn cursor_after(it: Violation) -> Text { "{it.date}.{it.player}.{it.kind.name}" }

fn Position.read(cursor: Str) -> Position? {
  [date, player, kind] = cursor.split('.').list() else return none
  Position.of(try Date.parse(date), player, try Kind.from_name(kind))
}

// `version` is that of the violation as the official saw it.
data NewDecision is Json { version: Text, outcome: Outcome, note: Note = "" }

fn decide(
  caller: Official,
  request: Request,
  player: Id,
  date: Date,
  kind: Kind,
  new: NewDecision,
) -> Response {
  database.write(request, caller, (state, _) => {
    listed = violation.listed_for(state, player)
    found =
      listed.first_where(it => it.date == date and it.kind == kind) else fail error.not_found()
    state.decisions.put((player, date, kind.name), decision_on(found, new))
    http.empty(204)
  })
}

// Returns the decision to save, or refuses it.
fn decision_on(it: Violation, new: NewDecision) -> Decision {
  spec is_repeat = it.decision is some(last)
    and last.facts == it.facts
    and last.outcome == new.outcome
    and last.note == new.note
  claim succeeds
    == ((is_repeat or new.version == it.version())
      and (new.outcome is :dismissed or it.facts.evidence is :confirmed))
  claim if succeeds {
    result.facts == it.facts and result.outcome == new.outcome and result.note == new.note
  }

  // Without the current version, nothing is decided that wasn't already.
  claim if succeeds and new.version != it.version() { it.decision == result }

  decision = Decision { outcome: new.outcome, note: new.note, facts: it.facts }

  // A repeat of the decision in force has the version from before it, and changes nothing.
  if new.version != it.version() and it.decision != decision { fail stale_version(:violation) }

  if new.outcome is :upheld and it.facts.evidence is not :confirmed {
    fail error.conflict("only a confirmed violation can be upheld", code: "not_confirmed")
  }

  decision
}
