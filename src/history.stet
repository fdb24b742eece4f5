// The route that shows why a player has to rest.
import error
import json { Json }
import time { Date }
import server/http { Request, SignedIn }
import server/verbs { Verbs }
import ./access
import ./calendar
import ./clearance
import ./limits { max_rest_days }
import ./names { Id }
import ./state { database, State }
import ./workload

pub fn add_routes(edit router: http.Router<Text>) {
  router.read("GET /squads/:squad/roster/:player/days", show_days)
}

const max_days = 366

data GameCount is Json { game: Text, squad: Text, pitches: Int }
data DayView is Json { date: Date, pitches: Int, rest_days: Int, games: List<GameCount> }
data History is Json { player: Text, days: List<DayView> }

// By default, it's every date whose pitches could keep him resting today.
data Span is http.Query { from: Date?, through: Date? }

fn show_days(
  caller: SignedIn<Text>,
  request: Request,
  squad: Id,
  player: Id,
  span: Span,
) -> History {
  through = span.through else calendar.date_at(Clock.now())
  from = span.from
    else through.plus_days(-max_rest_days)
    else fail error.bad_request("that date is too early")
  if not 0 <= time.days_between(from, through) < max_days {
    fail error.bad_request("the span must be 1 to 366 days")
  }

  database.read(request, state => {
    access.viewer_for(caller).permit_history(state, squad, player)
    History {
      player,
      days: from.through(through).filter_map(date => day_view(state, player, date)),
    }
  })
}

fn day_view(state: State, player: Str, date: Date) -> DayView? {
  outings = workload.outings_on(state, player, date)
  if outings.is_empty() { return none }
  DayView {
    date,
    pitches: clearance.pitches_on(outings, date),
    rest_days: clearance.rest_earned_on(outings, date),
    games: workload.appearances_on(state, player, date).map(it => {
      GameCount { game: it.game, squad: it.squad, pitches: it.pitches }
    }),
  }
}
