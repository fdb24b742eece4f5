// The route that shows why a player has to rest.
import error
import json { Json }
import time { Date }
import server/http { Request, SignedIn }
import server/verbs { Verbs }
import ./access
import ./calendar
import ./limits { max_rest_days }
import ./names { Id }
import ./state { database, State }
import ./workday { Appearance }

pub fn add_routes(edit router: http.Router<Text>) {
  router.read("GET /squads/:squad/roster/:player/days", show_days)
}

const max_days = 366

data DayView is Json { date: Date, pitches: Int, rest_days: Int, games: List<Appearance> }
data History is Json { player: Text, days: List<DayView> }

// By default, it's every date whose pitches could keep him resting today.
data Span is http.Query { from: Date?, through: Date? }

fn show_days(
  caller: SignedIn<Text>,
  request: Request,
  squad: Id,
  player: Id,
  span: Span,
) -> History {
  through = span.through else calendar.date_at(Clock.now())
  from = span.from
    else through.plus_days(-max_rest_days)
    else fail error.bad_request("that date is too early")
  if not 0 <= time.days_between(from, through) < max_days {
    fail error.bad_request("the span must be 1 to 366 days")
  }

  database.read(request, state => {
    access.viewer_for(caller).permit_history(state, squad, player)
    History {
      player,
      days: from.through(through).filter_map(date => day_view(state, player, date)),
    }
  })
}

fn day_view(state: State, player: Str, date: Date) -> DayView? {
  day = workday.on(state, player, date)
  if day.charged.pitches == 0 { return none }
  DayView {
    date,
    pitches: day.charged.pitches,
    rest_days: day.charged.rest_days(),
    games: day.games(),
  }
}
