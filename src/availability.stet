// The routes by which coaches see who may pitch.
import error
import json { Json }
import time { Date }
import server/http { Request, SignedIn }
import server/verbs { Verbs }
import ./access
import ./calendar
import ./clearance { Clearance, Status }
import ./names { Id }
import ./player_clearance
import ./players { PlayerView }
import ./state { database }

pub fn add_routes(edit router: http.Router<Text>) {
  router.read("GET /squads/:squad/availability", show_availability)
}

data PitcherView is Json {
  id: Text,
  name: Text,
  status: Status,
  pitches: Int,
  daily_limit: Int,
  pitches_left: Int,
  pitches_before_more_rest: Int,
  available_on: Date,
}

fn view(player: PlayerView, decided: Clearance) -> PitcherView {
  PitcherView {
    id: player.id,
    name: player.name,
    status: decided.status,
    pitches: decided.pitches,
    daily_limit: decided.daily_limit,
    pitches_left: decided.pitches_left,
    pitches_before_more_rest: decided.pitches_before_more_rest,
    available_on: decided.available_on else panic("pitches aren't dated in the future"),
  }
}

data Availability is Json { date: Date, players: List<PitcherView> }
data OnDate is http.Query { date: Date? }

fn show_availability(
  caller: SignedIn<Text>,
  request: Request,
  squad: Id,
  on: OnDate,
) -> Availability {
  date = on.date else calendar.date_at(Clock.now())
  database.read(request, state => {
    level = access.viewer_for(caller).squad(state, squad, :see_squad).level
    limits = state.limits_on(level, date)
      else fail error.conflict("the squad's level has no limits on that date", code: "no_limits")
    views = players.roster(state, squad).map(player => {
      view(player, player_clearance.clear(state, player.id, squad, limits, date))
    })

    Availability { date, players: views }
  })
}
