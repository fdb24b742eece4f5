// The two orders of a date's games, as the claims state them. The code has them as methods of
// Starts.
import time { Date }
import ./game { Game, Session }
import ./state { State }

// Whether all of the first game's sessions on that date are before all of the second's.
pub spec fn is_wholly_before(state: State, first: Str, second: Str, date: Date) -> Bool {
  ends_before(state, first, second, date)
    and state.games.row(first) is some(a)
    and state.games.row(second) is some(b)
    and every late in b.sessions {
      if late.date == date { is_over_by(a, late) }
    }
}

// Whether both games have sessions on that date, and the latest is the second's alone.
pub spec fn ends_before(state: State, first: Str, second: Str, date: Date) -> Bool {
  state.games.row(first) is some(a)
    and state.games.row(second) is some(b)
    and (any early in a.sessions { early.date == date })
    and any late in b.sessions { late.date == date and is_over_by(a, late) }
}

spec fn is_over_by(game: Game, late: Session) -> Bool {
  every early in game.sessions {
    if early.date == late.date { early.time < late.time }
  }
}

pub proof fn games_have_one_order(state: State, first: Str, second: Str, date: Date) {
  require ends_before(state, first, second, date)
  claim not ends_before(state, second, first, date)
}
