// Finds the batter whom a pitcher at the limit may still finish.
import time { Date }
import ./batter { Batter, highest_count }
import ./cell { Cell }
import ./game { Game, Session, Starts }
import ./state { StoredBatter, State }
import ./workload { appearances_on, appears_in, is_in_field, stored_game }

// Returns none unless he's in the middle of a batter for that squad. A batter whom a scorer forgot
// to finish mustn't pass for that, so it has to be the last one in his last game of the date, and
// neither squad may have gone on to another game.
pub fn pitches_to_current_batter(state: State, player: Str, squad: Str, date: Date) -> Int? {
  claim every row in state.batters.entries() {
    if is_current(state, row, player, squad, date) {
      result == highest_count(row.1.batter, player, date)
    }
  }

  claim result is none
    or any row in state.batters.entries() { is_current(state, row, player, squad, date) }

  id = try last_game(state, player, date)
  game = stored_game(state, id)
  (cell, batter) = try last_batter(state, id)
  if game.squad(cell.pitching_side()) != squad or not batter.is_facing(player, date) { return none }
  if has_moved_on(state, game.home, id, date) or has_moved_on(state, game.away, id, date) {
    return none
  }

  batter.charged(player, date)
}

// Returns none if two of his games begin together or take turns, since his last pitch may be in
// either.
fn last_game(state: State, player: Str, date: Date) -> Text? {
  claim if result is some(game) { is_last_game(state, game, player, date) }
  claim every game: Text {
    if is_last_game(state, game, player, date) { result == game }
  }

  appearances = appearances_on(state, player, date)
  last = try appearances.first_where(it => {
    not appearances.any(other => may_follow(state, other.game, it.game, date))
  })

  last.game
}

fn last_batter(state: State, game: Str) -> (Cell, Batter)? {
  claim if result is some((cell, batter)) {
    state.batters.row((game, cell))?.batter == batter and batter.came_to_bat()
  }

  claim every other: Cell {
    if state.batters.row((game, other)) is some(stored) and stored.batter.came_to_bat() {
      result is some((cell, _)) and not other.is_after(cell)
    }
  }

  for row in state.batters.all().under(game).reversed() {
    invariant every other: Cell {
      if state.batters.row((game, other)) is some(stored) and stored.batter.came_to_bat() {
        _rest.rows_left().has((game, other))
      }
    }

    batter = row.value().batter
    if not batter.is_void() { return (row.key().1, batter) }
  }

  none
}

// Whether the squad has played, on that date, in a game that follows this one.
fn has_moved_on(state: State, squad: Str, game: Str, date: Date) -> Bool {
  claim result == has_played_since(state, squad, game, date)

  state.games.all_with_key(it => it.squad, squad).keys().any(other => {
    follows(state, other, game, date) and has_play_on(state, other, date)
  })
}

fn has_play_on(state: State, game: Str, date: Date) -> Bool {
  claim result == was_played_on(state, game, date)

  state.batters.all().under(game).any(row => row.value().batter.has_throws_on(date))
}

// Whether `other` is a different game, whose last session on that date is no earlier than this
// one's.
fn follows(state: State, other: Str, game: Str, date: Date) -> Bool {
  claim result == comes_after(state, other, game, date)

  starts = stored_game(state, other).starts_on(date) else return false
  other != game and starts.last >= stored_starts(state, game, date).last
}

// Whether `other` is a different game, in which a pitch on that date may have come after one in
// this.
fn may_follow(state: State, other: Str, game: Str, date: Date) -> Bool {
  claim result == (other != game and not is_wholly_before(state, other, game, date))

  other != game and stored_starts(state, other, date).last >= stored_starts(state, game, date).first
}

pub fn stored_starts(state: State, game: Str, date: Date) -> Starts {
  stored_game(state, game).starts_on(date) else panic("pitches are thrown on a game's dates")
}

// ## The rules as the claims state them

// Whether the player is in the middle of this batter, for that squad, and play hasn't moved on.
pub spec fn is_current(
  state: State,
  row: ((Text, Cell), StoredBatter),
  player: Str,
  squad: Str,
  date: Date,
) -> Bool {
  (id, cell) = row.0
  row.1.batter.is_left_open_by(player, date)
    and is_in_field(state, squad, row.0)
    and is_last_batter(state, id, cell)
    and is_last_game(state, id, player, date)
    and state.games.row(id) is some(game)
    and not has_played_since(state, game.home, id, date)
    and not has_played_since(state, game.away, id, date)
}

spec fn is_last_batter(state: State, game: Str, cell: Cell) -> Bool {
  every other: Cell {
    if state.batters.row((game, other)) is some(stored) and stored.batter.came_to_bat() {
      not other.is_after(cell)
    }
  }
}

spec fn is_last_game(state: State, game: Str, player: Str, date: Date) -> Bool {
  appears_in(state, game, player, date) and every other: Text {
    if other != game and appears_in(state, other, player, date) {
      is_wholly_before(state, other, game, date)
    }
  }
}

pub spec fn has_played_since(state: State, squad: Str, game: Str, date: Date) -> Bool {
  any (other, it) in state.games.entries() {
    (it.home == squad or it.away == squad)
      and comes_after(state, other, game, date)
      and was_played_on(state, other, date)
  }
}

// Of two games that begin together, each counts as coming after the other.
spec fn comes_after(state: State, other: Str, game: Str, date: Date) -> Bool {
  opaque
  other != game
    and state.games.row(other) is some(it)
    and (any session in it.sessions { session.date == date })
    and not ends_before(state, other, game, date)
}

spec fn was_played_on(state: State, game: Str, date: Date) -> Bool {
  any cell: Cell {
    state.batters.row((game, cell)) is some(stored) and stored.batter.batted_on(date)
  }
}

// Whether all of the first game's sessions on that date are before all of the second's.
pub spec fn is_wholly_before(state: State, first: Str, second: Str, date: Date) -> Bool {
  ends_before(state, first, second, date)
    and state.games.row(first) is some(a)
    and state.games.row(second) is some(b)
    and every late in b.sessions {
      if late.date == date { is_over_by(a, late) }
    }
}

// Whether both games have sessions on that date, and the latest is the second's alone.
pub spec fn ends_before(state: State, first: Str, second: Str, date: Date) -> Bool {
  state.games.row(first) is some(a)
    and state.games.row(second) is some(b)
    and (any early in a.sessions { early.date == date })
    and any late in b.sessions { late.date == date and is_over_by(a, late) }
}

spec fn is_over_by(game: Game, late: Session) -> Bool {
  every early in game.sessions {
    if early.date == late.date { early.time < late.time }
  }
}

pub proof fn games_have_one_order(state: State, first: Str, second: Str, date: Date) {
  require ends_before(state, first, second, date)
  claim not ends_before(state, second, first, date)
}
