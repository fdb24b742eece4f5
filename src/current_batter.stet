// Finds the batter whom a pitcher at the limit may still finish.
import time { Date, TimeOfDay }
import ./batter { Batter, highest_count }
import ./cell { Cell }
import ./state { Entry, State }
import ./workload { appearances_on, appears_in, is_in_field, stored_game }

// Returns none unless he's in the middle of a batter for that squad. A batter whom a scorer forgot
// to finish mustn't pass for that, so it has to be the last one in his last game of the date, and
// neither squad may have gone on to another game.
pub fn pitches_to_current_batter(state: State, player: Str, squad: Str, date: Date) -> Int? {
  claim every row in state.batters.entries() {
    if is_current(state, row, player, squad, date) {
      result == highest_count(row.1.batter, player, date)
    }
  }

  claim result is none
    or any row in state.batters.entries() { is_current(state, row, player, squad, date) }

  id = try last_game(state, player, date)
  game = stored_game(state, id)
  (cell, batter) = try last_batter(state, id)
  if game.squad(cell.pitching_side()) != squad or not batter.is_facing(player, date) { return none }
  if has_moved_on(state, game.home, id, date) or has_moved_on(state, game.away, id, date) {
    return none
  }

  batter.charged(player, date)
}

// Returns none if two games begin together, since either may be over.
fn last_game(state: State, player: Str, date: Date) -> Text? {
  claim if result is some(game) { is_last_game(state, game, player, date) }
  claim every game: Text {
    if is_last_game(state, game, player, date) { result == game }
  }

  appearances = appearances_on(state, player, date)
  last = try appearances.first_where(it => {
    not appearances.any(other => follows(state, other.game, it.game, date))
  })

  last.game
}

fn last_batter(state: State, game: Str) -> (Cell, Batter)? {
  claim if result is some((cell, batter)) {
    state.batters.row((game, cell))?.batter == batter and batter.came_to_bat()
  }

  claim every other: Cell {
    if state.batters.row((game, other)) is some(entry) and entry.batter.came_to_bat() {
      result is some((cell, _)) and not other.is_after(cell)
    }
  }

  for row in state.batters.all().under(game).reversed() {
    invariant every other: Cell {
      if state.batters.row((game, other)) is some(entry) and entry.batter.came_to_bat() {
        _rest.rows_left().has((game, other))
      }
    }

    batter = row.value().batter
    if not batter.is_void() { return (row.key().1, batter) }
  }

  none
}

// Whether the squad has played, on that date, in a game that follows this one.
fn has_moved_on(state: State, squad: Str, game: Str, date: Date) -> Bool {
  claim result == has_played_since(state, squad, game, date)

  state.games.all_with_key(it => it.squad, squad).keys().any(other => {
    stored_game(state, other).start_on(date) is not none
      and follows(state, other, game, date)
      and has_play_on(state, other, date)
  })
}

fn has_play_on(state: State, game: Str, date: Date) -> Bool {
  claim result == was_played_on(state, game, date)

  state.batters.all().under(game).any(row => row.value().batter.has_throws_on(date))
}

// Whether `other` is a different game, which begins no earlier on that date.
fn follows(state: State, other: Str, game: Str, date: Date) -> Bool {
  claim result == (other != game and not begins_before(state, other, game, date))

  other != game and start_of(state, other, date) >= start_of(state, game, date)
}

fn start_of(state: State, game: Str, date: Date) -> TimeOfDay {
  stored_game(state, game).start_on(date) else panic("pitches are thrown on a game's dates")
}

// ## The rules as the claims state them

// Whether the player is in the middle of this batter, for that squad, and play hasn't moved on.
pub spec fn is_current(
  state: State,
  row: ((Text, Cell), Entry),
  player: Str,
  squad: Str,
  date: Date,
) -> Bool {
  (id, cell) = row.0
  row.1.batter.is_left_open_by(player, date)
    and is_in_field(state, squad, row.0)
    and is_last_batter(state, id, cell)
    and is_last_game(state, id, player, date)
    and state.games.row(id) is some(game)
    and not has_played_since(state, game.home, id, date)
    and not has_played_since(state, game.away, id, date)
}

spec fn is_last_batter(state: State, game: Str, cell: Cell) -> Bool {
  every other: Cell {
    if state.batters.row((game, other)) is some(entry) and entry.batter.came_to_bat() {
      not other.is_after(cell)
    }
  }
}

spec fn is_last_game(state: State, game: Str, player: Str, date: Date) -> Bool {
  appears_in(state, game, player, date) and every other: Text {
    if other != game and appears_in(state, other, player, date) {
      begins_before(state, other, game, date)
    }
  }
}

pub spec fn has_played_since(state: State, squad: Str, game: Str, date: Date) -> Bool {
  any (other, it) in state.games.entries() {
    other != game
      and (it.home == squad or it.away == squad)
      and (any session in it.sessions { session.date == date })
      and was_played_on(state, other, date)
      and not begins_before(state, other, game, date)
  }
}

spec fn was_played_on(state: State, game: Str, date: Date) -> Bool {
  any cell: Cell {
    state.batters.row((game, cell)) is some(entry) and entry.batter.batted_on(date)
  }
}

pub spec fn begins_before(state: State, first: Str, second: Str, date: Date) -> Bool {
  state.games.row(first) is some(a)
    and state.games.row(second) is some(b)
    and any early in a.sessions {
      any late in b.sessions {
        early.date == date and late.date == date and early.time < late.time
      }
    }
}

pub proof fn games_have_one_order(state: State, first: Str, second: Str, date: Date) {
  require begins_before(state, first, second, date)
  claim not begins_before(state, second, first, date)

  if state.games.row(first) is some(a) and state.games.row(second) is some(b) {
    prove a.start_on(date) is some(early) and b.start_on(date) is some(late) and early < late
  }
}
