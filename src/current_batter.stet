// Finds the batter whom a pitcher at the limit may still finish.
import time { Date }
import ./batter { Batter, highest_count }
import ./cell { Cell }
import ./game_order { ends_before, is_wholly_before }
import ./state { StoredBatter, State }
import ./workday { Faced, are_faced }

part proofs/current_batter

// Returns none unless he's in the middle of a batter for that squad. A batter whom a scorer forgot
// to finish mustn't pass for that, so it has to be the last one in his last game of the date, and
// neither squad may have gone on to another game. `faced` is his batters of that date.
pub fn pitches_to_current_batter(
  state: State,
  player: Str,
  squad: Str,
  date: Date,
  faced: [Faced],
) -> Int? {
  proved require are_faced(state, player, date, faced)
  claim every row in state.batters.entries() {
    if is_current(state, row, player, squad, date) {
      result == highest_count(row.1.batter, player, date)
    }
  }

  claim result is none
    or any row in state.batters.entries() { is_current(state, row, player, squad, date) }

  proof same_last_game(state, player, date, faced)
  id = try last_game(faced)
  game = state.stored_game(id)
  (cell, batter) = try last_batter(state, id)
  if game.squad(cell.pitching_side()) != squad or not batter.is_facing(player, date) { return none }
  if has_moved_on(state, game.home, id, date) or has_moved_on(state, game.away, id, date) {
    return none
  }

  batter.charged(player, date)
}

// Returns none if two of his games begin together or take turns, since his last pitch may be in
// either.
fn last_game(faced: [Faced]) -> Text? {
  last = try faced.max_by(it => it.starts.first)
  is_last = faced.all(it => it.game == last.game or it.starts.is_wholly_before(last.starts))
  if is_last { last.game } else { none }
}

fn last_batter(state: State, game: Str) -> (Cell, Batter)? {
  claim if result is some((cell, batter)) {
    state.batters.row((game, cell))?.batter == batter and batter.came_to_bat()
  }

  claim every other: Cell {
    if state.batters.row((game, other)) is some(stored) and stored.batter.came_to_bat() {
      result is some((cell, _)) and not other.is_after(cell)
    }
  }

  for row in state.batters.all().under(game).reversed() {
    invariant every other: Cell {
      if state.batters.row((game, other)) is some(stored) and stored.batter.came_to_bat() {
        _rest.rows_left().has((game, other))
      }
    }

    batter = row.value().batter
    if not batter.is_void() { return (row.key().1, batter) }
  }

  none
}

// Whether the squad has played, on that date, in a game that may end later than this one.
fn has_moved_on(state: State, squad: Str, game: Str, date: Date) -> Bool {
  claim result == has_played_since(state, squad, game, date)

  others = state.games.all_with_key(it => it.squad, squad).keys()
  prove every id in others {
    any (other, it) in state.games.entries() {
      other == id and (it.home == squad or it.away == squad)
    }
  }

  others.any(other => may_end_later(state, other, game, date) and has_play_on(state, other, date))
}

fn has_play_on(state: State, game: Str, date: Date) -> Bool {
  claim result == was_played_on(state, game, date)

  state.batters.all().under(game).any(row => row.value().batter.has_throws_on(date))
}

// Whether `other` is a different game, whose last session on that date is no earlier than this
// one's.
fn may_end_later(state: State, other: Str, game: Str, date: Date) -> Bool {
  claim result == comes_after(state, other, game, date)

  starts = state.stored_game(other).starts_on(date) else return false
  other != game and not starts.ends_before(state.stored_game(game).starts_with_pitches(date))
}

// ## The rules as the claims state them

// Whether the player is in the middle of this batter, for that squad, and play hasn't moved on.
pub spec fn is_current(
  state: State,
  row: ((Text, Cell), StoredBatter),
  player: Str,
  squad: Str,
  date: Date,
) -> Bool {
  (id, cell) = row.0
  row.1.batter.is_left_open_by(player, date)
    and state.is_in_field(squad, row.0)
    and is_last_batter(state, id, cell)
    and is_last_game(state, id, player, date)
    and state.games.row(id) is some(game)
    and not has_played_since(state, game.home, id, date)
    and not has_played_since(state, game.away, id, date)
}

spec fn is_last_batter(state: State, game: Str, cell: Cell) -> Bool {
  every other: Cell {
    if state.batters.row((game, other)) is some(stored) and stored.batter.came_to_bat() {
      not other.is_after(cell)
    }
  }
}

spec fn is_last_game(state: State, game: Str, player: Str, date: Date) -> Bool {
  appears_in(state, game, player, date) and every other: Text {
    if other != game and appears_in(state, other, player, date) {
      is_wholly_before(state, other, game, date)
    }
  }
}

spec fn appears_in(state: State, game: Str, player: Str, date: Date) -> Bool {
  any row in state.batters.entries() { row.0.0 == game and row.1.batter.names(player, date) }
}

pub spec fn has_played_since(state: State, squad: Str, game: Str, date: Date) -> Bool {
  any (other, it) in state.games.entries() {
    (it.home == squad or it.away == squad)
      and comes_after(state, other, game, date)
      and was_played_on(state, other, date)
  }
}

// Of two games that begin together, each counts as coming after the other.
spec fn comes_after(state: State, other: Str, game: Str, date: Date) -> Bool {
  opaque
  other != game
    and state.games.row(other) is some(it)
    and (any session in it.sessions { session.date == date })
    and not ends_before(state, other, game, date)
}

spec fn was_played_on(state: State, game: Str, date: Date) -> Bool {
  any cell: Cell {
    state.batters.row((game, cell)) is some(stored) and stored.batter.batted_on(date)
  }
}
