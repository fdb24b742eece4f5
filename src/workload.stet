// Follows a player through every squad and game. Nothing here is stored, so a late report, a
// correction or a ruling takes effect at once.
import time { Date }
import ./batter { Batter }
import ./cell { Cell }
import ./clearance { Clearance, Outing, OutingPitches }
import ./game { Game }
import ./limits { Limits, max_rest_days }
import ./state { State }

// What a player is charged for one game on one date.
pub data Appearance { game: Text, squad: Text, pitches: Int = 0 }

pub fn appearances_on(state: State, player: Str, date: Date) -> List<Appearance> {
  // The squad is in the key because a player can be on both rosters.
  var found = Map<(Text, Text), Appearance>()
  for ((game, cell), entry) in state.batters
      .all_with_key(it => it.pitcher, (player, date))
      .to_list() {
    squad = stored_game(state, game).squad(cell.pitching_side())
    edit appearance = found.get_or_insert((game, squad), Appearance { game, squad })
    appearance.pitches += entry.batter.charged(player, date)
  }

  found.values()
}

pub fn outings_on(state: State, player: Str, date: Date) -> List<Outing> {
  appearances_on(state, player, date).filter_map(appearance => {
    // An intentional walk with no pitches doesn't bring that level's limits into play.
    pitches = try OutingPitches.of(appearance.pitches)
    squad = state.squads.get(appearance.squad) else panic("squads are never removed")
    limits =
      state.limits_on(squad.level, date) else panic("a game is only scheduled once it has limits")
    Outing { date, pitches, limits }
  })
}

// Decides whether a player may pitch for a squad on a date, when the squad has those limits.
pub fn clear(state: State, player: Str, squad: Str, limits: Limits, date: Date) -> Clearance {
  var outings = List<Outing>()
  for days_back in 0..=max_rest_days {
    outings.append(outings_on(state, player, date.plus_days(-days_back) else break))
  }

  clearance.decide(outings, date, limits, pitches_to_current_batter(state, player, squad, date))
}

// Returns none unless he's in the middle of a batter for that squad. A batter whom a scorer forgot
// to finish mustn't pass for that, so it has to be the last one in his last game of the date, and
// neither squad may have gone on to another game.
fn pitches_to_current_batter(state: State, player: Str, squad: Str, date: Date) -> Int? {
  id = try last_game(state, player, date)
  game = stored_game(state, id)
  (cell, batter) = try last_batter(state, id)
  if game.squad(cell.pitching_side()) != squad or not batter.is_facing(player, date) { return none }
  if has_moved_on(state, game.home, id, date) or has_moved_on(state, game.away, id, date) {
    return none
  }

  batter.charged(player, date)
}

// Returns none if two games begin together, since either may be over.
fn last_game(state: State, player: Str, date: Date) -> Text? {
  appearances = appearances_on(state, player, date)
  last = try appearances.first_where(it => {
    not appearances.any(other => follows(state, other.game, it.game, date))
  })

  last.game
}

fn last_batter(state: State, game: Str) -> (Cell, Batter)? {
  for row in state.batters.all().under(game).reversed() {
    batter = row.value().batter
    if not batter.is_void() { return (row.key().1, batter) }
  }

  none
}

// Whether the squad has played, on that date, in a game that follows this one.
fn has_moved_on(state: State, squad: Str, game: Str, date: Date) -> Bool {
  state.games.all_with_key(it => it.squad, squad).keys().any(other => {
    follows(state, other, game, date) and has_play_on(state, other, date)
  })
}

fn has_play_on(state: State, game: Str, date: Date) -> Bool {
  state.batters.all().under(game).any(row => row.value().batter.has_throws_on(date))
}

// Whether `other` is a different game, which begins no earlier on that date.
fn follows(state: State, other: Str, game: Str, date: Date) -> Bool {
  other != game
    and stored_game(state, other).start_on(date) is some(other_start)
    and stored_game(state, game).start_on(date) is some(start)
    and other_start >= start
}

fn stored_game(state: State, id: Str) -> Game {
  state.games.get(id) else panic("games are never removed")
}
