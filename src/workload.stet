// Follows a player through every squad and game. Nothing here is stored, so a late report, a
// correction or a ruling takes effect at once.
import time { Date }
import ./clearance { Clearance, Outing, OutingPitches }
import ./game { Game }
import ./limits { Limits, max_rest_days }
import ./state { State }

// What a player is charged for one game on one date.
pub data Appearance { game: Text, squad: Text, pitches: Int = 0 }

pub fn appearances_on(state: State, player: Str, date: Date) -> List<Appearance> {
  // The squad is in the key because a player can be on both rosters.
  var found = Map<(Text, Text), Appearance>()
  for ((game, cell), entry) in state.batters
      .all_with_key(it => it.pitcher, (player, date))
      .to_list() {
    squad = stored_game(state, game).squad(cell.pitching_side())
    edit appearance = found.get_or_insert((game, squad), Appearance { game, squad })
    appearance.pitches += entry.batter.charged(player, date)
  }

  found.values()
}

pub fn outings_on(state: State, player: Str, date: Date) -> List<Outing> {
  appearances_on(state, player, date).filter_map(appearance => {
    // An intentional walk with no pitches doesn't bring that level's limits into play.
    pitches = try OutingPitches.of(appearance.pitches)
    squad = state.squads.get(appearance.squad) else panic("squads are never removed")
    limits =
      state.limits_on(squad.level, date) else panic("a game is only scheduled once it has limits")
    Outing { date, pitches, limits }
  })
}

// Decides whether a player may pitch for a squad on a date, when the squad has those limits.
pub fn clear(state: State, player: Str, squad: Str, limits: Limits, date: Date) -> Clearance {
  var outings = List<Outing>()
  for days_back in 0..=max_rest_days {
    outings.append(outings_on(state, player, date.plus_days(-days_back) else break))
  }

  clearance.decide(outings, date, limits, pitches_to_current_batter(state, player, squad, date))
}

// Returns none unless he's in the middle of a batter for that squad. A batter whom a scorer forgot
// to finish mustn't pass for that, so it has to be the last one in his last game of the date.
fn pitches_to_current_batter(state: State, player: Str, squad: Str, date: Date) -> Int? {
  game = try last_game(state, appearances_on(state, player, date), date)
  for row in state.batters.all().under(game).reversed() {
    (cell, batter) = (row.key().1, row.value().batter)
    if batter.is_void() { continue }
    is_for_squad = stored_game(state, game).squad(cell.pitching_side()) == squad
    return if is_for_squad and batter.is_facing(player, date) {
      batter.charged(player, date)
    } else {
      none
    }
  }

  none
}

// Returns none if two games begin together, since either may be over.
fn last_game(state: State, appearances: [Appearance], date: Date) -> Text? {
  starts = appearances.map(appearance => {
    session = stored_game(state, appearance.game).sessions
        .first_where(session => session.date == date)
      else panic("pitches are thrown on a game's dates")
    (session.time, appearance.game)
  })

  (last_time, last) = try starts.max_by(((start, _)) => start)
  if starts.any(((start, game)) => start == last_time and game != last) { none } else { last }
}

fn stored_game(state: State, id: Str) -> Game {
  state.games.get(id) else panic("games are never removed")
}
