// Adds up a player's pitches of one date, both as they're charged and as far as they're certain.
import time { Date }
import ./cell { Cell }
import ./clearance { OutingPitches }
import ./current_batter { stored_starts }
import ./game { Starts }
import ./limits { Limits }
import ./state { State }
import ./workload { batters_faced, squad_limits, stored_game }

// A batter for whom a player is charged at least one pitch on the date.
data Faced {
  game: Text,
  cell: Cell,
  pitches: OutingPitches,
  is_certain: Bool,  // whether he's agreed or settled
  starts: Starts,    // the game's, on that date
  limits: Limits,    // those of the squad in the field
}

pub data Tally {
  pitches: Int,
  daily_limit: Int,    // the lowest of the levels that he pitched at
  rest_days: Int,      // by the strictest of those levels
  may_be_over: Bool,   // whether any batter who may have been his last was begun at the limit
  must_be_over: Bool,  // whether all of them were
}

// `certain` counts only agreed and settled batters, and is none if he pitched to none of those.
pub data Workday { date: Date, charged: Tally, certain: Tally? }

// Returns one for each date on which he's charged a pitch, oldest first.
pub fn workdays(state: State, player: Str) -> List<Workday> {
  var dates = state.batters.all_by(it => it.pitcher).under(player).map(row => row.walk_key().1)
  dates.dedup()
  dates.filter_map(date => workday_on(state, player, date))
}

fn workday_on(state: State, player: Str, date: Date) -> Workday? {
  batters = faced_on(state, player, date)
  Workday { date, charged: try tally(batters), certain: tally(batters.filter(it => it.is_certain)) }
}

fn faced_on(state: State, player: Str, date: Date) -> List<Faced> {
  batters_faced(state, player, date).filter_map((((game, cell), entry)) => Faced {
    game,
    cell,
    pitches: try OutingPitches.of(entry.batter.charged(player, date)),
    is_certain: not entry.batter.needs_ruling(),
    starts: stored_starts(state, game, date),
    limits: squad_limits(state, stored_game(state, game).squad(cell.pitching_side()), date),
  })
}

// Returns none if there are no batters.
fn tally(batters: [Faced]) -> Tally? {
  pitches = batters.sum(it => Int(it.pitches))
  daily_limit = try batters.map(it => Int(it.limits.daily_limit)).min()
  to_last = batters.filter(it => may_be_last(batters, it)).map(it => Int(it.pitches))
  Tally {
    pitches,
    daily_limit,
    rest_days: try batters.map(it => it.limits.rest_days(pitches)).max(),
    may_be_over: to_last.any(thrown => pitches - thrown >= daily_limit),
    must_be_over: to_last.all(thrown => pitches - thrown >= daily_limit),
  }
}

// A game's batters are listed in playing order, so a search from the end soon finds a later one.
fn may_be_last(batters: [Faced], batter: Faced) -> Bool {
  batters.find_last_where(other => other.follows(batter)) is none
}

fn Faced.follows(self, other: Faced) -> Bool {
  if @game == other.game { @cell > other.cell } else { @starts.first > other.starts.last }
}
