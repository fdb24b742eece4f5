// Adds up a player's pitches of one date, both as they're charged and as far as they're certain.
import time { Date }
import ./cell { Cell }
import ./current_batter { stored_starts }
import ./game { Starts }
import ./limits { Limits }
import ./state { State }
import ./workload { Appearance, batters_faced, squad_limits, stored_game }

// A batter whom a player faced on the date, and what he's charged for that.
data Faced {
  game: Text,
  cell: Cell,
  squad: Text,
  pitches: Int,
  is_certain: Bool,  // whether he's agreed or settled
  starts: Starts,    // the game's, on that date
  limits: Limits,    // those of the squad in the field
}

pub data Tally {
  pitches: Int,
  daily_limit: Int,    // the lowest of the levels that he pitched at
  rest_days: Int,      // by the strictest of those levels
  may_be_over: Bool,   // whether any batter who may have been his last was begun at the limit
  must_be_over: Bool,  // whether all of them were
}

// `certain` counts only agreed and settled batters, and is none if he pitched to none of those.
pub type Workday {
  pub readonly date: Date,
  pub readonly charged: Tally,
  pub readonly certain: Tally?,
  batters: List<Faced>,
}

// Returns his count for each game, as a history shows it.
pub fn Workday.games(self) -> List<Appearance> {
  workload.added_by_game(@batters.map(it => Appearance {
    game: it.game,
    squad: it.squad,
    pitches: it.pitches,
  }))
}

// Returns one for each date on which he's charged a pitch, oldest first.
pub fn workdays(state: State, player: Str) -> List<Workday> {
  dates_named(state, player).filter_map(date => workday_on(state, player, date))
}

// Returns the dates on which an account that stands names him, reading just one batter of each.
fn dates_named(state: State, player: Str) -> List<Date> {
  var dates = List<Date>()
  loop {
    var later = state.batters.all_by(it => it.pitcher).under(player)
    if dates.last() is some(last) { later = later.after((player, last)) }
    dates.push((later.next() else return dates).walk_key().1)
  }
}

fn workday_on(state: State, player: Str, date: Date) -> Workday? {
  batters = faced_on(state, player, date)
  Workday {
    date,
    charged: try tally(batters.filter(it => it.pitches > 0)),
    certain: tally(batters.filter(it => it.pitches > 0 and it.is_certain)),
    batters,
  }
}

fn faced_on(state: State, player: Str, date: Date) -> List<Faced> {
  var batters = List<Faced>()
  for ((game, cell), entry) in batters_faced(state, player, date) {
    pitches = entry.batter.charged(player, date)
    is_certain = not entry.batter.needs_ruling()

    // The officials' list reads every batter of the season, so this saves most of its lookups.
    if batters.last() is some(last)
        and last.game == game
        and last.cell.is_bottom == cell.is_bottom {
      batters.push(Faced { ..last, cell, pitches, is_certain })
      continue
    }

    squad: Text = stored_game(state, game).squad(cell.pitching_side())
    starts = stored_starts(state, game, date)
    limits = squad_limits(state, squad, date)
    batters.push(Faced { game, cell, squad, pitches, is_certain, starts, limits })
  }

  batters
}

// Returns none if there are no batters.
fn tally(batters: [Faced]) -> Tally? {
  pitches = batters.sum(it => it.pitches)
  daily_limit = try batters.map(it => Int(it.limits.daily_limit)).min()
  to_last = batters.filter(it => may_be_last(batters, it)).map(it => it.pitches)
  Tally {
    pitches,
    daily_limit,
    rest_days: try batters.map(it => it.limits.rest_days(pitches)).max(),
    may_be_over: to_last.any(thrown => pitches - thrown >= daily_limit),
    must_be_over: to_last.all(thrown => pitches - thrown >= daily_limit),
  }
}

// A game's batters are listed in playing order, so a search from the end soon finds a later one.
fn may_be_last(batters: [Faced], batter: Faced) -> Bool {
  batters.find_last_where(other => other.follows(batter)) is none
}

fn Faced.follows(self, other: Faced) -> Bool {
  if @game == other.game { @cell > other.cell } else { @starts.first > other.starts.last }
}
