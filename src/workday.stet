// Reads a player's pitches of one date, for every squad and game. Nothing here is stored, so a late
// report, a correction or a ruling takes effect at once.
import time { Date }
import ./batter { highest_count }
import ./cell { Cell }
import ./counting {
  Counting, Row, all_pitches, count_in, has_pitched, is_judged_by, total_of, without_unsettled,
}
import ./game { Starts }
import ./limits { Limits }
import ./state { State }
import ./tally { Tally }
import ./workload { Appearance, batters_faced }

part proofs/workday

// A batter whom a player faced on the date, and what he's charged for that.
pub data Faced {
  game: Text,
  cell: Cell,
  squad: Text,
  pitches: Size,
  is_unsettled: Bool,
  starts: Starts,  // the game's, on that date
  limits: Limits,  // those of the squad in the field
}

// Whether he threw it a pitch, and it isn't one of those that are left out.
pub fn Faced.counts(self, skips_unsettled: Bool) -> Bool {
  @pitches > 0 and not (skips_unsettled and @is_unsettled)
}

pub data Workday {
  batters: List<Faced>,  // by game, and in playing order
  charged: Tally,
  without_unsettled: Tally,  // what's left if only agreed and settled batters count
}

pub fn on(state: State, player: Str, date: Date) -> Workday {
  claim result.charged.date == date and is_workday(state, player, result)

  batters = faced_on(state, player, date)
  proof tally_is_of_the_rows(state, all_pitches(player, date), batters)
  proof tally_is_of_the_rows(state, without_unsettled(player, date), batters)
  Workday {
    charged: add_up(date, batters, skips_unsettled: false),
    without_unsettled: add_up(date, batters, skips_unsettled: true),
    batters,
  }
}

// Returns one for each date on which an account that stands names him, oldest first.
pub fn all_of(state: State, player: Str) -> List<Workday> {
  claim every day in result { is_workday(state, player, day) }
  claim every date in dates_named(state, player) {
    any day in result { day.charged.date == date }
  }

  dates_named(state, player).map(date => on(state, player, date))
}

// Returns his count for each game, as a history shows it.
pub fn Workday.games(self) -> List<Appearance> {
  workload.added_by_game(@batters.map(it => Appearance {
    game: it.game,
    squad: it.squad,
    pitches: it.pitches,
  }))
}

// Returns the dates on which an account that stands names him, reading just one batter of each.
fn dates_named(state: State, player: Str) -> List<Date> {
  var dates = List<Date>()
  loop {
    var later = state.batters.all_by(it => it.pitcher).under(player)
    if dates.last() is some(last) { later = later.after((player, last)) }
    dates.push((later.next() else return dates).walk_key().1)
  }
}

fn faced_on(state: State, player: Str, date: Date) -> List<Faced> {
  claim are_faced(state, player, date, result)

  rows = batters_faced(state, player, date)
  var batters = List<Faced>()
  for done, ((game, cell), stored) in rows {
    invariant batters.size == done
    invariant every at in 0..done { describes(state, player, date, batters[at], rows[at]) }

    pitches = stored.batter.charged(player, date)
    is_unsettled = stored.batter.is_unsettled()

    // The officials' list reads every batter of the season, so this saves most of its lookups.
    if batters.last() is some(last)
        and last.game == game
        and last.cell.is_bottom == cell.is_bottom {
      batters.push(Faced { ..last, cell, pitches, is_unsettled })
      continue
    }

    squad: Text = state.stored_game(game).squad(cell.pitching_side())
    starts = state.stored_game(game).starts_with_pitches(date)
    limits = state.squad_limits(squad, date)
    batters.push(Faced { game, cell, squad, pitches, is_unsettled, starts, limits })
  }

  batters
}

fn add_up(date: Date, batters: [Faced], skips_unsettled: Bool) -> Tally {
  claim result.date == date
  claim result.pitches == batters.sum(it => count_of(it, skips_unsettled))
  claim every limits: Limits {
    result.limits.has(limits)
      == any it in batters { count_of(it, skips_unsettled) > 0 and it.limits == limits }
  }

  var total = Tally { date }
  for done, it in batters {
    invariant total.date == date
    invariant total.pitches == batters[..done].sum(earlier => count_of(earlier, skips_unsettled))
    invariant every limits: Limits {
      total.limits.has(limits) == any at in 0..done {
        count_of(batters[at], skips_unsettled) > 0 and batters[at].limits == limits
      }
    }

    if it.counts(skips_unsettled) { total.add(it.pitches, it.limits) }
  }

  total
}

// ## The rules as the claims state them

pub spec fn is_workday(state: State, player: Str, day: Workday) -> Bool {
  date = day.charged.date
  are_faced(state, player, date, day.batters)
    and is_tally_of(state, all_pitches(player, date), day.charged)
    and is_tally_of(state, without_unsettled(player, date), day.without_unsettled)
}

// Whether it has just those pitches, and the limits that judge them.
pub spec fn is_tally_of(state: State, which: Counting, tally: Tally) -> Bool {
  tally.date == which.date
    and tally.pitches == total_of(state, which)
    and (tally.pitches > 0) == has_pitched(state, which)
    and every limits: Limits {
      tally.limits.has(limits) == is_judged_by(state, which, limits)
    }
}
