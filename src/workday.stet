// Adds up a player's pitches of one date, both as they're charged and without unsettled batters.
import time { Date }
import ./batter { Batter, highest_count }
import ./cell { Cell }
import ./game { Starts }
import ./game_order { is_wholly_before }
import ./limits { Limits }
import ./state { StoredBatter, State }
import ./workload { Appearance, batters_faced }

part proofs/workday

// A batter whom a player faced on the date, and what he's charged for that.
data Faced {
  game: Text,
  cell: Cell,
  squad: Text,
  pitches: Size,
  is_unsettled: Bool,
  starts: Starts,  // the game's, on that date
  limits: Limits,  // those of the squad in the field
}

pub data Tally {
  pitches: Int,
  daily_limit: Int,    // the lowest of the levels that he pitched at
  rest_days: Int,      // by the strictest of those levels
  may_be_over: Bool,   // whether any batter who may have been his last was begun at the limit
  must_be_over: Bool,  // whether all of them were
}

// `without_unsettled` counts only agreed and settled batters, and is none if he pitched to none of
// those.
pub type Workday {
  pub readonly date: Date,
  pub readonly charged: Tally,
  pub readonly without_unsettled: Tally?,
  batters: List<Faced>,
}

// Returns his count for each game, as a history shows it.
pub fn Workday.games(self) -> List<Appearance> {
  workload.added_by_game(@batters.map(it => Appearance {
    game: it.game,
    squad: it.squad,
    pitches: it.pitches,
  }))
}

// Returns one for each date on which he's charged a pitch, oldest first.
pub fn workdays(state: State, player: Str) -> List<Workday> {
  claim every day in result { is_workday(state, player, day) }
  claim every date in dates_named(state, player) {
    if has_pitched(state, all_pitches(player, date)) {
      any day in result { day.date == date }
    }
  }

  dates_named(state, player).filter_map(date => workday_on(state, player, date))
}

// Returns the dates on which an account that stands names him, reading just one batter of each.
fn dates_named(state: State, player: Str) -> List<Date> {
  var dates = List<Date>()
  loop {
    var later = state.batters.all_by(it => it.pitcher).under(player)
    if dates.last() is some(last) { later = later.after((player, last)) }
    dates.push((later.next() else return dates).walk_key().1)
  }
}

fn workday_on(state: State, player: Str, date: Date) -> Workday? {
  claim (result is none) == not has_pitched(state, all_pitches(player, date))
  claim if result is some(day) { day.date == date and is_workday(state, player, day) }

  batters = faced_on(state, player, date)
  proof tally_is_of_the_rows(state, all_pitches(player, date), batters)
  proof tally_is_of_the_rows(state, without_unsettled(player, date), batters)
  Workday {
    date,
    charged: try tally(counted_of(batters, false)),
    without_unsettled: tally(counted_of(batters, true)),
    batters,
  }
}

fn counted_of(batters: [Faced], skips_unsettled: Bool) -> List<Faced> {
  batters.filter(it => it.pitches > 0 and not (skips_unsettled and it.is_unsettled))
}

fn faced_on(state: State, player: Str, date: Date) -> List<Faced> {
  claim are_faced(state, player, date, result)

  rows = batters_faced(state, player, date)
  var batters = List<Faced>()
  for done, ((game, cell), stored) in rows {
    invariant batters.size == done
    invariant every at in 0..done { describes(state, player, date, batters[at], rows[at]) }

    pitches = stored.batter.charged(player, date)
    is_unsettled = stored.batter.is_unsettled()

    // The officials' list reads every batter of the season, so this saves most of its lookups.
    if batters.last() is some(last)
        and last.game == game
        and last.cell.is_bottom == cell.is_bottom {
      batters.push(Faced { ..last, cell, pitches, is_unsettled })
      continue
    }

    squad: Text = state.stored_game(game).squad(cell.pitching_side())
    starts = state.stored_game(game).starts_with_pitches(date)
    limits = state.squad_limits(squad, date)
    batters.push(Faced { game, cell, squad, pitches, is_unsettled, starts, limits })
  }

  batters
}

// Returns none if there are no batters.
fn tally(batters: [Faced]) -> Tally? {
  spec total = batters.sum(it => it.pitches)
  claim (result is none) == (batters.size == 0)
  claim if result is some(found) {
    found.pitches == total
      and (every it in batters { found.daily_limit <= it.limits.daily_limit })
      and any it in batters { found.daily_limit == it.limits.daily_limit }
  }

  claim if result is some(found) {
    every days: Int {
      if days >= 1 {
        (days <= found.rest_days) == any it in batters { needs_rest(it.limits, total, days) }
      }
    }
  }

  claim if result is some(found) {
    found.may_be_over == (any it in batters {
      is_last_of(batters, it) and total - it.pitches >= found.daily_limit
    })
      and found.must_be_over == every it in batters {
        if is_last_of(batters, it) { total - it.pitches >= found.daily_limit }
      }
  }

  pitches = batters.sum(it => Int(it.pitches))
  daily_limit = try batters.map(it => Int(it.limits.daily_limit)).min()
  to_last = batters.filter(it => may_be_last(batters, it)).map(it => it.pitches)
  Tally {
    pitches,
    daily_limit,
    rest_days: try batters.map(it => it.limits.rest_days(pitches)).max(),
    may_be_over: to_last.any(thrown => pitches - thrown >= daily_limit),
    must_be_over: to_last.all(thrown => pitches - thrown >= daily_limit),
  }
}

// A game's batters are listed in playing order, so a search from the end soon finds a later one.
fn may_be_last(batters: [Faced], batter: Faced) -> Bool {
  claim result == is_last_of(batters, batter)

  batters.find_last_where(other => other.follows(batter)) is none
}

fn Faced.follows(self, other: Faced) -> Bool {
  if @game == other.game { @cell > other.cell } else { other.starts.is_wholly_before(@starts) }
}

// ## The rules as the claims state them
// These go through every stored batter, and use no index.

type Row = ((Text, Cell), StoredBatter)

// Whose pitches are counted, and whether those to disputed and one-sided batters are left out.
pub spec data Counting { player: Text, date: Date, skips_unsettled: Bool }

pub spec fn all_pitches(player: Str, date: Date) -> Counting {
  Counting { player, date, skips_unsettled: false }
}

pub spec fn without_unsettled(player: Str, date: Date) -> Counting {
  Counting { player, date, skips_unsettled: true }
}

spec fn count_in(batter: Batter, which: Counting) -> Int {
  if which.skips_unsettled and batter.counts_as_unsettled() { return 0 }
  highest_count(batter, which.player, which.date)
}

pub spec fn total_of(state: State, which: Counting) -> Int {
  state.batters.entries().sum(row => count_in(row.1.batter, which))
}

pub spec fn has_pitched(state: State, which: Counting) -> Bool {
  any row in state.batters.entries() { count_in(row.1.batter, which) > 0 }
}

spec fn is_judged_by(state: State, which: Counting, limits: Limits) -> Bool {
  any row in state.batters.entries() {
    count_in(row.1.batter, which) > 0 and is_thrown_under(state, row.0, which.date, limits)
  }
}

spec fn is_thrown_under(state: State, key: (Text, Cell), date: Date, limits: Limits) -> Bool {
  any squad: Text {
    state.is_in_field(squad, key) and state.has_limits(squad, date, limits)
  }
}

pub spec fn reaches_limit(state: State, which: Counting, count: Int) -> Bool {
  any limits: Limits {
    is_judged_by(state, which, limits) and count >= limits.daily_limit
  }
}

pub spec fn earns_rest(state: State, which: Counting, days: Int) -> Bool {
  any limits: Limits {
    is_judged_by(state, which, limits) and needs_rest(limits, total_of(state, which), days)
  }
}

spec fn needs_rest(limits: Limits, pitches: Int, days: Int) -> Bool {
  any step in limits.rest { step.from_pitches <= pitches and days <= step.days }
}

spec fn is_later(state: State, date: Date, key: (Text, Cell), other: (Text, Cell)) -> Bool {
  if key.0 == other.0 {
    key.1.is_after(other.1)
  } else {
    is_wholly_before(state, other.0, key.0, date)
  }
}

spec fn may_have_been_last(state: State, which: Counting, row: Row) -> Bool {
  count_in(row.1.batter, which) > 0 and every other in state.batters.entries() {
    if count_in(other.1.batter, which) > 0 { not is_later(state, which.date, other.0, row.0) }
  }
}

spec fn is_over_if_last(state: State, which: Counting, row: Row) -> Bool {
  reaches_limit(state, which, total_of(state, which) - count_in(row.1.batter, which))
}

pub spec fn is_possibly_over(state: State, which: Counting) -> Bool {
  any row in state.batters.entries() {
    may_have_been_last(state, which, row) and is_over_if_last(state, which, row)
  }
}

pub spec fn is_surely_over(state: State, which: Counting) -> Bool {
  has_pitched(state, which) and every row in state.batters.entries() {
    if may_have_been_last(state, which, row) { is_over_if_last(state, which, row) }
  }
}

pub spec fn is_workday(state: State, player: Str, day: Workday) -> Bool {
  is_tally_of(state, all_pitches(player, day.date), day.charged)
    and is_tally_of(state, without_unsettled(player, day.date), day.without_unsettled)
}

spec fn is_tally_of(state: State, which: Counting, tallied: Tally?) -> Bool {
  found = tallied else return not has_pitched(state, which)
  has_pitched(state, which)
    and found.pitches == total_of(state, which)
    and (every count: Int {
      (count >= found.daily_limit) == reaches_limit(state, which, count)
    })
    and (every days: Int {
      if days >= 1 { (days <= found.rest_days) == earns_rest(state, which, days) }
    })
    and found.may_be_over == is_possibly_over(state, which)
    and found.must_be_over == is_surely_over(state, which)
}

// Whether they have the same limits, squads and games, which is all else that a tally goes by.
spec fn has_same_league(before: State, after: State) -> Bool {
  identical(after.limits, before.limits)
    and identical(after.squads, before.squads)
    and identical(after.games, before.games)
}

// Whether they differ only in one batter. If he was agreed or settled, he still is, with the same
// counts.
pub spec fn recounts_only_unsettled(before: State, after: State, key: (Text, Cell)) -> Bool {
  has_same_league(before, after)
    and after.batters.differs_only_at(before.batters, key)
    and after.batter_at(key.0, key.1).keeps_counts_unless_unsettled(before.batter_at(key.0, key.1))
}
