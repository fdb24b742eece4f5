// A player's pitches of one date, as the claims state them. These go through every stored batter,
// and use no index and none of the code that they check.
import time { Date }
import ./batter { Batter, highest_count }
import ./cell { Cell }
import ./game_order { is_wholly_before }
import ./limits { Limits }
import ./state { State, StoredBatter }
import ./tally { needs_rest }

part proofs/counting

pub type Row = ((Text, Cell), StoredBatter)

// Whose pitches are counted, and whether those to disputed and one-sided batters are left out.
pub spec data Counting { player: Text, date: Date, skips_unsettled: Bool }

pub spec fn all_pitches(player: Str, date: Date) -> Counting {
  Counting { player, date, skips_unsettled: false }
}

pub spec fn without_unsettled(player: Str, date: Date) -> Counting {
  Counting { player, date, skips_unsettled: true }
}

pub spec fn count_in(batter: Batter, which: Counting) -> Int {
  if which.skips_unsettled and batter.counts_as_unsettled() { return 0 }
  highest_count(batter, which.player, which.date)
}

pub spec fn total_of(state: State, which: Counting) -> Int {
  state.batters.entries().sum(row => count_in(row.1.batter, which))
}

pub spec fn has_pitched(state: State, which: Counting) -> Bool {
  any row in state.batters.entries() { count_in(row.1.batter, which) > 0 }
}

pub spec fn is_judged_by(state: State, which: Counting, limits: Limits) -> Bool {
  any row in state.batters.entries() {
    count_in(row.1.batter, which) > 0 and is_thrown_under(state, row.0, which.date, limits)
  }
}

spec fn is_thrown_under(state: State, key: (Text, Cell), date: Date, limits: Limits) -> Bool {
  any squad: Text {
    state.is_in_field(squad, key) and state.has_limits(squad, date, limits)
  }
}

pub spec fn reaches_limit(state: State, which: Counting, count: Int) -> Bool {
  any limits: Limits {
    is_judged_by(state, which, limits) and count >= limits.daily_limit
  }
}

pub spec fn earns_rest(state: State, which: Counting, days: Int) -> Bool {
  any limits: Limits {
    is_judged_by(state, which, limits) and needs_rest(limits, total_of(state, which), days)
  }
}

pub spec fn is_later(state: State, date: Date, key: (Text, Cell), other: (Text, Cell)) -> Bool {
  if key.0 == other.0 {
    key.1.is_after(other.1)
  } else {
    is_wholly_before(state, other.0, key.0, date)
  }
}

pub spec fn may_have_been_last(state: State, which: Counting, row: Row) -> Bool {
  count_in(row.1.batter, which) > 0 and every other in state.batters.entries() {
    if count_in(other.1.batter, which) > 0 { not is_later(state, which.date, other.0, row.0) }
  }
}

spec fn is_over_if_last(state: State, which: Counting, row: Row) -> Bool {
  reaches_limit(state, which, total_of(state, which) - count_in(row.1.batter, which))
}

pub spec fn is_possibly_over(state: State, which: Counting) -> Bool {
  any row in state.batters.entries() {
    may_have_been_last(state, which, row) and is_over_if_last(state, which, row)
  }
}

pub spec fn is_surely_over(state: State, which: Counting) -> Bool {
  has_pitched(state, which) and every row in state.batters.entries() {
    if may_have_been_last(state, which, row) { is_over_if_last(state, which, row) }
  }
}

// Whether they have the same limits, squads and games, which is all else that a tally goes by.
spec fn has_same_league(before: State, after: State) -> Bool {
  identical(after.limits, before.limits)
    and identical(after.squads, before.squads)
    and identical(after.games, before.games)
}

// Whether they differ only in one batter. If he was agreed or settled, he still is, with the same
// counts.
pub spec fn recounts_only_unsettled(before: State, after: State, key: (Text, Cell)) -> Bool {
  has_same_league(before, after)
    and after.batters.differs_only_at(before.batters, key)
    and after.batter_at(key.0, key.1).keeps_counts_unless_unsettled(before.batter_at(key.0, key.1))
}
