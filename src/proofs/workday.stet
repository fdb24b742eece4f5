// Lemmas that connect a list of the batters that he faced to the stored ones.
part of workday

pub spec fn describes(state: State, player: Str, date: Date, it: Faced, row: Row) -> Bool {
  opaque
  (it.game, it.cell) == row.0
    and it.pitches == highest_count(row.1.batter, player, date)
    and it.is_unsettled == row.1.batter.counts_as_unsettled()
    and state.is_in_field(it.squad, row.0)
    and has_starts(state, it.game, date, it.starts)
    and every limits: Limits {
      (it.limits == limits) == state.has_limits(it.squad, date, limits)
    }
}

pub spec fn has_starts(state: State, id: Str, date: Date, starts: Starts) -> Bool {
  state.games.row(id) is some(game)
    and (every it in game.sessions {
      if it.date == date { starts.first <= it.time <= starts.last }
    })
    and (any it in game.sessions { it.date == date and it.time == starts.first })
    and any it in game.sessions { it.date == date and it.time == starts.last }
}

spec fn rows_naming(state: State, player: Str, date: Date) -> [Row] {
  state.batters.entries().filter(row => row.1.batter.names(player, date))
}

pub spec fn are_faced(state: State, player: Str, date: Date, batters: [Faced]) -> Bool {
  rows = rows_naming(state, player, date)
  batters.size == rows.size
    and every at in 0..rows.size { describes(state, player, date, batters[at], rows[at]) }
}

pub spec fn count_of(it: Faced, skips_unsettled: Bool) -> Int {
  if skips_unsettled and it.is_unsettled { 0 } else { it.pitches }
}

proof fn tally_is_of_the_rows(state: State, which: Counting, batters: [Faced]) {
  require are_faced(state, which.player, which.date, batters), batters.size <= Size.max_items()
  claim if add_up(which.date, batters, which.skips_unsettled) returns tally {
    is_tally_of(state, which, tally)
  }

  same_total(state, which, batters)
  same_limits(state, which, batters)
}

proof fn same_total(state: State, which: Counting, batters: [Faced]) {
  require are_faced(state, which.player, which.date, batters)
  claim batters.sum(it => count_of(it, which.skips_unsettled)) == total_of(state, which)
  claim (total_of(state, which) > 0) == has_pitched(state, which)

  rows = rows_naming(state, which.player, which.date)
  prove every at in 0..rows.size {
    count_of(batters[at], which.skips_unsettled) == count_in(rows[at].1.batter, which)
  }

  prove batters.sum(it => count_of(it, which.skips_unsettled))
    == rows.sum(row => count_in(row.1.batter, which))
}

proof fn same_limits(state: State, which: Counting, batters: [Faced]) {
  require are_faced(state, which.player, which.date, batters)
  claim every limits: Limits {
    is_judged_by(state, which, limits) == any it in batters {
      count_of(it, which.skips_unsettled) > 0 and it.limits == limits
    }
  }

  rows = rows_naming(state, which.player, which.date)
  prove every at in 0..rows.size {
    count_of(batters[at], which.skips_unsettled) == count_in(rows[at].1.batter, which)
  }
}

// A tally's limit and rest are then those of the stored batters.
pub proof fn same_limit_and_rest(state: State, which: Counting, tally: Tally) {
  require is_tally_of(state, which, tally)
  claim every count: Int {
    tally.is_at_limit(count) == counting.reaches_limit(state, which, count)
  }

  claim every days: Int {
    tally.must_rest(days) == counting.earns_rest(state, which, days)
  }
}
