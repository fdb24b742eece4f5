// Lemmas that connect a list of the batters that he faced to the stored ones.
part of workday

spec fn is_last_of(batters: [Faced], batter: Faced) -> Bool {
  every other in batters { not other.follows(batter) }
}

spec fn describes(state: State, player: Str, date: Date, it: Faced, row: Row) -> Bool {
  opaque
  (it.game, it.cell) == row.0
    and it.pitches == highest_count(row.1.batter, player, date)
    and it.is_unsettled == row.1.batter.counts_as_unsettled()
    and state.is_in_field(it.squad, row.0)
    and has_starts(state, it.game, date, it.starts)
    and every limits: Limits {
      (it.limits == limits) == state.has_limits(it.squad, date, limits)
    }
}

spec fn has_starts(state: State, id: Str, date: Date, starts: Starts) -> Bool {
  state.games.row(id) is some(game)
    and (every it in game.sessions {
      if it.date == date { starts.first <= it.time <= starts.last }
    })
    and (any it in game.sessions { it.date == date and it.time == starts.first })
    and any it in game.sessions { it.date == date and it.time == starts.last }
}

spec fn rows_naming(state: State, player: Str, date: Date) -> [Row] {
  state.batters.entries().filter(row => row.1.batter.names(player, date))
}

spec fn are_faced(state: State, player: Str, date: Date, batters: [Faced]) -> Bool {
  rows = rows_naming(state, player, date)
  batters.size == rows.size
    and every at in 0..rows.size { describes(state, player, date, batters[at], rows[at]) }
}

// Whether the batters are just the stored ones that count.
spec fn are_counted(state: State, which: Counting, batters: [Faced]) -> Bool {
  batters.sum(it => it.pitches) == total_of(state, which)
    and (every it in batters {
      any row in state.batters.entries() { stands_for(state, which, it, row) }
    })
    and every row in state.batters.entries() {
      if count_in(row.1.batter, which) > 0 {
        any it in batters { stands_for(state, which, it, row) }
      }
    }
}

spec fn count_of(it: Faced, which: Counting) -> Int {
  if which.skips_unsettled and it.is_unsettled { 0 } else { it.pitches }
}

spec fn stands_for(state: State, which: Counting, it: Faced, row: Row) -> Bool {
  count_in(row.1.batter, which) > 0 and describes(state, which.player, which.date, it, row)
}

proof fn tally_is_of_the_rows(state: State, which: Counting, batters: [Faced]) {
  require are_faced(state, which.player, which.date, batters), batters.size <= Size.max_items()
  claim is_tally_of(state, which, tally(counted_of(batters, which.skips_unsettled)))

  the_same_are_counted(state, which, batters)
  same_tally(state, which, counted_of(batters, which.skips_unsettled))
}

proof fn the_same_are_counted(state: State, which: Counting, batters: [Faced]) {
  require are_faced(state, which.player, which.date, batters), batters.size <= Size.max_items()
  claim are_counted(state, which, counted_of(batters, which.skips_unsettled))

  rows = rows_naming(state, which.player, which.date)
  counted = counted_of(batters, which.skips_unsettled)
  prove every at in 0..rows.size {
    count_of(batters[at], which) == count_in(rows[at].1.batter, which)
  }

  prove batters.sum(it => count_of(it, which)) == rows.sum(row => count_in(row.1.batter, which))
  prove every it in counted {
    any row in rows { stands_for(state, which, it, row) }
  }

  prove every row in rows {
    if count_in(row.1.batter, which) > 0 {
      any it in counted { stands_for(state, which, it, row) }
    }
  }
}

proof fn same_order(state: State, which: Counting, batters: [Faced]) {
  require every it in batters { has_starts(state, it.game, which.date, it.starts) }
  claim every it in batters {
    every other in batters {
      other.follows(it) == is_later(state, which.date, (other.game, other.cell), (it.game, it.cell))
    }
  }
}

proof fn same_last(state: State, which: Counting, batters: [Faced]) {
  require are_counted(state, which, batters)
  claim every it in batters {
    every row in state.batters.entries() {
      if stands_for(state, which, it, row) {
        is_last_of(batters, it) == may_have_been_last(state, which, row)
      }
    }
  }

  same_order(state, which, batters)
}

proof fn same_limits(state: State, which: Counting, batters: [Faced]) {
  require are_counted(state, which, batters)
  claim every limits: Limits {
    is_judged_by(state, which, limits) == any it in batters { it.limits == limits }
  }
}

proof fn same_endings(state: State, which: Counting, batters: [Faced], limit: Int) {
  require are_counted(state, which, batters), batters.size > 0
  require every count: Int { (count >= limit) == reaches_limit(state, which, count) }

  spec total = total_of(state, which)
  claim is_possibly_over(state, which)
    == any it in batters { is_last_of(batters, it) and total - it.pitches >= limit }
  claim is_surely_over(state, which) == every it in batters {
    if is_last_of(batters, it) { total - it.pitches >= limit }
  }

  same_last(state, which, batters)
}

proof fn same_tally(state: State, which: Counting, batters: [Faced]) {
  require are_counted(state, which, batters)
  claim is_tally_of(state, which, tally(batters))

  same_limits(state, which, batters)
  if tally(batters) returns tallied and tallied is some(found) {
    same_endings(state, which, batters, found.daily_limit)
  }
}

// ## Counting more pitches

// Whether the second count keeps every batter of the first, so that any other comes on top of them.
spec fn counts_no_less(before: State, few: Counting, after: State, more: Counting) -> Bool {
  has_same_league(before, after)
    and few.date == more.date
    and (every row in before.batters.entries() {
      if count_in(row.1.batter, few) > 0 {
        count_at(after, row.0, more) == count_in(row.1.batter, few)
      }
    })
    and total_of(after, more) >= total_of(before, few)
    and every row in after.batters.entries() {
      count_at(before, row.0, few) > 0
        or total_of(after, more) - count_in(row.1.batter, more) >= total_of(before, few)
    }
}

spec fn count_at(state: State, key: (Text, Cell), which: Counting) -> Int {
  if state.batters.row(key) is some(stored) { count_in(stored.batter, which) } else { 0 }
}

// Whether all that the first count shows against him is shown by the second.
pub spec fn is_no_better(before: State, few: Counting, after: State, more: Counting) -> Bool {
  (has_pitched(after, more) or not has_pitched(before, few))
    and (every days: Int {
      if earns_rest(before, few, days) { earns_rest(after, more, days) }
    })
    and if is_surely_over(before, few) {
      is_surely_over(after, more) and is_possibly_over(after, more)
    }
}

pub proof fn the_evidence_stays(before: State, after: State, key: (Text, Cell), more: Counting) {
  require recounts_only_unsettled(before, after, key)

  spec few = without_unsettled(more.player, more.date)
  claim is_no_better(before, few, after, more)

  the_counts_stay(before, after, key, more)
  more_is_no_better(before, few, after, more)
}

proof fn the_counts_stay(before: State, after: State, key: (Text, Cell), more: Counting) {
  require recounts_only_unsettled(before, after, key)

  spec few = without_unsettled(more.player, more.date)
  claim counts_no_less(before, few, after, more)

  kept = before.batters.entries().filter(row => row.0 != key)
  others = after.batters.entries().filter(row => row.0 != key)
  prove every row in kept { after.batters.entries().has(row) }
  prove every row in kept { others.has(row) }
  the_rest_are_sorted(before, key)
  same_members_sorted(kept, others, (a, b) => a.0 < b.0)
  one_is_apart(before, key, few)
  one_is_apart(after, key, more)
  the_rest_add_up(others, more)
}

proof fn one_is_apart(state: State, key: (Text, Cell), which: Counting) {
  claim total_of(state, which)
    == state.batters.entries().filter(row => row.0 != key).sum(row => count_in(row.1.batter, which))
      + count_at(state, key, which)
}

proof fn the_rest_are_sorted(state: State, key: (Text, Cell)) {
  claim state.batters.entries().filter(row => row.0 != key).strictly_sorted((a, b) => a.0 < b.0)

  prove state.batters.entries().strictly_sorted((a, b) => a.0 < b.0)
}

proof fn the_rest_add_up(rows: [Row], more: Counting) {
  spec few = without_unsettled(more.player, more.date)
  spec added =
    rows.sum(row => count_in(row.1.batter, more)) - rows.sum(row => count_in(row.1.batter, few))
  claim added >= 0
  claim every row in rows {
    if count_in(row.1.batter, few) == 0 { added >= count_in(row.1.batter, more) }
  }

  if rows.size > 0 { the_rest_add_up(rows[..rows.size - 1], more) }
}

proof fn more_is_no_better(before: State, few: Counting, after: State, more: Counting) {
  require counts_no_less(before, few, after, more)
  claim is_no_better(before, few, after, more)

  prove every limits: Limits {
    if is_judged_by(before, few, limits) { is_judged_by(after, more, limits) }
  }

  if is_surely_over(before, few) {
    someone_was_last(before, few)
    someone_was_last(after, more)
    prove reaches_limit(before, few, total_of(before, few))
    prove every row in after.batters.entries() {
      if may_have_been_last(after, more, row)
          and before.batters.row(row.0) is some(stored)
          and count_in(stored.batter, few) > 0 {
        may_have_been_last(before, few, (row.0, stored))
      }
    }

    prove is_surely_over(after, more)
  }
}

proof fn someone_was_last(state: State, which: Counting) {
  require has_pitched(state, which)
  claim any row in state.batters.entries() { may_have_been_last(state, which, row) }

  one_is_last(
    state,
    which.date,
    state.batters.entries().filter(row => count_in(row.1.batter, which) > 0),
  )
}

proof fn one_is_last(state: State, date: Date, rows: [Row]) {
  require rows.size > 0
  claim any row in rows {
    every other in rows { not is_later(state, date, other.0, row.0) }
  }

  if rows.size > 1 { one_is_last(state, date, rows[..rows.size - 1]) }
  play_has_an_order(state, date, rows[rows.size - 1].0)
}

proof fn play_has_an_order(state: State, date: Date, middle: (Text, Cell)) {
  claim every first: (Text, Cell), last: (Text, Cell) {
    if is_later(state, date, last, middle) and is_later(state, date, middle, first) {
      is_later(state, date, last, first)
    }
  }
}
