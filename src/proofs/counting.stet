// Lemmas which show that counting more of a player's batters never takes a violation away.
part of counting

// Whether the second count keeps every batter of the first, so that any other comes on top of them.
spec fn counts_no_less(before: State, few: Counting, after: State, more: Counting) -> Bool {
  has_same_league(before, after)
    and few.date == more.date
    and (every row in before.batters.entries() {
      if count_in(row.1.batter, few) > 0 {
        count_at(after, row.0, more) == count_in(row.1.batter, few)
      }
    })
    and total_of(after, more) >= total_of(before, few)
    and every row in after.batters.entries() {
      count_at(before, row.0, few) > 0
        or total_of(after, more) - count_in(row.1.batter, more) >= total_of(before, few)
    }
}

spec fn count_at(state: State, key: (Text, Cell), which: Counting) -> Int {
  if state.batters.row(key) is some(stored) { count_in(stored.batter, which) } else { 0 }
}

// Whether all that the first count shows against him is shown by the second.
pub spec fn is_no_better(before: State, few: Counting, after: State, more: Counting) -> Bool {
  (has_pitched(after, more) or not has_pitched(before, few))
    and (every days: Int {
      if earns_rest(before, few, days) { earns_rest(after, more, days) }
    })
    and if is_surely_over(before, few) {
      is_surely_over(after, more) and is_possibly_over(after, more)
    }
}

pub proof fn the_evidence_stays(before: State, after: State, key: (Text, Cell), more: Counting) {
  require recounts_only_unsettled(before, after, key)

  spec few = without_unsettled(more.player, more.date)
  claim is_no_better(before, few, after, more)

  the_counts_stay(before, after, key, more)
  more_is_no_better(before, few, after, more)
}

proof fn the_counts_stay(before: State, after: State, key: (Text, Cell), more: Counting) {
  require recounts_only_unsettled(before, after, key)

  spec few = without_unsettled(more.player, more.date)
  claim counts_no_less(before, few, after, more)

  kept = before.batters.entries().filter(row => row.0 != key)
  others = after.batters.entries().filter(row => row.0 != key)
  prove every row in kept { after.batters.entries().has(row) }
  prove every row in kept { others.has(row) }
  the_rest_are_sorted(before, key)
  same_members_sorted(kept, others, (a, b) => a.0 < b.0)
  one_is_apart(before, key, few)
  one_is_apart(after, key, more)
  the_rest_add_up(others, more)
}

proof fn one_is_apart(state: State, key: (Text, Cell), which: Counting) {
  claim total_of(state, which)
    == state.batters.entries().filter(row => row.0 != key).sum(row => count_in(row.1.batter, which))
      + count_at(state, key, which)
}

proof fn the_rest_are_sorted(state: State, key: (Text, Cell)) {
  claim state.batters.entries().filter(row => row.0 != key).strictly_sorted((a, b) => a.0 < b.0)

  prove state.batters.entries().strictly_sorted((a, b) => a.0 < b.0)
}

proof fn the_rest_add_up(rows: [Row], more: Counting) {
  spec few = without_unsettled(more.player, more.date)
  spec added =
    rows.sum(row => count_in(row.1.batter, more)) - rows.sum(row => count_in(row.1.batter, few))
  claim added >= 0
  claim every row in rows {
    if count_in(row.1.batter, few) == 0 { added >= count_in(row.1.batter, more) }
  }

  if rows.size > 0 { the_rest_add_up(rows[..rows.size - 1], more) }
}

proof fn more_is_no_better(before: State, few: Counting, after: State, more: Counting) {
  require counts_no_less(before, few, after, more)
  claim is_no_better(before, few, after, more)

  prove every limits: Limits {
    if is_judged_by(before, few, limits) { is_judged_by(after, more, limits) }
  }

  if is_surely_over(before, few) {
    someone_was_last(before, few)
    someone_was_last(after, more)
    prove reaches_limit(before, few, total_of(before, few))
    prove every row in after.batters.entries() {
      if may_have_been_last(after, more, row)
          and before.batters.row(row.0) is some(stored)
          and count_in(stored.batter, few) > 0 {
        may_have_been_last(before, few, (row.0, stored))
      }
    }

    prove is_surely_over(after, more)
  }
}

proof fn someone_was_last(state: State, which: Counting) {
  require has_pitched(state, which)
  claim any row in state.batters.entries() { may_have_been_last(state, which, row) }

  one_is_last(
    state,
    which.date,
    state.batters.entries().filter(row => count_in(row.1.batter, which) > 0),
  )
}

proof fn one_is_last(state: State, date: Date, rows: [Row]) {
  require rows.size > 0
  claim any row in rows {
    every other in rows { not is_later(state, date, other.0, row.0) }
  }

  if rows.size > 1 { one_is_last(state, date, rows[..rows.size - 1]) }
  play_has_an_order(state, date, rows[rows.size - 1].0)
}

proof fn play_has_an_order(state: State, date: Date, middle: (Text, Cell)) {
  claim every first: (Text, Cell), last: (Text, Cell) {
    if is_later(state, date, last, middle) and is_later(state, date, middle, first) {
      is_later(state, date, last, first)
    }
  }
}
