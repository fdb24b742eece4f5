// Lemmas that connect the batters who may have been his last to the stored ones.
part of over_limit

pub proof fn same_verdicts(state: State, player: Str, day: Workday) {
  require workday.is_workday(state, player, day)

  spec date = day.charged.date
  claim is_possible(day) == is_possibly_over(state, all_pitches(player, date))
  claim is_sure(day) == is_surely_over(state, without_unsettled(player, date))

  the_same_are_counted(state, all_pitches(player, date), day.batters)
  same_endings(state, all_pitches(player, date), counted_of(day.batters, false), day.charged)
  the_same_are_counted(state, without_unsettled(player, date), day.batters)
  same_endings(
    state,
    without_unsettled(player, date),
    counted_of(day.batters, true),
    day.without_unsettled,
  )
}

spec fn is_last_of(batters: [Faced], batter: Faced) -> Bool {
  every other in batters { not is_after(other, batter) }
}

// Whether the batters are just the stored ones that count.
spec fn are_counted(state: State, which: Counting, batters: [Faced]) -> Bool {
  (every it in batters {
    any row in state.batters.entries() { stands_for(state, which, it, row) }
  })
    and every row in state.batters.entries() {
      if count_in(row.1.batter, which) > 0 {
        any it in batters { stands_for(state, which, it, row) }
      }
    }
}

spec fn stands_for(state: State, which: Counting, it: Faced, row: Row) -> Bool {
  count_in(row.1.batter, which) > 0 and describes(state, which.player, which.date, it, row)
}

proof fn the_same_are_counted(state: State, which: Counting, batters: [Faced]) {
  require are_faced(state, which.player, which.date, batters), batters.size <= Size.max_items()
  claim are_counted(state, which, counted_of(batters, which.skips_unsettled))

  rows = rows_naming(state, which.player, which.date)
  counted = counted_of(batters, which.skips_unsettled)
  prove every at in 0..rows.size {
    count_of(batters[at], which.skips_unsettled) == count_in(rows[at].1.batter, which)
  }

  prove every it in counted {
    any row in rows { stands_for(state, which, it, row) }
  }

  prove every row in rows {
    if count_in(row.1.batter, which) > 0 {
      any it in counted { stands_for(state, which, it, row) }
    }
  }
}

proof fn same_order(state: State, which: Counting, batters: [Faced]) {
  require every it in batters { has_starts(state, it.game, which.date, it.starts) }
  claim every it in batters {
    every other in batters {
      is_after(other, it)
        == is_later(state, which.date, (other.game, other.cell), (it.game, it.cell))
    }
  }
}

proof fn same_last(state: State, which: Counting, batters: [Faced]) {
  require are_counted(state, which, batters)
  claim every it in batters {
    every row in state.batters.entries() {
      if stands_for(state, which, it, row) {
        is_last_of(batters, it) == may_have_been_last(state, which, row)
      }
    }
  }

  same_order(state, which, batters)
}

proof fn same_endings(state: State, which: Counting, batters: [Faced], tally: Tally) {
  require are_counted(state, which, batters), is_tally_of(state, which, tally)
  claim is_possibly_over(state, which) == any it in batters {
    is_last_of(batters, it) and tally.is_at_limit(tally.pitches - it.pitches)
  }

  claim is_surely_over(state, which)
    == (tally.pitches > 0 and every it in batters {
      if is_last_of(batters, it) { tally.is_at_limit(tally.pitches - it.pitches) }
    })

  workday.same_limit_and_rest(state, which, tally)
  same_last(state, which, batters)
}
