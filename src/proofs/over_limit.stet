// Lemmas that connect the batters who may have been his last to the stored ones.
part of over_limit

pub proof fn same_verdicts(state: State, player: Str, day: Workday) {
  require workday.is_workday(state, player, day)

  spec date = day.charged.date
  claim is_possible(day) == is_possibly_over(state, all_pitches(player, date))
  claim is_sure(day) == is_surely_over(state, without_unsettled(player, date))

  same_endings(state, all_pitches(player, date), day.batters, day.charged)
  same_endings(state, without_unsettled(player, date), day.batters, day.without_unsettled)
}

spec fn is_last_of(batters: [Faced], batter: Faced, skips_unsettled: Bool) -> Bool {
  count_of(batter, skips_unsettled) > 0 and every other in batters {
    if count_of(other, skips_unsettled) > 0 { not is_after(other, batter) }
  }
}

spec fn stands_for(state: State, which: Counting, it: Faced, row: Row) -> Bool {
  count_in(row.1.batter, which) > 0 and describes(state, which.player, which.date, it, row)
}

// Whether the batters that count are just the stored ones that do.
spec fn are_counted(state: State, which: Counting, batters: [Faced]) -> Bool {
  (every it in batters {
    if count_of(it, which.skips_unsettled) > 0 {
      any row in state.batters.entries() { stands_for(state, which, it, row) }
    }
  })
    and every row in state.batters.entries() {
      if count_in(row.1.batter, which) > 0 {
        any it in batters { stands_for(state, which, it, row) }
      }
    }
}

proof fn the_same_are_counted(state: State, which: Counting, batters: [Faced]) {
  require are_faced(state, which.player, which.date, batters)
  claim are_counted(state, which, batters)
  claim every it in batters { has_starts(state, it.game, which.date, it.starts) }
}

proof fn same_order(state: State, which: Counting, batters: [Faced]) {
  require every it in batters { has_starts(state, it.game, which.date, it.starts) }
  claim every it in batters {
    every other in batters {
      is_after(other, it)
        == is_later(state, which.date, (other.game, other.cell), (it.game, it.cell))
    }
  }
}

proof fn same_last(state: State, which: Counting, batters: [Faced]) {
  require are_counted(state, which, batters)
  require every it in batters { has_starts(state, it.game, which.date, it.starts) }
  claim every it in batters {
    every row in state.batters.entries() {
      if stands_for(state, which, it, row) {
        is_last_of(batters, it, which.skips_unsettled) == may_have_been_last(state, which, row)
      }
    }
  }

  same_order(state, which, batters)
}

proof fn same_endings(state: State, which: Counting, batters: [Faced], tally: Tally) {
  require are_faced(state, which.player, which.date, batters), is_tally_of(state, which, tally)
  claim is_possibly_over(state, which) == any it in batters {
    is_last_of(batters, it, which.skips_unsettled) and tally.is_at_limit(tally.pitches - it.pitches)
  }

  claim is_surely_over(state, which)
    == (tally.pitches > 0 and every it in batters {
      if is_last_of(batters, it, which.skips_unsettled) {
        tally.is_at_limit(tally.pitches - it.pitches)
      }
    })

  workday.same_limit_and_rest(state, which, tally)
  the_same_are_counted(state, which, batters)
  same_last(state, which, batters)
}
