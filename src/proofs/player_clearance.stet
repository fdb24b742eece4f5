// Lemmas that connect a player's tallies to the stored batters.
part of player_clearance

// Whether they're true tallies, and include each date on which he pitched in that many days before.
spec fn are_tallies_before(
  state: State,
  player: Str,
  date: Date,
  days: Int,
  tallies: [Tally],
) -> Bool {
  (every it in tallies { is_tally_of(state, all_pitches(player, it.date), it) })
    and every day: Date {
      if 1 <= time.days_between(day, date) <= days
          and has_pitched(state, all_pitches(player, day)) {
        any it in tallies { it.date == day }
      }
    }
}

proof fn only_one_date_is_that_far_back(date: Date, days: Int) {
  require 0 <= days <= max_rest_days
  claim every day: Date {
    (time.days_between(day, date) == days) == (date.plus_days(-days) == day)
  }
}

proof fn same_limits(state: State, player: Str, today: Tally, limits: Limits) {
  require is_tally_of(state, all_pitches(player, today.date), today)
  claim every count: Int {
    clearance.is_under(today, limits, count) == has_room(state, player, today.date, limits, count)
  }

  claim every count: Int {
    clearance.costs_more_rest(today, limits, count)
      == adds_rest(state, player, today.date, limits, count)
  }

  workday.same_limit_and_rest(state, all_pitches(player, today.date), today)
  prove every other in today.limits { today.limits.has(other) }
}

// No rest is longer than `max_rest_days`, so older pitches don't matter.
proof fn same_rest(state: State, player: Str, today: Tally, earlier: [Tally]) {
  require is_tally_of(state, all_pitches(player, today.date), today)
  require are_tallies_before(state, player, today.date, max_rest_days, earlier)
  claim clearance.is_rest_day(earlier, today.date) == is_day_off(state, player, today.date)
  claim every days: Int {
    if days >= 1 {
      clearance.owes_rest(today, earlier, days) == owes_rest_after(state, player, today.date, days)
    }
  }

  workday.same_limit_and_rest(state, all_pitches(player, today.date), today)
  prove every it in earlier {
    every days: Int {
      it.must_rest(days) == earns_rest(state, all_pitches(player, it.date), days)
    }
  } by {
    workday.same_limit_and_rest(state, all_pitches(player, it.date), it)
  }
}
