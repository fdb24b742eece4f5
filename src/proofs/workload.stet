// Lemmas that connect a list of outings to the stored batters.
part of workload

proof fn only_one_date_is_that_far_back(date: Date, days: Int) {
  require 0 <= days <= max_rest_days
  claim every day: Date {
    (time.days_between(day, date) == days) == (date.plus_days(-days) == day)
  }
}

proof fn other_dates_still_agree(
  state: State,
  outings: [Outing],
  more: [Outing],
  player: Str,
  date: Date,
) {
  require every outing in outings { outing.date != date }
  require every outing in more { outing.date == date }
  require agrees_with(state, more, player, date)
  claim every day: Date {
    if day == date or agrees_with(state, outings, player, day) {
      agrees_with(state, outings + more, player, day)
    }
  }
}

proof fn same_limits(state: State, outings: [Outing], player: Str, date: Date, limits: Limits) {
  require agrees_with(state, outings, player, date)
  claim every count: Int {
    clearance.is_under(outings, date, limits, count) == has_room(state, player, date, limits, count)
  }
}

proof fn same_cost(state: State, outings: [Outing], player: Str, date: Date, limits: Limits) {
  require agrees_with(state, outings, player, date)
  claim every count: Int {
    clearance.costs_more_rest(outings, date, limits, count)
      == adds_rest(state, player, date, limits, count)
  }

  prove every outing in outings { has_outing(outings, outing.date, outing.limits) }
  prove every days: Int {
    clearance.must_rest(outings, date, days) == has_earned_rest(state, player, date, days)
  }
}

proof fn older_pitches_need_no_rest(state: State, outings: [Outing], player: Str, date: Date) {
  require every outing in outings { 0 <= time.days_between(outing.date, date) <= max_rest_days }
  require every day: Date {
    if 0 <= time.days_between(day, date) <= max_rest_days {
      agrees_with(state, outings, player, day)
    }
  }

  claim clearance.is_rest_day(outings, date) == is_day_off(state, player, date)

  claim every days: Int {
    if days >= 1 {
      clearance.owes_rest(outings, date, days) == owes_rest_after(state, player, date, days)
    }
  } by {
    same_rest_on_each_date(state, outings, player, date, max(days, 0))
  }
}

proof fn same_rest_on_each_date(
  state: State,
  outings: [Outing],
  player: Str,
  date: Date,
  days: Int,
) {
  require days >= 0
  require every day: Date {
    if 0 <= time.days_between(day, date) <= max_rest_days {
      agrees_with(state, outings, player, day)
    }
  }

  claim every pitched: Date {
    if time.days_between(pitched, date) >= 0 {
      clearance.must_rest(outings, pitched, time.days_between(pitched, date) + days)
        == has_earned_rest(state, player, pitched, time.days_between(pitched, date) + days)
    }
  }
}
