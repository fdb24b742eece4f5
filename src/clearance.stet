// Decides whether a player may pitch on a date, and how much.
import json { Json }
import time { Date }
import ./limits { Limits, max_rest_days }

pub type OutingPitches = Int where it >= 1

// What a player threw in one game on one date, with the limits of the squad that he threw it for.
pub data Outing { date: Date, pitches: OutingPitches, limits: Limits }

pub type Status = cleared | finish_batter | at_limit | resting
pub Status is Json

pub data Clearance {
  status: Status,
  pitches: Int,                   // thrown on the date, for every squad
  daily_limit: Int,               // the lowest that applies on the date
  pitches_left: Int,              // until he reaches that limit, or 0 unless he's cleared
  pitches_before_more_rest: Int,  // how many of those he can throw without another day of rest
  rest_days_left: Int,            // how many days after the date he has to rest
  // The first date from this one on when he can face a new batter, unless it's after the year 9999.
  available_on: Date?,
}

// `limits` are those of the squad that wants him. If he's in the middle of a batter for that squad,
// `to_current_batter` is how many of the date's pitches went to that batter.
pub fn decide(outings: [Outing], date: Date, limits: Limits, to_current_batter: Int?) -> Clearance {
  spec total = total_on(outings, date)
  spec is_rested = not is_rest_day(outings, date)
  claim result.pitches == total
  claim every count: Int {
    (count < result.daily_limit) == is_under(outings, date, limits, count)
  }

  claim (result.status is :resting) == not is_rested
  claim (result.status is :cleared) == (is_rested and is_under(outings, date, limits, total))
  claim (result.status is :finish_batter)
    == (is_rested
      and not is_under(outings, date, limits, total)
      and to_current_batter is some(thrown)
      and is_under(outings, date, limits, total - thrown))

  claim result.pitches_left
    == if result.status is :cleared { result.daily_limit - total } else { 0 }
  claim 0 <= result.pitches_before_more_rest <= result.pitches_left
  claim if result.status is :cleared {
    every extra in 1..=result.pitches_left {
      (extra <= result.pitches_before_more_rest)
        == not costs_more_rest(outings, date, limits, total + extra)
    }
  }

  claim 0 <= result.rest_days_left <= max_rest_days
  claim every day: Int {
    if day >= 1 {
      (day <= result.rest_days_left) == owes_rest(outings, date, day)
    }
  }

  claim result.available_on
    == date.plus_days(if result.status is :cleared { 0 } else { result.rest_days_left + 1 })

  pitches = pitches_on(outings, date)
  daily_limit = lowest_limit(outings, date, limits)
  status: Status = if is_resting(outings, date) {
    :resting
  } else if pitches < daily_limit {
    :cleared
  } else if to_current_batter is some(thrown) and pitches - thrown < daily_limit {
    :finish_batter
  } else {
    :at_limit
  }

  is_cleared = status is :cleared
  most = most_without_more_rest(outings, date, limits)
  days_left = rest_days_left(outings, date)
  days_to_wait = if is_cleared { 0 } else { days_left + 1 }
  Clearance {
    status,
    pitches,
    daily_limit,
    pitches_left: if is_cleared { daily_limit - pitches } else { 0 },
    // At a stricter level than he has pitched at so far, his first pitch may already cost a day.
    pitches_before_more_rest: if is_cleared { max(most - pitches, 0) } else { 0 },
    rest_days_left: days_left,
    available_on: date.plus_days(days_to_wait),
  }
}

pub fn pitches_on(outings: [Outing], date: Date) -> Int {
  claim result == total_on(outings, date)

  outings.sum(outing => if outing.date == date { Int(outing.pitches) } else { 0 })
}

// Returns the days of rest that one date's pitches require, by the strictest of the levels that
// they were thrown at.
pub fn rest_earned_on(outings: [Outing], date: Date) -> Int {
  claim 0 <= result <= max_rest_days
  claim every day: Int {
    if day >= 1 { (day <= result) == must_rest(outings, date, day) }
  }

  pitches = pitches_on(outings, date)
  var days = 0
  for outing in outings {
    if outing.date == date { days = max(days, outing.limits.rest_days(pitches)) }
  }

  days
}

// Rest begins on the day after the pitches, so the second game of a doubleheader isn't on a rest
// day.
fn is_resting(outings: [Outing], date: Date) -> Bool {
  claim result == is_rest_day(outings, date)

  outings.any(outing => {
    1 <= time.days_between(outing.date, date) <= rest_earned_on(outings, outing.date)
  })
}

fn rest_days_left(outings: [Outing], date: Date) -> Int {
  claim 0 <= result <= max_rest_days
  claim every day: Int {
    if day >= 1 { (day <= result) == owes_rest(outings, date, day) }
  }

  var days = 0
  for outing in outings {
    elapsed = time.days_between(outing.date, date)
    if elapsed >= 0 {
      days = max(days, rest_earned_on(outings, outing.date) - elapsed)
    }
  }

  days
}

fn lowest_limit(outings: [Outing], date: Date, limits: Limits) -> Int {
  claim every count: Int { (count < result) == is_under(outings, date, limits, count) }

  var lowest: Int = limits.daily_limit
  for outing in outings {
    if outing.date == date { lowest = min(lowest, outing.limits.daily_limit) }
  }

  lowest
}

// Returns the highest count for the date that needs no more rest than he has already earned on it.
fn most_without_more_rest(outings: [Outing], date: Date, limits: Limits) -> Int {
  claim every count: Int {
    (count <= result)
      == (is_under(outings, date, limits, count - 1)
        and not costs_more_rest(outings, date, limits, count))
  }

  earned = rest_earned_on(outings, date)
  var most = limits.most_pitches_for(earned)
  for outing in outings {
    if outing.date == date { most = min(most, outing.limits.most_pitches_for(earned)) }
  }

  most
}

// ## The rules as the claims state them
// These are written apart from the code above, so that a slip in either makes a proof fail.

pub spec fn total_on(outings: [Outing], date: Date) -> Int {
  outings.sum(outing => if outing.date == date { Int(outing.pitches) } else { 0 })
}

// Whether `count` is under the asking squad's limit, and that of each level he pitched at that
// date.
pub spec fn is_under(outings: [Outing], date: Date, limits: Limits, count: Int) -> Bool {
  count < limits.daily_limit and every outing in outings {
    if outing.date == date { count < outing.limits.daily_limit }
  }
}

// Whether the pitches of `date` require at least that many days of rest.
pub spec fn must_rest(outings: [Outing], date: Date, days: Int) -> Bool {
  any outing in outings {
    outing.date == date and any step in outing.limits.rest {
      step.from_pitches <= total_on(outings, date) and days <= step.days
    }
  }
}

// Whether bringing the date's count up to `count` reaches a step with more rest than is owed
// already.
pub spec fn costs_more_rest(outings: [Outing], date: Date, limits: Limits, count: Int) -> Bool {
  reaches_new_step(outings, date, limits, count) or any outing in outings {
    outing.date == date and reaches_new_step(outings, date, outing.limits, count)
  }
}

spec fn reaches_new_step(outings: [Outing], date: Date, limits: Limits, count: Int) -> Bool {
  any step in limits.rest {
    step.from_pitches <= count and not must_rest(outings, date, step.days)
  }
}

pub spec fn is_rest_day(outings: [Outing], date: Date) -> Bool {
  any outing in outings {
    time.days_between(outing.date, date) >= 1
      and must_rest(outings, outing.date, time.days_between(outing.date, date))
  }
}

// Whether the pitches through `date` make a rest day of the one that's `day` days after it.
pub spec fn owes_rest(outings: [Outing], date: Date, day: Int) -> Bool {
  any outing in outings {
    time.days_between(outing.date, date) >= 0
      and must_rest(outings, outing.date, time.days_between(outing.date, date) + day)
  }
}

// ## The harm that must never happen

// A coach who plans by `available_on` finds him cleared on it, for any squad and whatever the
// limits are by then, unless he has pitched again.
pub proof fn he_is_cleared_on_the_date_shown(
  outings: [Outing],
  date: Date,
  limits: Limits,
  to_current_batter: Int?,
  later_limits: Limits,
) {
  require every outing in outings { outing.date <= date }

  spec decided = decide(outings, date, limits, to_current_batter)
  claim if decided.available_on is some(shown) {
    shown >= date
      and decide(outings, shown, if shown == date { limits } else { later_limits }, none).status
        is :cleared
  }

  if decided.status is not :cleared and decided.available_on is some(shown) {
    wait = decided.rest_days_left + 1
    prove not owes_rest(outings, date, wait)
    prove every outing in outings { time.days_between(outing.date, date) >= 0 }
  }
}

// Nor is he kept waiting: no squad could use him on an earlier date.
pub proof fn he_is_not_cleared_before_the_date_shown(
  outings: [Outing],
  date: Date,
  limits: Limits,
  to_current_batter: Int?,
  later: Date,
  later_limits: Limits,
) {
  claim if decide(outings, date, limits, to_current_batter).available_on is some(shown)
      and date <= later < shown {
    decide(outings, later, if later == date { limits } else { later_limits }, none).status
      is not :cleared
  }

  decided = decide(outings, date, limits, to_current_batter)
  if decided.available_on is some(shown) and date < later < shown {
    prove owes_rest(outings, date, time.days_between(date, later))
  }
}

// Throwing no more than are shown before more rest never adds a day of it.
pub proof fn the_throws_shown_cost_no_rest(outings: [Outing], next: Outing, days: Int) {
  require days >= 1

  spec shown = decide(outings, next.date, next.limits, none)
  claim if next.pitches <= shown.pitches_before_more_rest
      and must_rest(outings + [next], next.date, days) {
    must_rest(outings, next.date, days)
  }

  prove total_on(outings + [next], next.date) == total_on(outings, next.date) + next.pitches
}

// Higher counts, or more outings, never turn a rest day into a free one, or undo a reached limit.
pub proof fn more_pitches_never_clear(fewer: [Outing], more: [Outing], date: Date, limits: Limits) {
  require every outing in fewer {
    total_on(fewer, outing.date) <= total_on(more, outing.date)
      and any other in more { other.date == outing.date and other.limits == outing.limits }
  }

  require total_on(fewer, date) <= total_on(more, date)
  claim if decide(more, date, limits, none).status is :cleared {
    decide(fewer, date, limits, none).status is :cleared
  }
}
