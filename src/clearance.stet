// Decides from a player's tallies whether he may pitch on a date, and how much.
import json { Json }
import time { Date }
import ./limits { Limits, max_rest_days }
import ./tally { Tally }

pub type Status = cleared | finish_batter | at_limit | resting
pub Status is Json

pub data Clearance {
  status: Status,
  pitches: Int,                   // thrown on the date, for every squad
  daily_limit: Int,               // the lowest that applies on the date
  pitches_left: Int,              // until he reaches that limit, or 0 unless he's cleared
  pitches_before_more_rest: Int,  // how many of those he can throw without another day of rest
  rest_days_left: Int,            // how many days after the date he has to rest
  // The first date from this one on when he can face a new batter, unless it's after the year 9999.
  available_on: Date?,
}

// `today` is his tally of the date in question, and `earlier` has those of the dates before it.
// `limits` are those of the squad that wants him. If he's in the middle of a batter for that squad,
// `to_current_batter` is how many of the date's pitches went to that batter.
pub fn decide(
  today: Tally,
  earlier: [Tally],
  limits: Limits,
  to_current_batter: Int?,
) -> Clearance {
  spec total = today.pitches
  spec is_rested = not is_rest_day(earlier, today.date)
  claim result.pitches == total
  claim every count: Int {
    (count < result.daily_limit) == is_under(today, limits, count)
  }

  claim (result.status is :resting) == not is_rested
  claim (result.status is :cleared) == (is_rested and is_under(today, limits, total))
  claim (result.status is :finish_batter)
    == (is_rested
      and not is_under(today, limits, total)
      and to_current_batter is some(thrown)
      and is_under(today, limits, total - thrown))

  claim result.pitches_left
    == if result.status is :cleared { result.daily_limit - total } else { 0 }
  claim 0 <= result.pitches_before_more_rest <= result.pitches_left
  claim if result.status is :cleared {
    every extra in 1..=result.pitches_left {
      (extra <= result.pitches_before_more_rest)
        == not costs_more_rest(today, limits, total + extra)
    }
  }

  claim 0 <= result.rest_days_left <= max_rest_days
  claim every day: Int {
    if day >= 1 {
      (day <= result.rest_days_left) == owes_rest(today, earlier, day)
    }
  }

  claim result.available_on
    == today.date.plus_days(if result.status is :cleared { 0 } else { result.rest_days_left + 1 })

  pitches = today.pitches
  daily_limit = min(today.daily_limit() else limits.daily_limit, limits.daily_limit)
  status: Status = if earlier.any(it => it.rest_covers(today.date)) {
    :resting
  } else if pitches < daily_limit {
    :cleared
  } else if to_current_batter is some(thrown) and pitches - thrown < daily_limit {
    :finish_batter
  } else {
    :at_limit
  }

  is_cleared = status is :cleared
  most = most_without_more_rest(today, limits)
  prove most <= daily_limit
  days_left = rest_days_left(today, earlier)
  days_to_wait = if is_cleared { 0 } else { days_left + 1 }
  Clearance {
    status,
    pitches,
    daily_limit,
    pitches_left: if is_cleared { daily_limit - pitches } else { 0 },
    // At a stricter level than he has pitched at so far, his first pitch may already cost a day.
    pitches_before_more_rest: if is_cleared { max(most - pitches, 0) } else { 0 },
    rest_days_left: days_left,
    available_on: today.date.plus_days(days_to_wait),
  }
}

fn rest_days_left(today: Tally, earlier: [Tally]) -> Int {
  claim 0 <= result <= max_rest_days
  claim every day: Int {
    if day >= 1 { (day <= result) == owes_rest(today, earlier, day) }
  }

  var days = today.rest_days()
  for it in earlier {
    elapsed = time.days_between(it.date, today.date)
    if elapsed >= 1 { days = max(days, it.rest_days() - elapsed) }
  }

  days
}

// Returns the highest count for the date that needs no more rest than he has already earned on it.
fn most_without_more_rest(today: Tally, limits: Limits) -> Int {
  claim every count: Int {
    (count <= result)
      == (is_under(today, limits, count - 1) and not costs_more_rest(today, limits, count))
  }

  earned = today.rest_days()
  var most = limits.most_pitches_for(earned)
  for other in today.limits { most = min(most, other.most_pitches_for(earned)) }

  most
}

// ## The rules as the claims state them
// These are written apart from the code above, so that a slip in either makes a proof fail.

// Whether `count` is under the asking squad's limit, and that of each level he pitched at that
// date.
pub spec fn is_under(today: Tally, limits: Limits, count: Int) -> Bool {
  count < limits.daily_limit and not today.is_at_limit(count)
}

// Whether bringing the date's count up to `count` reaches a step with more rest than is owed
// already.
pub spec fn costs_more_rest(today: Tally, limits: Limits, count: Int) -> Bool {
  reaches_new_step(today, limits, count)
    or any other in today.limits { reaches_new_step(today, other, count) }
}

spec fn reaches_new_step(today: Tally, limits: Limits, count: Int) -> Bool {
  any step in limits.rest {
    step.from_pitches <= count and not today.must_rest(step.days)
  }
}

pub spec fn is_rest_day(earlier: [Tally], date: Date) -> Bool {
  any it in earlier { it.makes_rest_day(date) }
}

// Whether the pitches through today make a rest day of the one that's `day` days after it.
pub spec fn owes_rest(today: Tally, earlier: [Tally], day: Int) -> Bool {
  today.must_rest(day) or any it in earlier {
    time.days_between(it.date, today.date) >= 1
      and it.must_rest(time.days_between(it.date, today.date) + day)
  }
}

// Whether the second is of the same date, with no fewer pitches and each level of the first.
spec fn is_within(fewer: Tally, more: Tally) -> Bool {
  fewer.date == more.date
    and fewer.pitches <= more.pitches
    and every limits in fewer.limits { more.limits.has(limits) }
}

// ## The harm that must never happen

// Throwing no more than are shown before more rest never adds a day of it.
pub proof fn the_throws_shown_cost_no_rest(
  today: Tally,
  earlier: [Tally],
  limits: Limits,
  pitches: Size,
  days: Int,
) {
  require days >= 1

  spec shown = decide(today, earlier, limits, none)
  claim if after_throwing(today, pitches, limits) returns after
      and pitches <= shown.pitches_before_more_rest
      and after.must_rest(days) {
    today.must_rest(days)
  }
}

// Higher counts, or more dates or levels, never turn a rest day into a free one, or undo a reached
// limit.
pub proof fn more_pitches_never_clear(
  fewer_today: Tally,
  fewer_earlier: [Tally],
  more_today: Tally,
  more_earlier: [Tally],
  limits: Limits,
) {
  require is_within(fewer_today, more_today)
  require every fewer in fewer_earlier {
    any more in more_earlier { is_within(fewer, more) }
  }

  claim if decide(more_today, more_earlier, limits, none).status is :cleared {
    decide(fewer_today, fewer_earlier, limits, none).status is :cleared
  }
}

fn after_throwing(take tally: Tally, pitches: Size, limits: Limits) -> Tally {
  tally.add(pitches, limits)
  tally
}
