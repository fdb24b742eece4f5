// Decides whether a player may pitch on a date, and how much.
import json { Json }
import time { Date }
import ./limits { Limits, max_rest_days }

pub type OutingPitches = Int where it >= 1

// What a player threw in one game on one date, with the limits of the squad that he threw it for.
pub data Outing { date: Date, pitches: OutingPitches, limits: Limits }

pub type Status = cleared | finish_batter | at_limit | resting
pub Status is Json

pub data Clearance {
  status: Status,
  pitches: Int,                   // thrown on the date, for every squad
  daily_limit: Int,               // the lowest that applies on the date
  pitches_left: Int,              // until he reaches that limit, or 0 unless he's cleared
  pitches_before_more_rest: Int,  // how many of those he can throw without another day of rest
  rest_days_left: Int,            // how many days after the date he has to rest
}

// `limits` are those of the squad that wants him. If he's in the middle of a batter for that squad,
// `to_current_batter` is how many of the date's pitches went to that batter.
pub fn decide(outings: [Outing], date: Date, limits: Limits, to_current_batter: Int?) -> Clearance {
  pitches = pitches_on(outings, date)
  daily_limit = lowest_limit(outings, date, limits)
  status: Status = if is_resting(outings, date) {
    :resting
  } else if pitches < daily_limit {
    :cleared
  } else if to_current_batter is some(thrown) and pitches - thrown < daily_limit {
    :finish_batter
  } else {
    :at_limit
  }

  is_cleared = status is :cleared
  most = most_without_more_rest(outings, date, limits)
  Clearance {
    status,
    pitches,
    daily_limit,
    pitches_left: if is_cleared { daily_limit - pitches } else { 0 },
    // At a stricter level than he has pitched at so far, his first pitch may already cost a day.
    pitches_before_more_rest: if is_cleared { max(most - pitches, 0) } else { 0 },
    rest_days_left: rest_days_left(outings, date),
  }
}

pub fn pitches_on(outings: [Outing], date: Date) -> Int {
  outings.sum(outing => if outing.date == date { Int(outing.pitches) } else { 0 })
}

// Returns the days of rest that one date's pitches require, by the strictest of the levels that
// they were thrown at.
pub fn rest_earned_on(outings: [Outing], date: Date) -> Int {
  pitches = pitches_on(outings, date)
  var days = 0
  for outing in outings {
    if outing.date == date { days = max(days, outing.limits.rest_days(pitches)) }
  }

  days
}

// Rest begins on the day after the pitches, so the second game of a doubleheader isn't on a rest
// day.
fn is_resting(outings: [Outing], date: Date) -> Bool {
  outings.any(outing => {
    1 <= time.days_between(outing.date, date) <= rest_earned_on(outings, outing.date)
  })
}

fn rest_days_left(outings: [Outing], date: Date) -> Int {
  var days = 0
  for outing in outings {
    elapsed = time.days_between(outing.date, date)
    if elapsed >= 0 {
      days = max(days, rest_earned_on(outings, outing.date) - elapsed)
    }
  }

  days
}

fn lowest_limit(outings: [Outing], date: Date, limits: Limits) -> Int {
  var lowest: Int = limits.daily_limit
  for outing in outings {
    if outing.date == date { lowest = min(lowest, outing.limits.daily_limit) }
  }

  lowest
}

// Returns the highest count for the date that needs no more rest than he has already earned on it.
fn most_without_more_rest(outings: [Outing], date: Date, limits: Limits) -> Int {
  earned = rest_earned_on(outings, date)
  var most = limits.most_pitches_for(earned)
  for outing in outings {
    if outing.date == date { most = min(most, outing.limits.most_pitches_for(earned)) }
  }

  most
}
