// Adds up a player's pitches of one date, and finds the limit and the rest that go with them.
import time { Date }
import ./limits { Limits, max_rest_days }

pub data Tally {
  date: Date,
  pitches: Size = 0,          // for every squad and game
  limits: List<Limits> = [],  // those of each level that he threw a pitch at
}

pub fn Tally.add(edit self, pitches: Size, limits: Limits) {
  claim @date == old @date and @pitches == old @pitches + pitches
  claim every other: Limits {
    @limits.has(other) == ((old @limits).has(other) or (pitches > 0 and other == limits))
  }

  // An intentional walk with no pitches doesn't bring that level's limits into play.
  if pitches == 0 { return }
  @pitches += pitches
  if not @limits.has(limits) { @limits.push(limits) }
}

// Returns the lowest limit of the levels that he pitched at, or none if he didn't pitch.
pub fn Tally.daily_limit(self) -> Int? {
  claim (result is none) == (@limits.size == 0)
  claim if result is some(lowest) {
    every count: Int { (count >= lowest) == @is_at_limit(count) }
  }

  @limits.min_by(it => it.daily_limit)?.daily_limit
}

// Returns the days of rest that his whole count requires, by the strictest of those levels.
pub fn Tally.rest_days(self) -> Int {
  claim 0 <= result <= max_rest_days
  claim every days: Int {
    if days >= 1 { (days <= result) == @must_rest(days) }
  }

  var days = 0
  for it in @limits { days = max(days, it.rest_days(@pitches)) }

  days
}

// Rest begins on the day after the pitches, so the second game of a doubleheader isn't on a rest
// day.
pub fn Tally.rest_covers(self, date: Date) -> Bool {
  claim result == @makes_rest_day(date)

  1 <= time.days_between(@date, date) <= @rest_days()
}

// ## The rules as the claims state them

pub spec fn Tally.is_at_limit(self, count: Int) -> Bool {
  any it in @limits { count >= it.daily_limit }
}

// Whether these pitches require at least that many days of rest.
pub spec fn Tally.must_rest(self, days: Int) -> Bool {
  any it in @limits { needs_rest(it, @pitches, days) }
}

pub spec fn Tally.makes_rest_day(self, date: Date) -> Bool {
  time.days_between(@date, date) >= 1 and @must_rest(time.days_between(@date, date))
}

pub spec fn needs_rest(limits: Limits, pitches: Int, days: Int) -> Bool {
  any step in limits.rest { step.from_pitches <= pitches and days <= step.days }
}
