// A level's daily limit and its table of required rest.
import json { Json }

pub const max_rest_days = 30

pub type Threshold = Int where 1 <= it <= 999
pub type RestDays = Int where 1 <= it <= max_rest_days

// Throwing at least `from_pitches` on one date requires `days` whole days of rest after it.
pub data RestStep is Json { from_pitches: Threshold, days: RestDays }

pub type RestTable = List<RestStep>
  where every at in 1..it.size {
    it[at - 1].from_pitches < it[at].from_pitches and it[at - 1].days < it[at].days
  }, "each step must have more pitches and more days than the one before"

pub data Limits is Json { daily_limit: Threshold, rest: RestTable }

// Returns how many days of rest that many pitches on one date require.
pub fn Limits.rest_days(self, pitches: Int) -> Int {
  claim 0 <= result <= max_rest_days
  claim every step in @rest {
    if step.from_pitches <= pitches { step.days <= result }
  }

  claim result == 0 or any step in @rest { step.from_pitches <= pitches and step.days == result }

  var days = 0
  for step in @rest {
    if step.from_pitches <= pitches { days = max(days, step.days) }
  }

  days
}

// Returns the highest count for one date that's within the daily limit, and requires no more than
// that many days of rest.
pub fn Limits.most_pitches_for(self, rest_days: Int) -> Int {
  claim 0 <= result <= @daily_limit
  claim every step in @rest {
    if step.days > rest_days { result < step.from_pitches }
  }

  claim result == @daily_limit
    or any step in @rest { step.days > rest_days and step.from_pitches == result + 1 }

  var most: Int = @daily_limit
  for step in @rest {
    if step.days > rest_days { most = min(most, step.from_pitches - 1) }
  }

  most
}
