// A level's daily limit and its table of required rest.
import json { Json }

pub const max_rest_days = 30

pub type Threshold = Int where 1 <= it <= 999
pub type RestDays = Int where 1 <= it <= max_rest_days

// Throwing at least `from_pitches` on one date requires `days` whole days of rest after it.
pub data RestStep is Json { from_pitches: Threshold, days: RestDays }

pub type RestTable = List<RestStep>
  where every at in 1..it.size {
    it[at - 1].from_pitches < it[at].from_pitches and it[at - 1].days < it[at].days
  }, "each step must have more pitches and more days than the one before"

pub data Limits is Json { daily_limit: Threshold, rest: RestTable }
