// A game, and the dates that it's played on.
import json { Json }
import time { Date, TimeOfDay }
import ./batter { Account, Side }
import ./names { Id }

// When play begins or resumes, in the federation's local time. The time puts a date's games in
// order.
pub data Session is Json { date: Date, time: TimeOfDay }

fn Session.is_before(self, other: Session) -> Bool {
  @date < other.date or (@date == other.date and @time < other.time)
}

// A suspended game has another session each time that it resumes, even on the same date.
pub type Sessions = List<Session>
  where 1 <= it.size <= 20 and every at in 1..it.size { it[at - 1].is_before(it[at]) },
    "must be 1 to 20 sessions, each later than the one before"

pub data Game { home: Id, away: Id, sessions: Sessions }

pub fn Game.squad(self, side: Side) -> Str {
  claim result == if side is :home { @home } else { @away }

  match side {
    :home => @home
    :away => @away
  }
}

// When a game first begins on one date, and when it last does. They differ if it resumes that day.
pub data Starts { first: TimeOfDay, last: TimeOfDay }

// Whether all of this game's pitches of the date came before all of the other's. Neither is before
// the other if they begin together or take turns.
pub fn Starts.is_wholly_before(self, other: Starts) -> Bool { @last < other.first }

// Whether the other game began or resumed after this one last did. Unlike `is_wholly_before`, this
// is true of one of two games that take turns.
pub fn Starts.ends_before(self, other: Starts) -> Bool { @last < other.last }

// Returns none if the game has no session on that date.
pub fn Game.starts_on(self, date: Date) -> Starts? {
  claim every session in @sessions {
    if session.date == date { result is some(it) and it.first <= session.time <= it.last }
  }

  claim if result is some(it) {
    (any session in @sessions { session.date == date and session.time == it.first })
      and any session in @sessions { session.date == date and session.time == it.last }
  }

  times = @sessions.filter(session => session.date == date).map(session => session.time)
  Starts { first: try times.min(), last: try times.max() }
}

// The same, for a date on which the game has pitches.
pub fn Game.starts_with_pitches(self, date: Date) -> Starts {
  @starts_on(date) else panic("pitches are thrown on a game's dates")
}

pub fn Game.has_dates(self, account: Account) -> Bool {
  account.throws.all(throws => @sessions.any(session => session.date == throws.date))
}
