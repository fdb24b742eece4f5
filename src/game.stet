// A game, and the dates that it's played on.
import json { Json }
import time { Date, TimeOfDay }
import ./batter { Account, Side }
import ./names { Id }

// One date's play, in the federation's local time. The time puts a doubleheader's games in order.
pub data Session is Json { date: Date, time: TimeOfDay }

// A suspended game has another session for each date that it resumes on.
pub type Sessions = List<Session>
  where 1 <= it.size <= 20 and every at in 1..it.size { it[at - 1].date < it[at].date },
    "must be 1 to 20 sessions, each on a later date than the one before"

pub data Game { home: Id, away: Id, sessions: Sessions }

pub fn Game.squad(self, side: Side) -> Str {
  claim result == if side is :home { @home } else { @away }

  match side {
    :home => @home
    :away => @away
  }
}

// Returns none if the game has no session on that date.
pub fn Game.start_on(self, date: Date) -> TimeOfDay? {
  claim every session in @sessions {
    if session.date == date { result == session.time }
  }

  claim result is none or any session in @sessions { session.date == date }

  @sessions.first_where(session => session.date == date)?.time
}

pub fn Game.has_dates(self, account: Account) -> Bool {
  account.throws.all(throws => @sessions.any(session => session.date == throws.date))
}
