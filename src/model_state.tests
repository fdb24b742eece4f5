// Builds the model's league in a plain State, and takes the model's steps in it, with no server.
import time
import server/saved_state
import ./batter { Account, Batter, Ruling, Throws }
import ./cell { Cell }
import ./dates { march }
import ./game { Game, Session }
import ./limits { Limits, RestStep }
import ./model { Contest, Edition, Level, Place, Season, Step, Team, Voice }
import ./state { Squad, State }

pub fn limits_of(edition: Edition) -> Limits {
  Limits {
    daily_limit: edition.limit,
    rest: [
      RestStep { from_pitches: edition.one_day_from, days: 1 },
      RestStep { from_pitches: edition.three_days_from, days: 3 },
    ],
  }
}

pub fn new_league() -> State {
  var state = State {}
  for level in Level.all {
    state.limits.put((level.name, march(1)), limits_of(model.first_edition(level)))
  }

  for team in Team.all {
    state.squads.put(team.name, Squad { name: team.name, level: team.level.name })
  }

  for contest in Contest.all {
    sessions = List.filled_by(model.last_day_of_play, at => Session {
      date: march(at + 1),
      time: time.TimeOfDay.of(contest.hour(at + 1), 0, 0) else panic("not an hour"),
    })

    state.games.put(contest.name, Game {
      home: contest.home.name,
      away: contest.away.name,
      sessions,
    })
  }

  state
}

pub fn record(
  edit state: State,
  edit tx: saved_state.Tx,
  contest: Contest,
  place: Place,
  voice: Voice,
) {
  cell = Cell.read(place.cell) else panic("not a cell")
  throws = voice.parts()
    .map(part => Throws { pitcher: part.pitcher.name, date: march(part.day), pitches: part.count })

  account = Account { throws, finished: voice.said?.finished else true }
  report: Account? = if voice.said is none { none } else { account }
  var changed = state.batters.get((contest.name, cell))?.batter else Batter {}
  match voice.author {
    :home => changed.set_report(:home, report)
    :away => changed.set_report(:away, report)
    :official => changed.settle(Ruling { account, note: "" })
  }

  state.put_batter(edit tx, contest.name, cell, changed)
}

pub fn play(edit state: State, edit season: Season, step: Step) {
  var tx = saved_state.fake_tx("", Moment.epoch())
  match step {
    :batter(contest, place, voices) => for voice in voices {
      record(edit state, edit tx, contest, place, voice)
      season.hear(contest, place, voice)
    }
    :limits(level, from, edition) => {
      state.limits.put((level.name, march(from)), limits_of(edition))
      season.set_limits(level, from, edition)
    }
  }
}
