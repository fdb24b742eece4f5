// Compares the path from stored reports to a clearance with the model in model.tests.
import server/saved_state
import ./batter { Account, Ruling, Throws }
import ./game { Session }
import ./limits { RestStep }
import ./model { Contest, Edition, Level, Part, Pitcher, Place, Said, Season, Step, Team, Voice }
import ./state { Squad }
import ./current_batter

pub fn march(day: Int) -> Date { Date.of(2027, 3, day) else panic("not a day in March") }

fn limits_of(edition: Edition) -> Limits {
  Limits {
    daily_limit: edition.limit,
    rest: [
      RestStep { from_pitches: edition.one_day_from, days: 1 },
      RestStep { from_pitches: edition.three_days_from, days: 3 },
    ],
  }
}

pub fn new_league() -> State {
  var state = State {}
  for level in Level.all {
    state.limits.put((level.name, march(1)), limits_of(model.first_edition(level)))
  }

  for team in Team.all {
    state.squads.put(team.name, Squad { name: team.name, level: team.level.name })
  }

  for contest in Contest.all {
    sessions = List.filled_by(model.last_day_of_play, at => Session {
      date: march(at + 1),
      time: time.TimeOfDay.of(contest.hour(at + 1), 0, 0) else panic("not an hour"),
    })

    state.games.put(contest.name, Game {
      home: contest.home.name,
      away: contest.away.name,
      sessions,
    })
  }

  state
}

pub fn record(
  edit state: State,
  edit tx: saved_state.Tx,
  contest: Contest,
  place: Place,
  voice: Voice,
) {
  cell = Cell.read(place.cell) else panic("not a cell")
  throws = voice.parts()
    .map(part => Throws { pitcher: part.pitcher.name, date: march(part.day), pitches: part.count })

  account = Account { throws, finished: voice.said?.finished else true }
  report: Account? = if voice.said is none { none } else { account }
  var changed = state.batters.get((contest.name, cell))?.batter else Batter {}
  match voice.author {
    :home => changed.set_report(:home, report)
    :away => changed.set_report(:away, report)
    :official => changed.settle(Ruling { account, note: "" })
  }

  state.put_batter(edit tx, contest.name, cell, changed)
}

pub fn play(edit state: State, edit season: Season, step: Step) {
  var tx = saved_state.fake_tx("", Moment.epoch())
  match step {
    :batter(contest, place, voices) => for voice in voices {
      record(edit state, edit tx, contest, place, voice)
      season.hear(contest, place, voice)
    }
    :limits(level, from, edition) => {
      state.limits.put((level.name, march(from)), limits_of(edition))
      season.set_limits(level, from, edition)
    }
  }
}

fn compare(state: State, season: Season, pitcher: Pitcher, team: Team, day: Int) {
  limits = limits_of(season.edition_on(team.level, day))
  expect state.limits_on(team.level.name, march(day)) == limits

  // A clearance only shows this if he's at the limit.
  expect current_batter.pitches_to_current_batter(state, pitcher.name, team.name, march(day))
    == season.to_open_batter(pitcher, team, day)

  decided = clear(state, pitcher.name, team.name, limits, march(day))
  expect season.answer(pitcher, team, day) == model.Answer {
    status: decided.status.name,
    pitches: decided.pitches,
    daily_limit: decided.daily_limit,
    pitches_left: decided.pitches_left,
    pitches_before_more_rest: decided.pitches_before_more_rest,
    rest_days_left: decided.rest_days_left,
    available_on: 1 + time.days_between(march(1), decided.available_on else panic("it's in March")),
  }
}

test "clearances agree with a plain model" (steps: List<Step>) {
  var state = new_league(), season = Season()
  for step in steps { play(edit state, edit season, step) }

  for pitcher in Pitcher.all {
    for team in Team.all {
      for day in 1..=7 { compare(state, season, pitcher, team, day) }
    }
  }
}

// Voices that are drawn freely seldom repeat a count, so these are made of just a few entries.
type Pick = Int where 0 <= it <= 3
data Remark { author: model.Author, picks: (Pick, Pick?)?, finished: Bool }

test "one batter's reports and rulings agree with a plain model" (
  parts: [Part; 4],
  remarks: List<Remark>,
) {
  var state = new_league(), season = Season(), tx = saved_state.fake_tx("", Moment.epoch())
  for remark in remarks {
    said = remark.picks.map(((first, second)) => Said {
      first: parts[first],
      second: second.map(pick => parts[pick]),
      finished: remark.finished,
    })

    record(edit state, edit tx, :opener, :second_slot, Voice { author: remark.author, said })
    season.hear(:opener, :second_slot, Voice { author: remark.author, said })
    for entry in state.batters.all().values() {
      expect entry.batter.agreement().name == season.agreement(:opener, :second_slot)
    }

    for part in parts { compare(state, season, part.pitcher, :oak, part.day) }
  }
}
