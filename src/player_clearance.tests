// Compares the path from stored reports to a clearance with the model in model.tests.
import server/saved_state
import ./current_batter
import ./dates { march }
import ./model { Part, Pitcher, Said, Season, Step, Team, Voice }
import ./model_state { limits_of, new_league, play, record }

fn compare(state: State, season: Season, pitcher: Pitcher, team: Team, day: Int) {
  limits = limits_of(season.edition_on(team.level, day))
  expect state.limits_on(team.level.name, march(day)) == limits

  // A clearance only shows this if he's at the limit.
  faced = workday.on(state, pitcher.name, march(day)).batters
  expect current_batter.pitches_to_current_batter(state, pitcher.name, team.name, march(day), faced)
    == season.to_open_batter(pitcher, team, day)

  decided = clear(state, pitcher.name, team.name, limits, march(day))
  expect season.answer(pitcher, team, day) == model.Answer {
    status: decided.status.name,
    pitches: decided.pitches,
    daily_limit: decided.daily_limit,
    pitches_left: decided.pitches_left,
    pitches_before_more_rest: decided.pitches_before_more_rest,
    rest_days_left: decided.rest_days_left,
    available_on: 1 + time.days_between(march(1), decided.available_on else panic("it's in March")),
  }
}

test "clearances agree with a plain model" (steps: List<Step>) {
  var state = new_league(), season = Season()
  for step in steps { play(edit state, edit season, step) }

  for pitcher in Pitcher.all {
    for team in Team.all {
      for day in 1..=7 { compare(state, season, pitcher, team, day) }
    }
  }
}

// Voices that are drawn freely seldom repeat a count, so these are made of just a few entries.
type Pick = Int where 0 <= it <= 3
data Remark { author: model.Author, picks: (Pick, Pick?)?, finished: Bool }

test "one batter's reports and rulings agree with a plain model" (
  parts: [Part; 4],
  remarks: List<Remark>,
) {
  var state = new_league(), season = Season(), tx = saved_state.fake_tx("", Moment.epoch())
  for remark in remarks {
    said = remark.picks.map(((first, second)) => Said {
      first: parts[first],
      second: second.map(pick => parts[pick]),
      finished: remark.finished,
    })

    record(edit state, edit tx, :opener, :second_slot, Voice { author: remark.author, said })
    season.hear(:opener, :second_slot, Voice { author: remark.author, said })
    for stored in state.batters.all().values() {
      expect stored.batter.agreement().name == season.agreement(:opener, :second_slot)
    }

    for part in parts { compare(state, season, part.pitcher, :oak, part.day) }
  }
}
