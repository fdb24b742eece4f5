// Compares the violations that are found in stored reports with the model in model.tests.
import ./model { Contest, Finding, Pitcher, Place, Said, Season, Step, Voice }
import ./workload { march, new_league, play }

// Voices that are drawn freely seldom agree, so some batters are the same in both books.
type Move = agreed(Contest, Place, Said) | other(Step)

fn Move.step(self) -> Step {
  match self {
    :agreed(contest, place, said) =>
      :batter(contest, place, [Voice { author: :home, said }, Voice { author: :away, said }])
    :other(step) => step
  }
}

fn finding_of(facts: Facts) -> Finding {
  Finding {
    evidence: facts.evidence.name,
    pitches: facts.pitches,
    games: Map.of(facts.games, it => ((it.game, it.squad), it.pitches)),
    rest_from: facts.rest_from.map(dates => dates.map(date => Int(date.day))),
    daily_limit: facts.daily_limit,
  }
}

fn compare(state: State, season: Season, pitcher: Pitcher) {
  var expected = Map<(Date, Kind), Finding>()
  for day in 1..=model.last_day_of_play {
    for kind in Kind.all {
      expected[(march(day), kind)] = season.finding(pitcher, day, kind.name) else continue
    }
  }

  listed = listed_for(state, pitcher.name)
  expect listed.size == expected.size
  expect Map.of(listed, it => ((it.date, it.kind), finding_of(it.facts))) == expected
  expect listed.all(it => it.facts.games == workload.appearances_on(state, it.player, it.date))
}

test "violations agree with a plain model" (moves: List<Move>) {
  var state = new_league(), season = Season()
  for move in moves {
    play(edit state, edit season, move.step())
    for pitcher in Pitcher.all { compare(state, season, pitcher) }
  }
}
