// Compares the violations that are found in stored reports with the model in model.tests.
import ./batter { Account, Throws }
import ./cell { Cell }
import ./dates { march }
import ./game { Game, Session }
import ./model { Contest, Finding, Pitcher, Place, Said, Season, Step, Voice }
import ./model_state { new_league, play }
import ./state { StoredBatter }

// Voices that are drawn freely seldom agree, so some batters are the same in both books.
type Move = agreed(Contest, Place, Said) | other(Step)

fn Move.step(self) -> Step {
  match self {
    :agreed(contest, place, said) =>
      :batter(contest, place, [Voice { author: :home, said }, Voice { author: :away, said }])
    :other(step) => step
  }
}

fn finding_of(facts: Facts) -> Finding {
  Finding {
    evidence: facts.evidence.name,
    pitches: facts.pitches,
    games: Map.of(facts.games, it => ((it.game, it.squad), it.pitches)),
    rest_from: facts.rest_from.map(dates => dates.map(date => Int(date.day))),
    daily_limit: facts.daily_limit,
  }
}

fn compare(state: State, season: Season, pitcher: Pitcher) {
  var expected = Map<(Date, Kind), Finding>()
  for day in 1..=model.last_day_of_play {
    for kind in Kind.all {
      expected[(march(day), kind)] = season.finding(pitcher, day, kind.name) else continue
    }
  }

  listed = listed_for(state, pitcher.name)
  expect listed.size == expected.size
  expect Map.of(listed, it => ((it.date, it.kind), finding_of(it.facts))) == expected
  expect listed.all(it => it.facts.games == workday.on(state, it.player, it.date).games())
  expect listed.all(it => it.facts.games.map(appearance => appearance.game).is_sorted())
}

test "violations agree with a plain model" (moves: List<Move>) {
  var state = new_league(), season = Season()
  for move in moves {
    play(edit state, edit season, move.step())
    for pitcher in Pitcher.all { compare(state, season, pitcher) }
  }
}

// ## The harm that must never happen

fn is_listed(state: State, wanted: Violation, test: fn(Violation) -> Bool) -> Bool {
  listed_for(state, wanted.player)
    .any(it => it.date == wanted.date and it.kind == wanted.kind and test(it))
}

fn confirmed_in(state: State) -> List<Violation> {
  Pitcher.all
    .flat_map(it => listed_for(state, it.name))
    .filter(it => it.facts.evidence is :confirmed)
}

test "however batters are settled, a confirmed violation stays confirmed" (
  moves: List<Move>,
  rulings: [Said?; 7],
) {
  var state = new_league(), season = Season(), settled = 0
  for move in moves { play(edit state, edit season, move.step()) }

  for contest in Contest.all {
    for place in Place.all {
      cell = Cell.read(place.cell) else panic("not a cell")
      if state.batters.get((contest.name, cell))?.batter.is_unsettled() != true { continue }
      confirmed = confirmed_in(state)
      ruling = Voice { author: :official, said: rulings[settled % rulings.size] }
      play(edit state, edit season, :batter(contest, place, [ruling]))
      settled += 1
      expect confirmed.all(was => is_listed(state, was, it => it.facts.evidence is :confirmed))
    }
  }
}

test "whatever is reported or ruled, an upheld violation is listed, and is open on other facts" (
  moves: List<(Move, Bool)>,
) {
  var state = new_league(), season = Season(), upheld = Map<(Text, Date, Text), Violation>()
  for (move, upholds) in moves {
    play(edit state, edit season, move.step())
    for _, seen in upheld {
      expect is_listed(state, seen, it => {
        it.state() == if it.facts == seen.facts { ViolationState.upheld } else { :open }
      })
    }

    if not upholds { continue }
    for it in confirmed_in(state) {
      key: (Text, Date, Text) = (it.player, it.date, it.kind.name)
      state.decisions.put(key, Decision { outcome: :upheld, note: "", facts: it.facts })
      upheld[key] = it
    }
  }
}

// One session of one of Oak's games. Its first pitches may go to a batter who was left unfinished.
type Counts = List<model.Count> where 1 <= it.size <= 2
data Turn { game: Contest, resumes_batter: Bool, counts: Counts }
type Turns = List<Turn> where it.size <= 6

test "however games take turns, a batter begun at the limit is listed, and no fair outing is confirmed" (
  turns: Turns,
) {
  limit = model.first_edition(:varsity).limit
  var sessions = Map<Contest, List<Session>>(), books = Map<Contest, List<Int>>()
  var thrown = 0, began_at_limit = false
  var last_faced: (Contest, Int)? = none, moved_on_at_limit = false
  for hour, turn in turns {
    start = time.TimeOfDay.of(hour, 0, 0) else panic("not an hour")
    sessions.get_or_insert(turn.game, []).push(Session { date: march(1), time: start })
    edit book = books.get_or_insert(turn.game, [0])
    for at, count in turn.counts {
      if at > 0 or not turn.resumes_batter { book.push(0) }
      if count == 0 { continue }
      if thrown >= limit and book[book.size - 1] == 0 { began_at_limit = true }
      if thrown >= limit and last_faced != (turn.game, book.size) { moved_on_at_limit = true }
      last_faced = (turn.game, book.size)
      book[book.size - 1] += count
      thrown += count
    }
  }

  var state = new_league()
  for contest, starts in sessions {
    state.games.put(contest.name, Game { home: "oak", away: "elm", sessions: starts })
  }

  for contest, book in books {
    for at, pitches in book {
      throws = Throws { pitcher: "al", date: march(1), pitches }
      report = batter.Report { account: Account { throws: [throws], finished: true } }
      state.batters.put(
        (contest.name, Cell { inning: 1, is_bottom: false, trip: 1, slot: at + 1 }),
        StoredBatter { batter: batter.Batter { home: report, away: report }, version: "" },
      )
    }
  }

  if began_at_limit {
    expect listed_for(state, "al").map(it => it.kind) == [Kind.over_limit]
  } else if not moved_on_at_limit {
    expect confirmed_in(state).is_empty()
  }
}
