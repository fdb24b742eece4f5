// These tests break each rule in `State.rules` on purpose. The routes never do, so nothing else
// would notice if a rule were weakened or removed.
import ./batter { CountId, Ruling, Throws }
import ./game { Session }
import ./violation { Evidence, Facts, Outcome }

const opening_day: Date = Date { year: 2027, month: 3, day: 1 }
const lenient: Limits = Limits { daily_limit: 200, rest: [] }

const opener: Game = Game {
  home: "oak",
  away: "elm",
  sessions: [
    Session { date: opening_day, time: time.TimeOfDay { hour: 16, minute: 0, second: 0, ms: 0 } },
  ],
}

const leadoff: Cell = Cell { inning: 1, is_bottom: false, trip: 1, slot: 1 }
const settled_cell: Cell = Cell { ..leadoff, slot: 2 }
const overruled_cell: Cell = Cell { ..leadoff, slot: 3 }

fn account_of(pitcher: Id, pitches: batter.Pitches, date: Date = opening_day) -> Account {
  Account { throws: [Throws { pitcher, date, pitches }], finished: true }
}

fn put_report(edit state: State, side: Side, account: Account, cell: Cell = leadoff) {
  var reported = state.batters.get(("opener", cell))?.batter else Batter {}
  reported.set_report(side, account)
  state.batters.put(("opener", cell), StoredBatter { batter: reported, version: "" })
}

fn put_ruling(edit state: State, cell: Cell) {
  var settled = state.batters.get(("opener", cell))?.batter else Batter {}
  settled.settle(Ruling { account: account_of("oak-ace", 4), note: "" })
  state.batters.put(("opener", cell), StoredBatter { batter: settled, version: "" })
}

fn put_decision(edit state: State, outcome: Outcome, evidence: Evidence, note: names.Note = "") {
  facts = Facts { evidence, pitches: 120, games: [], daily_limit: 110 }
  state.decisions.put(("oak-ace", opening_day, "over_limit"), Decision { outcome, note, facts })
}

fn sample() -> State {
  var state = State {}
  state.limits.put(("varsity", opening_day), Limits { daily_limit: 110, rest: [] })
  for squad in ["oak", "elm"] {
    state.squads.put(squad, Squad { name: "A squad", level: "varsity" })
    state.appointments.put((squad, "{squad}-coach"), Appointment { roles: [:coach] })
    state.appointments.put((squad, "{squad}-scorer"), Appointment { roles: [:scorer] })
    state.players.put("{squad}-ace", Player { name: "An ace" })
    state.rosters.put((squad, "{squad}-ace"), :active)
  }

  state.games.put("opener", opener)
  put_report(edit state, :home, account_of("oak-ace", 5))
  put_ruling(edit state, settled_cell)
  put_report(edit state, :home, account_of("oak-ace", 5), overruled_cell)
  put_ruling(edit state, overruled_cell)
  put_decision(edit state, :upheld, :confirmed, "Forfeit")
  set_book_versions(edit state, "1")
  state
}

fn set_book_versions(edit state: State, version: Str) {
  for side in Side.all { state.book_versions.put(("opener", side.name), version) }
}

// Returns whether the rules let this user edit the sample. "official" is the only official. The
// books get new versions first, so that an edit isn't refused just for the lack of one.
fn is_allowed(user_id: Str, make_edit: fn(edit State)) -> Bool {
  before = sample()
  role = if user_id == "official" { official_role } else { 0 }
  var after = copy before, tx = saved_state.fake_tx(user_id, Moment.epoch(), role)
  set_book_versions(edit after, "2")
  make_edit(edit after)
  saved_state.run_rules(before, after, edit tx)
  tx.broken_rule is none
}

test "only an official sets limits, and they're never removed" {
  expect is_allowed("official", state => state.limits.put(("varsity", opening_day), lenient))
  expect not is_allowed("ann", state => state.limits.put(("varsity", opening_day), lenient))
  expect not is_allowed("official", state => state.limits.remove(("varsity", opening_day)))
}

test "only an official sets up squads, and they're never removed" {
  squad = Squad { name: "Ash", level: "varsity" }
  expect is_allowed("official", state => state.squads.put("ash", squad))
  expect not is_allowed("oak-coach", state => state.squads.put("oak", squad))
  expect not is_allowed("official", state => state.squads.remove("oak"))
}

test "only an official appoints and dismisses staff" {
  scorer = Appointment { roles: [:scorer] }
  expect is_allowed("official", state => state.appointments.put(("elm", "oak-coach"), scorer))
  expect not is_allowed("oak-coach", state => state.appointments.put(("elm", "oak-coach"), scorer))
  expect not is_allowed("oak-coach", state => state.appointments.remove(("oak", "oak-scorer")))
}

test "only an official edits players and rosters, and neither is forgotten" {
  expect is_allowed("official", state => state.players.put("al", Player { name: "Al" }))
  expect not is_allowed("oak-coach", state => state.players.put("al", Player { name: "Al" }))
  expect not is_allowed("official", state => state.players.remove("oak-ace"))
  expect is_allowed("official", state => state.rosters.put(("oak", "oak-ace"), :left))
  expect not is_allowed("oak-coach", state => state.rosters.put(("oak", "elm-ace"), :active))
  expect not is_allowed("official", state => state.rosters.remove(("oak", "oak-ace")))
}

test "only an official schedules games, and they're never removed" {
  expect is_allowed("official", state => state.games.put("rematch", opener))
  expect not is_allowed("oak-coach", state => state.games.put("rematch", opener))
  expect not is_allowed("official", state => state.games.remove("opener"))
}

test "a squad's level is fixed once it has a game" {
  expect is_allowed("official", state => state.squads.put("elm", Squad {
    name: "Elm",
    level: "varsity",
  }))

  expect not is_allowed("official", state => state.squads.put("elm", Squad {
    name: "Elm",
    level: "jv",
  }))
}

test "a game keeps the squads and dates of its pitches" {
  moved = Session { ..opener.sessions[0], date: Date { year: 2027, month: 3, day: 2 } }
  expect is_allowed("official", state => state.games.put("opener", Game {
    ..opener,
    sessions: [opener.sessions[0], moved],
  }))

  expect not is_allowed("official", state => state.games.put("opener", Game {
    ..opener,
    sessions: [moved],
  }))

  expect not is_allowed("official", state => state.games.put("opener", Game {
    ..opener,
    home: "elm",
    away: "oak",
  }))
}

test "pitches are thrown on a game's dates, by the squad in the field" {
  other_day = account_of("oak-ace", 5, Date { year: 2027, month: 3, day: 2 })
  expect not is_allowed("oak-scorer", state => put_report(edit state, :home, other_day))
  expect not is_allowed(
    "oak-scorer",
    state => put_report(edit state, :home, account_of("elm-ace", 5)),
  )
}

test "only a team's own scorer writes in its book" {
  lower = account_of("oak-ace", 1)
  expect is_allowed("oak-scorer", state => put_report(edit state, :home, lower))
  expect is_allowed("elm-scorer", state => put_report(edit state, :away, lower))
  other = each("elm-scorer", "oak-coach", "official")
  expect not is_allowed(other, state => put_report(edit state, :home, lower))
  expect not is_allowed(other, state => state.batters.remove(("opener", leadoff)))
}

test "a book gets a later version whenever one of its accounts changes" {
  (side, version) = (each(Side.all), each("0", "1", "2"))
  withdraws = each(false, true)
  is_accepted = is_allowed("oak-scorer", state => {
    if withdraws {
      state.batters.remove(("opener", leadoff))
    } else {
      put_report(edit state, :home, account_of("oak-ace", 6))
    }

    state.book_versions.put(("opener", side.name), version)
  })

  expect is_accepted == (version == "2" or (version == "1" and side is :away))
  expect not is_allowed("official", state => state.book_versions.remove(("opener", side.name)))
}

test "only an official settles a batter, and a ruling is never removed" {
  expect is_allowed("official", state => put_ruling(edit state, leadoff))
  expect not is_allowed("oak-scorer", state => put_ruling(edit state, leadoff))
  expect not is_allowed(
    each("official", "oak-scorer"),
    state => state.batters.remove(("opener", settled_cell)),
  )

  overruled = Batter { home: Report { account: account_of("oak-ace", 5), predates_ruling: true } }
  expect not is_allowed("elm-scorer", state => state.batters.put(("opener", leadoff), StoredBatter {
    batter: overruled,
    version: "",
  }))
}

test "only a ruling overrules a count, and only a change to it makes it count again" {
  said = account_of("oak-ace", 5)
  expect not is_allowed("official", state => state.batters.put(("opener", leadoff), StoredBatter {
    batter: Batter { home: Report { account: said, predates_ruling: true } },
    version: "",
  }))

  expect is_allowed(
    "oak-scorer",
    state => put_report(edit state, :home, account_of("oak-ace", 6), overruled_cell),
  )
  expect not is_allowed(each("ann", "elm-scorer", "oak-scorer", "official"), state => {
    _ = state.batters.update(("opener", overruled_cell), stored => {
      stored.batter.home = Report { account: said }
    })
  })

  // A changed report has to keep just those overruled counts that it repeats.
  (cell, pitches) =
    each<(Cell, batter.Pitches)>((overruled_cell, 5), (overruled_cell, 6), (leadoff, 5))
  is_kept = each(false, true)
  changed = Report {
    account: Account { ..account_of("oak-ace", pitches), finished: false },
    still_overruled: if is_kept { [CountId { pitcher: "oak-ace", date: opening_day }] } else { [] },
  }

  is_accepted = is_allowed("oak-scorer", state => {
    _ = state.batters.update(("opener", cell), stored => { stored.batter.home = changed })
  })

  expect is_accepted == (is_kept == (cell == overruled_cell and pitches == 5))
}

test "only an official decides a violation, and a decision is never removed" {
  outcome = each(Outcome.all)
  expect is_allowed("official", state => put_decision(edit state, outcome, :confirmed))
  expect not is_allowed("oak-coach", state => put_decision(edit state, outcome, :confirmed))
  expect not is_allowed("official", state => {
    state.decisions.remove(("oak-ace", opening_day, "over_limit"))
  })
}

test "only confirmed facts are upheld" {
  evidence = each(Evidence.provisional, :lapsed)
  expect is_allowed("official", state => put_decision(edit state, :dismissed, evidence))
  expect not is_allowed("official", state => put_decision(edit state, :upheld, evidence))
}

test "a book has at most 500 batters" {
  size = each(500, 501)
  is_accepted = is_allowed(
    "elm-scorer",
    state => for at in 0..size {
      put_report(edit state, :away, account_of("oak-ace", 1), Cell {
        ..leadoff,
        inning: 2 + at / 20,
        slot: 1 + at % 20,
      })
    },
  )

  expect is_accepted == (size == 500)
}

test "limits apply from their own date until the next ones, at their own level" {
  var state = sample()
  state.limits.put(("varsity", Date { year: 2027, month: 4, day: 1 }), lenient)
  expect state.limits_on("varsity", Date { year: 2027, month: 2, day: 28 }) is none
  expect state.limits_on("varsity", opening_day)?.daily_limit == 110
  expect state.limits_on("varsity", Date { year: 2027, month: 3, day: 31 })?.daily_limit == 110
  expect state.limits_on("varsity", Date { year: 2027, month: 4, day: 1 }) == lenient
  expect state.limits_on("varsity-b", opening_day) is none
}
