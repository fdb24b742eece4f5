import ./dates { march }
import ./limits { RestStep }

const varsity: Limits = Limits {
  daily_limit: 110,
  rest: [
    RestStep { from_pitches: 31, days: 1 },
    RestStep { from_pitches: 51, days: 2 },
    RestStep { from_pitches: 76, days: 3 },
  ],
}

const junior: Limits = Limits {
  daily_limit: 85,
  rest: [RestStep { from_pitches: 21, days: 1 }, RestStep { from_pitches: 66, days: 4 }],
}

// What he threw in one game.
data Outing { date: Date, pitches: Size, limits: Limits }

fn outing(day: Int, pitches: Size, limits: Limits = varsity) -> Outing {
  Outing { date: march(day), pitches, limits }
}

fn tally_on(date: Date, outings: [Outing]) -> Tally {
  var tally = Tally { date }
  for it in outings {
    if it.date == date { tally.add(it.pitches, it.limits) }
  }

  tally
}

fn decide_on(outings: [Outing], date: Date, limits: Limits, to_current_batter: Int?) -> Clearance {
  others = outings.filter(it => it.date != date).map(it => tally_on(it.date, outings))
  decide(tally_on(date, outings), others, limits, to_current_batter)
}

fn on(day: Int, outings: [Outing], limits: Limits = varsity) -> Clearance {
  decide_on(outings, march(day), limits, none)
}

test "a fresh pitcher has the whole limit" {
  expect on(1, []) == Clearance {
    status: :cleared,
    pitches: 0,
    daily_limit: 110,
    pitches_left: 110,
    pitches_before_more_rest: 30,
    rest_days_left: 0,
    available_on: march(1),
  }
}

test "each step of the table adds rest, from the next day on" {
  (pitches, days) = each((30, 0), (31, 1), (50, 1), (51, 2), (75, 2), (76, 3), (115, 3))
  outings = [outing(10, pitches)]
  expect on(9, outings).status == :cleared and on(9, outings).rest_days_left == 0
  expect on(10, outings).rest_days_left == days
  for day in 11..=10 + days { expect on(day, outings).status == :resting }

  expect on(11 + days, outings).status == :cleared
}

test "throws before more rest count down to the next step, and then to the limit" {
  (pitches, throws) = each((29, 1), (30, 0), (31, 19), (75, 0), (76, 34), (109, 1), (110, 0))
  expect on(1, [outing(1, pitches)]).pitches_before_more_rest == throws
}

test "a doubleheader's games add up" {
  outings = [outing(1, 30), outing(1, 25)]
  expect on(1, outings).status == :cleared and on(1, outings).pitches_left == 55
  expect on(3, outings).status == :resting and on(4, outings).status == :cleared
}

test "a pitcher at the limit may only finish a batter whom he began under it" {
  (pitches, thrown, status) = each<(Int, Int?, Status)>(
    (109, 3, :cleared),
    (110, 1, :finish_batter),
    (114, 5, :finish_batter),
    (114, 4, :at_limit),
    (110, 0, :at_limit),
    (110, none, :at_limit),
  )

  expect decide_on([outing(1, pitches)], march(1), varsity, thrown).status == status
}

test "a resting pitcher may not finish a batter" {
  expect decide_on([outing(1, 40), outing(2, 110)], march(2), varsity, 5).status == :resting
}

test "the strictest level of the date applies to all of its pitches" {
  expect on(1, [outing(1, 85, junior)], varsity).status == :at_limit
  expect on(1, [outing(1, 90)], junior).status == :at_limit
  expect on(1, [outing(1, 1, junior), outing(1, 65)]).rest_days_left == 4

  // 25 needs no rest at varsity, but one more pitch for the juniors would.
  expect on(1, [outing(1, 25)], junior).pitches_before_more_rest == 0
}

test "rest that's owed to one level holds at another" {
  expect on(5, [outing(1, 66, junior)], varsity).status == :resting
  expect on(2, [outing(1, 25)], junior).status == :cleared
}

test "a short outing during rest doesn't end it, in whatever order they're listed" {
  outings = each([outing(1, 80), outing(2, 5)], [outing(2, 5), outing(1, 80)])
  expect on(2, outings).rest_days_left == 2
  expect on(4, outings).status == :resting and on(5, outings).status == :cleared
}

test "rest runs over the end of a year, and doesn't reach the far future" {
  outings = [Outing { date: Date { year: 2026, month: 12, day: 30 }, pitches: 80, limits: varsity }]
  expect decide_on(outings, Date { year: 2027, month: 1, day: 2 }, varsity, none).status == :resting
  expect decide_on(outings, Date { year: 9999, month: 12, day: 31 }, varsity, none).status
    == :cleared
}

test "he's available once the longest rest ends, or tomorrow if his limit needs none" {
  expect on(1, [outing(1, 109)]).available_on == march(1)
  expect on(1, [outing(1, 110)]).available_on == march(5)
  expect on(3, [outing(1, 80), outing(3, 51)]).available_on == march(6)
  expect on(2, [outing(1, 80), outing(2, 31)]).available_on == march(5)

  no_rest = Limits { daily_limit: 10, rest: [] }
  expect on(1, [outing(1, 10, no_rest)], no_rest).available_on == march(2)
}

test "a past date's answer ignores what he has thrown since" {
  outings = [outing(1, 80), outing(3, 80)]
  expect on(2, outings).available_on == march(5)
  expect on(3, outings).available_on == march(7)
}
