// Compares the path from stored reports to a clearance with a slow model, which is written from
// the spec and NOTES.md, and calls none of the code.
import server/saved_state
import ./batter { Account, Batter, Ruling, Throws }
import ./cell { Cell }
import ./clearance { Status }
import ./game { Session }
import ./limits { RestStep }
import ./state { Squad }

table Level | limit: Int | one_day_from: Int | three_days_from: Int {
  varsity   | 9          | 4                 | 8
  junior    | 6          | 2                 | 9
}

// Each begins on the first day, in this order, and resumes on the second.
table Contest | level: Level | hour: Int {
  early       | :varsity     | 10
  middle      | :junior      | 13
  late        | :varsity     | 16
}

type Pitcher = al | bo
type Author = home | away | official
type DayOfMarch = Int where 1 <= it <= 2
type SlotNumber = Int where 1 <= it <= 3
type Count = Int where 0 <= it <= 6

data Part { pitcher: Pitcher, day: DayOfMarch, count: Count }
data Said { first: Part, second: Part?, finished: Bool }

// If `said` is none, a scorer withdraws a report, or an official voids the batter.
data Step { contest: Contest, slot: SlotNumber, author: Author, said: Said? }

fn parts(said: Said?) -> List<Part> {
  it = said else return []
  if it.second is some(second) { [it.first, second] } else { [it.first] }
}

// ## The model

// The steps that still speak for a batter: the last ruling, and each scorer's latest change since.
fn voices(steps: [Step], contest: Contest, slot: Int) -> List<Step> {
  var heard = List<Step>(), books = Map<Author, Said?>()
  for step in steps.filter(step => step.contest == contest and step.slot == slot) {
    if step.author is :official {
      heard = [step]
    } else if (books.get(step.author) else none) != step.said {
      books[step.author] = step.said
      heard.retain(other => other.author != step.author)
      if step.said is not none { heard.push(step) }
    }
  }

  heard
}

fn to_batter(steps: [Step], contest: Contest, slot: Int, pitcher: Pitcher, day: Int) -> Int {
  counts = voices(steps, contest, slot).map(step => {
    parts(step.said)
      .filter(part => part.pitcher == pitcher and part.day == day)
      .sum(part => Int(part.count))
  })

  counts.max() else 0
}

data Day { total: Int = 0, levels: List<Level> = [] }

fn day_of(steps: [Step], pitcher: Pitcher, day: Int) -> Day {
  var found = Day {}
  for contest in Contest.all {
    count = [1, 2, 3].sum(slot => to_batter(steps, contest, slot, pitcher, day))
    found.total += count
    if count > 0 { found.levels.push(contest.level) }
  }

  found
}

fn Day.rest(self) -> Int {
  if @levels.any(level => @total >= level.three_days_from) { return 3 }
  if @levels.any(level => @total >= level.one_day_from) { 1 } else { 0 }
}

fn to_open_batter(steps: [Step], pitcher: Pitcher, day: Int, level: Level) -> Int? {
  // The same visitors play in every game, so only the last one that has begun can be under way.
  contest = try Contest.all.last_where(contest => [1, 2, 3].any(slot => {
    voices(steps, contest, slot).any(step => parts(step.said).any(part => part.day == day))
  }))

  slot = try [1, 2, 3].last_where(
    slot => voices(steps, contest, slot).any(step => step.said is not none)
  )
  is_open = voices(steps, contest, slot).all(step => {
    said = step.said else return false
    last = said.second else said.first
    not said.finished and last.pitcher == pitcher and last.day == day
  })

  if is_open and contest.level == level {
    to_batter(steps, contest, slot, pitcher, day)
  } else {
    none
  }
}

fn expected(steps: [Step], pitcher: Pitcher, level: Level, day: Int) -> Clearance {
  today = day_of(steps, pitcher, day)
  levels = today.levels + [level]
  limit = levels.map(it => it.limit).min() else panic("it has at least one level")
  var is_resting = false, last_rest_day = day
  for earlier in 1..=min(day, 2) {
    rests_through = earlier + day_of(steps, pitcher, earlier).rest()
    if earlier < day <= rests_through { is_resting = true }
    last_rest_day = max(last_rest_day, rests_through)
  }

  var status = Status.cleared
  if today.total >= limit { status = :at_limit }
  if status is :at_limit
      and to_open_batter(steps, pitcher, day, level) is some(count)
      and today.total - count < limit {
    status = :finish_batter
  }

  if is_resting { status = :resting }

  // Throw one more pitch at a time, and see what it costs.
  var left = 0, free = 0
  while status is :cleared and today.total + left < limit {
    left += 1
    if (Day { total: today.total + left, levels }).rest() == today.rest() { free = left }
  }

  Clearance {
    status,
    pitches: today.total,
    daily_limit: limit,
    pitches_left: left,
    pitches_before_more_rest: free,
    rest_days_left: last_rest_day - day,
    available_on: march(if status is :cleared { day } else { last_rest_day + 1 }),
  }
}

// ## The real thing

fn march(day: Int) -> Date { Date.of(2027, 3, day) else panic("not a day in March") }

fn limits_of(level: Level) -> Limits {
  Limits {
    daily_limit: level.limit,
    rest: [
      RestStep { from_pitches: level.one_day_from, days: 1 },
      RestStep { from_pitches: level.three_days_from, days: 3 },
    ],
  }
}

fn play(steps: [Step]) -> State {
  var state = State {}, tx = saved_state.fake_tx("", Moment.epoch())
  for level in Level.all {
    state.limits.put((level.name, march(1)), limits_of(level))
    state.squads.put(level.name, Squad { name: level.name, level: level.name })
  }

  for contest in Contest.all {
    start = time.TimeOfDay.of(contest.hour, 0, 0) else panic("not an hour")
    sessions = [1, 2].map(day => Session { date: march(day), time: start })
    state.games.put(contest.name, Game { home: contest.level.name, away: "visitors", sessions })
  }

  for step in steps {
    cell = Cell { inning: 1, is_bottom: false, trip: 1, slot: step.slot }
    throws = parts(step.said).map(part => Throws {
      pitcher: part.pitcher.name,
      date: march(part.day),
      pitches: part.count,
    })

    account = Account { throws, finished: step.said?.finished else true }
    report: Account? = if step.said is none { none } else { account }
    var changed = state.batters.get((step.contest.name, cell))?.batter else Batter {}
    match step.author {
      :home => changed.set_report(:home, report)
      :away => changed.set_report(:away, report)
      :official => changed.settle(Ruling { account, note: "" })
    }

    state.put_batter(edit tx, step.contest.name, cell, changed)
  }

  state
}

test "clearances agree with a plain model" (steps: List<Step>) {
  state = play(steps)
  for pitcher in Pitcher.all {
    for level in Level.all {
      for day in 1..=6 {
        expect clear(state, pitcher.name, level.name, limits_of(level), march(day))
          == expected(steps, pitcher, level, day)
      }
    }
  }
}
