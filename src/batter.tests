const monday: Date = Date { year: 2027, month: 3, day: 1 }
const tuesday: Date = Date { year: 2027, month: 3, day: 2 }

fn entry(pitcher: Id, pitches: Pitches, date: Date = monday) -> Throws {
  Throws { pitcher, date, pitches }
}

fn done(throws: ThrowsInOrder) -> Account { Account { throws, finished: true } }
fn under_way(throws: ThrowsInOrder) -> Account { Account { throws, finished: false } }

fn reported_as(home: Account?, away: Account?) -> Batter {
  var batter = Batter {}
  batter.set_report(:home, home)
  batter.set_report(:away, away)
  batter
}

// The books say 5 and 7, and an official has ruled that it was 6.
fn settled() -> Batter {
  var batter = reported_as(done([entry("al", 5)]), done([entry("al", 7)]))
  batter.settle(Ruling { account: done([entry("al", 6)]), note: "" })
  batter
}

test "the higher count is charged, whichever book has it" {
  (home, away, agreement) =
    each<(Pitches, Pitches, Agreement)>((7, 7, :agreed), (5, 7, :disputed), (7, 0, :disputed))
  batter = reported_as(done([entry("al", home)]), done([entry("al", away)]))
  expect batter.charged("al", monday) == 7 and batter.agreement() == agreement
  expect batter.charged("al", tuesday) == 0 and batter.charged("bo", monday) == 0
}

test "a batter in only one book counts in full" {
  batter =
    each(reported_as(done([entry("al", 4)]), none), reported_as(none, done([entry("al", 4)])))
  expect batter.charged("al", monday) == 4 and batter.agreement() == :one_sided
}

test "if the books name different pitchers or dates, each is charged" {
  batter = reported_as(done([entry("al", 6)]), done([entry("al", 2), entry("bo", 4, tuesday)]))
  expect batter.agreement() == :disputed
  expect batter.charged("al", monday) == 6 and batter.charged("bo", tuesday) == 4
}

test "books agree if their counts do, however they're split" {
  batter =
    reported_as(done([entry("al", 6)]), under_way([entry("al", 2), entry("al", 4), entry("bo", 0)]))
  expect batter.agreement() == :agreed and not batter.is_unsettled()
}

test "a ruling decides the count, and repeating an overruled report changes nothing" {
  var batter = settled()
  batter.set_report(:away, done([entry("al", 7)]))
  expect batter == settled()
  expect batter.charged("al", monday) == 6 and batter.agreement() == :settled
}

test "a different report after a ruling reopens the dispute, unless it has the ruling's count" {
  (pitches, charged, agreement) =
    each<(Pitches, Int, Agreement)>((2, 6, :disputed), (6, 6, :settled), (9, 9, :disputed))
  var batter = settled()
  batter.set_report(:home, done([entry("al", pitches)]))
  expect batter.charged("al", monday) == charged and batter.agreement() == agreement
}

test "a ruling outlasts the reports" {
  var batter = settled()
  for side in Side.all { batter.set_report(side, none) }

  expect batter.charged("al", monday) == 6 and batter.agreement() == :settled
}

test "a pitcher is facing a batter only if no book says otherwise" {
  open = under_way([entry("al", 2)])
  expect reported_as(open, none).is_facing("al", monday)
  expect reported_as(open, under_way([entry("al", 3)])).is_facing("al", monday)
  expect not reported_as(open, none).is_facing("al", tuesday)
  expect not reported_as(open, done([entry("al", 2)])).is_facing("al", monday)
  expect not reported_as(open, under_way([entry("al", 2), entry("bo", 1)])).is_facing("al", monday)
  expect not reported_as(none, none).is_facing("al", monday)
}

test "a report takes back what it lowers, drops or reopens, even if that was overruled" {
  last = done([entry("al", 5), entry("bo", 0)])
  var batter = reported_as(last, done([entry("al", 9)]))
  if each(false, true) {
    batter.settle(Ruling { account: done([entry("al", 2)]), note: "" })
  }

  expect not batter.would_take_back(:home, last)
  expect not batter.would_take_back(:home, done([entry("bo", 1), entry("al", 2), entry("al", 3)]))
  expect batter.would_take_back(:home, done([entry("al", 4), entry("bo", 9)]))
  expect batter.would_take_back(:home, done([entry("al", 5, tuesday), entry("bo", 0)]))
  expect batter.would_take_back(:home, done([entry("al", 5)]))
  expect batter.would_take_back(:home, under_way(last.throws))
  expect batter.would_take_back(:home, none)
}

test "a count stays overruled only until its scorer changes it, even back again" {
  var batter = settled()
  batter.set_report(:away, done([entry("al", 3), entry("al", 4), entry("bo", 1)]))
  expect batter.charged("al", monday) == 6 and batter.charged("bo", monday) == 1
  batter.set_report(:away, under_way([entry("al", 7)]))
  expect batter.charged("al", monday) == 6 and batter.agreement() == :settled

  batter.set_report(:away, each<Account?>(none, done([entry("al", 8)])))
  batter.set_report(:away, done([entry("al", 7)]))
  expect batter.charged("al", monday) == 7 and batter.agreement() == :disputed
}

test "a ruling that names another pitcher stands in for the count that a book left out" {
  var batter = reported_as(under_way([entry("al", 7)]), none)
  batter.settle(Ruling { account: under_way([entry("bo", 7)]), note: "" })
  finished = each(false, true)
  batter.set_report(:home, Account { throws: [entry("al", 3), entry("al", 4)], finished })
  expect batter.charged("al", monday) == 0 and batter.agreement() == :settled
  expect batter.is_facing("bo", monday) == not finished
}

test "a reliever whose count was overruled is still facing the batter if an earlier one changes" {
  var batter = reported_as(under_way([entry("al", 3), entry("bo", 2)]), none)
  batter.settle(Ruling { account: under_way([entry("al", 3), entry("bo", 3)]), note: "" })
  batter.set_report(:home, under_way([entry("al", 4), entry("bo", 2)]))
  expect batter.is_facing("bo", monday) and not batter.is_facing("al", monday)
}

test "an account is merely behind only if it lacks him, and all that it has comes before him" {
  (al, bo, cy, di) = (entry("al", 2), entry("bo", 2), entry("cy", 1), entry("di", 1))
  (ahead, behind, is_facing) = each<(ThrowsInOrder, ThrowsInOrder, Bool)>(
    ([bo, cy, al], [bo], true),
    ([bo, cy, al], [cy, entry("bo", 9)], true),
    ([al, bo, al], [bo], true),
    ([bo, cy, al], [bo, di], false),
    ([bo, al], [entry("bo", 2, tuesday)], false),
    ([bo, al, cy], [bo], false),
    ([al, bo, al], [al, bo], false),
  )

  for batter in [
    reported_as(under_way(ahead), under_way(behind)),
    reported_as(under_way(behind), under_way(ahead)),
  ] {
    expect batter.is_facing("al", monday) == is_facing
  }

  expect not reported_as(under_way(ahead), done(behind)).is_facing("al", monday)
}

test "an account isn't behind one in which his count is overruled" {
  var batter = reported_as(under_way([entry("bo", 2), entry("al", 2)]), none)
  batter.settle(Ruling { account: under_way([entry("al", 4)]), note: "" })
  batter.set_report(:away, under_way([entry("bo", 3)]))
  expect not batter.is_facing("al", monday)

  batter.set_report(:home, under_way([entry("bo", 2), entry("al", 3)]))
  expect batter.is_facing("al", monday)
}

test "a void isn't merely behind, even if it's unfinished" {
  var batter = reported_as(under_way([entry("bo", 2)]), none)
  batter.settle(Ruling { account: Account { throws: [], finished: each(false, true) }, note: "" })
  batter.set_report(:home, under_way([entry("bo", 2), entry("al", 2)]))
  expect batter.charged("al", monday) == 2 and not batter.is_facing("al", monday)
}

// ## Against what really happened

// A new pitcher, a new date or both begin with one pitch. A scorer or an official gives the truth
// so far, so an account lags until its author speaks again.
type Event = pitch | relief | resumption | both | finish | report(Side) | ruling
type Events = List<Event> where it.size <= 30

fn Account.play(edit self, event: Event) {
  if @finished { return }
  at = @throws.size - 1
  (last, reliever) = (@throws[at], "reliever-{at}")
  next_date = last.date.plus_days(1) else panic("it's in March")
  match event {
    :pitch => @throws[at].pitches += 1
    :relief if at < 7 => @throws.push(entry(reliever, 1, last.date))
    :resumption if at < 7 => @throws.push(entry(last.pitcher, 1, next_date))
    :both if at < 7 => @throws.push(entry(reliever, 1, next_date))
    :finish => @finished = true
    else => {}
  }
}

test "however true accounts lag, an open batter is faced by whoever threw the last pitch in any" (
  events: Events,
) {
  var truth = under_way([entry("al", 1)]), told = under_way([]), batter = Batter {}
  for event in events {
    match event {
      :report(side) => batter.set_report(side, truth)
      :ruling => batter.settle(Ruling { account: truth, note: "" })
      else => truth.play(event)
    }

    if event is :report(_) | :ruling { told = truth }
    for at, it in truth.throws {
      expect batter.is_facing(it.pitcher, it.date)
        == (not told.finished and at == told.throws.size - 1)
    }
  }
}
