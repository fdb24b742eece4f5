// What a ruling does to the scorers' reports, and for how long.
part of batter

pub data Ruling is Json { account: Account, note: Note }

// One of an account's counts, which is all that a pitcher threw to the batter on one date.
pub data CountId { pitcher: Id, date: Date }

// A ruling overrules only the counts that the official saw. A new or changed one stands, or pitches
// that were thrown after the ruling, as when a suspended game resumes, would be lost.
pub data Report {
  account: Account,
  // Whether it's just as it was at the ruling. None of it stands then, not even `finished`.
  predates_ruling: Bool = false,
  // If it has changed since the ruling, the counts that haven't. One that it left out was 0.
  still_overruled: List<CountId> = [],
}

// Saved data has that field's old name.
pub Report is store.Row { predates_ruling as "overruled" }

pub fn Report.is_overruled(self, pitcher: Str, date: Date) -> Bool {
  claim result == is_set_aside(self, pitcher, date)

  @predates_ruling or @still_overruled.any(it => it.pitcher == pitcher and it.date == date)
}

// Its account, without the counts that are overruled.
fn Report.standing(self) -> Account {
  claim every pitcher: Text, date: Date {
    pitches_in(result, pitcher, date) == reported(self, pitcher, date)
  }

  if not @predates_ruling and @still_overruled.is_empty() { return @account }
  throws = @account.throws.filter(it => not @is_overruled(it.pitcher, it.date))
  Account { ..@account, throws }
}

fn Report.disputes(self, ruled: Account) -> Bool {
  claim result == any pitcher: Text, date: Date {
    not is_set_aside(self, pitcher, date)
      and pitches_in(@account, pitcher, date) != pitches_in(ruled, pitcher, date)
  }

  (@account.throws + ruled.throws).any(it => {
    not @is_overruled(it.pitcher, it.date)
      and @account.pitches(it.pitcher, it.date) != ruled.pitches(it.pitcher, it.date)
  })
}

pub fn Batter.settle(edit self, take ruling: Ruling) {
  claim every pitcher: Text, date: Date {
    highest_count(self, pitcher, date) == pitches_in((old ruling).account, pitcher, date)
  }

  @home = @home.map(report => Report {
    account: report.account,
    predates_ruling: true,
    still_overruled: [],
  })

  @away = @away.map(report => Report {
    account: report.account,
    predates_ruling: true,
    still_overruled: [],
  })

  @ruling = ruling
}

// Returns the side's overruled counts that a new account leaves as they were.
fn Batter.still_overruled(self, side: Side, account: Account) -> List<CountId> {
  claim every pitcher: Text, date: Date {
    (any it in result { it.pitcher == pitcher and it.date == date })
      == (@report_of(side) is some(last)
        and is_set_aside(last, pitcher, date)
        and pitches_in(account, pitcher, date) == pitches_in(last.account, pitcher, date)
        and (last.account.names(pitcher, date) or @ruling?.account.names(pitcher, date) == true))
  }

  last = @report_of(side) else return []
  (last.account.throws + (@ruling?.account.throws else []))
    .filter(it => {
      last.is_overruled(it.pitcher, it.date)
        and account.pitches(it.pitcher, it.date) == last.account.pitches(it.pitcher, it.date)
    })
    .map(it => CountId { pitcher: it.pitcher, date: it.date })
}

// Whether a side's new report has just those counts overruled that were, and that it didn't change.
// `State.rules` asks this of every change.
pub fn keeps_overruling(last: Report, report: Report, ruling: Ruling?) -> Bool {
  report.still_overruled.all(it => stays_overruled(last, report, it.pitcher, it.date))
    and (last.account.throws + (ruling?.account.throws else [])).all(it => {
      report.is_overruled(it.pitcher, it.date)
        or not stays_overruled(last, report, it.pitcher, it.date)
    })
}

fn stays_overruled(last: Report, report: Report, pitcher: Str, date: Date) -> Bool {
  last.is_overruled(pitcher, date)
    and last.account.pitches(pitcher, date) == report.account.pitches(pitcher, date)
}

// ## The rules as the claims state them

spec fn is_set_aside(report: Report, pitcher: Str, date: Date) -> Bool {
  report.predates_ruling
    or any it in report.still_overruled { it.pitcher == pitcher and it.date == date }
}

spec fn reported(report: Report?, pitcher: Str, date: Date) -> Int {
  if report is some(it) and not is_set_aside(it, pitcher, date) {
    pitches_in(it.account, pitcher, date)
  } else {
    0
  }
}

spec fn Batter.has_overruled_counts(self) -> Bool {
  @any_report(it => it.predates_ruling or it.still_overruled.size > 0)
}

// ## The harm that must never happen

// A new or changed count is charged at once, and is disputed if a ruling has another.
pub proof fn no_changed_count_is_hidden(
  batter: Batter,
  side: Side,
  account: Account,
  pitcher: Str,
  date: Date,
) {
  spec count = pitches_in(account, pitcher, date)
  spec after = after_report(batter, side, account)

  require not (batter.report_of(side) is some(last)
    and pitches_in(last.account, pitcher, date) == count)

  claim after.charged(pitcher, date) >= count
  claim if batter.ruling is some(ruling) and pitches_in(ruling.account, pitcher, date) != count {
    after.agreement() is :disputed
  }
}

// Whatever else a report changes, a count that it repeats is charged as before. If it repeats them
// all, and adds none, a settled batter stays settled and a voided one stays void.
pub proof fn a_ruling_holds(batter: Batter, side: Side, last: Account, account: Account) {
  require batter.report_of(side)?.account == last

  spec after = after_report(batter, side, account)
  claim every pitcher: Text, date: Date {
    if pitches_in(account, pitcher, date) == pitches_in(last, pitcher, date) {
      highest_count(after, pitcher, date) == highest_count(batter, pitcher, date)
    }
  }

  claim if not differ(account, last) { after.agreement() == batter.agreement() }
  claim if not differ(account, last)
      and every throws in account.throws { last.names(throws.pitcher, throws.date) } {
    batter.came_to_bat() or not after.came_to_bat()
  }

  if batter.report_of(side) is some(was)
      and after.report_of(side) is some(now)
      and not differ(account, last) {
    prove every pitcher: Text, date: Date {
      after.count_in(now, pitcher, date) == batter.count_in(was, pitcher, date)
    }

    prove after.is_in_dispute() == batter.is_in_dispute()
    prove every throws in last.throws {
      is_set_aside(now, throws.pitcher, throws.date)
        == is_set_aside(was, throws.pitcher, throws.date)
    }
  }
}

fn after_ruling(take batter: Batter, ruling: Ruling) -> Batter {
  batter.settle(ruling)
  batter
}
