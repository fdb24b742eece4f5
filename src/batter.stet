// Reconciles the two teams' accounts of one batter.
import json { Json }
import time { Date }
import ./names { Id, Note }

pub type Side = home | away
pub Side is Json

pub type Pitches = Int where 0 <= it <= 99

// Pitches that one pitcher threw to the batter on one date.
pub data Throws is Json { pitcher: Id, date: Date, pitches: Pitches }

// Usually there's one. A change of pitcher or a suspension in the middle of the batter adds
// another.
pub type ThrowsInOrder = List<Throws> where it.size <= 8, "must have at most 8 entries"

// What a scorer or an official says happened.
pub data Account is Json { throws: ThrowsInOrder, finished: Bool }

pub fn Account.pitches(self, pitcher: Str, date: Date) -> Int {
  claim result == pitches_in(self, pitcher, date)
  claim result >= 0

  @throws.sum(throws => if throws.pitcher == pitcher and throws.date == date {
    Int(throws.pitches)
  } else {
    0
  })
}

fn Account.has_same_counts(self, other: Account) -> Bool {
  claim result == not differ(self, other)

  (@throws + other.throws).all(throws => {
    @pitches(throws.pitcher, throws.date) == other.pitches(throws.pitcher, throws.date)
  })
}

// Whether this lowers or drops one of the earlier account's counts, or reopens its batter. Dropping
// a count of 0 matters too, since an intentional walk shows that play has moved on.
fn Account.takes_back(self, earlier: Account) -> Bool {
  claim result == not keeps_all_of(self, earlier)

  (earlier.finished and not @finished) or earlier.throws.any(was => {
    @pitches(was.pitcher, was.date) < earlier.pitches(was.pitcher, was.date)
      or not @throws.any(now => now.pitcher == was.pitcher and now.date == was.date)
  })
}

// A ruling overrules only the reports that the official saw. A later one counts again, or pitches
// that were thrown after the ruling, as when a suspended game resumes, would be lost.
pub data Report is Json { account: Account, overruled: Bool = false }

pub data Ruling is Json { account: Account, note: Note }

pub data Batter { home: Report? = none, away: Report? = none, ruling: Ruling? = none }

pub type Agreement = agreed | one_sided | disputed | settled
pub Agreement is Json

pub fn Batter.report_of(self, side: Side) -> Report? {
  claim result == if side is :home { @home } else { @away }

  match side {
    :home => @home
    :away => @away
  }
}

// The accounts that decide the count.
pub fn Batter.standing(self) -> List<Account> {
  var accounts = List<Account>()
  if @home is some(report) and not report.overruled { accounts.push(report.account) }
  if @away is some(report) and not report.overruled { accounts.push(report.account) }
  if @ruling is some(ruling) { accounts.push(ruling.account) }
  accounts
}

// Each pitcher and date that any account names, including one that was overruled.
pub fn Batter.pitchers(self) -> Set<(Text, Date)> {
  var named = Set<(Text, Date)>()
  for account in [@home?.account, @away?.account, @ruling?.account] {
    for throws in (account else continue).throws { named.add((throws.pitcher, throws.date)) }
  }

  named
}

// Returns what the pitcher is charged for this batter on that date. If the accounts disagree on who
// threw, or when, each one that's named is charged.
pub fn Batter.charged(self, pitcher: Str, date: Date) -> Int {
  claim result == highest_count(self, pitcher, date)

  @standing().map(account => account.pitches(pitcher, date)).max() else 0
}

pub fn Batter.agreement(self) -> Agreement {
  claim (result is :disputed) == @is_in_dispute()
  claim (result is :settled) == (not @is_in_dispute() and @ruling is not none)
  claim (result is :agreed) == (not @is_in_dispute() and @ruling is none and @is_in_both_books())

  accounts = @standing()
  if accounts.any(account => not account.has_same_counts(accounts[0])) { return :disputed }
  if @ruling is not none { return :settled }
  if accounts.size == 2 { :agreed } else { :one_sided }
}

pub fn Batter.needs_ruling(self) -> Bool { @agreement() is :one_sided | :disputed }

// Whether an official has ruled that there was no such batter.
pub fn Batter.is_void(self) -> Bool {
  claim result == not @came_to_bat()

  @standing().all(account => account.throws.is_empty())
}

// Whether any account that stands has him at the plate on that date.
pub fn Batter.has_throws_on(self, date: Date) -> Bool {
  claim result == @batted_on(date)

  @standing().any(account => account.throws.any(throws => throws.date == date))
}

// Whether every account that stands has this pitcher in the middle of the batter on that date.
pub fn Batter.is_facing(self, pitcher: Str, date: Date) -> Bool {
  claim result == @is_left_open_by(pitcher, date)

  accounts = @standing()
  not accounts.is_empty() and accounts.all(account => {
    not account.finished
      and account.throws.last() is some(last)
      and last.pitcher == pitcher
      and last.date == date
  })
}

// Whether that report, or a withdrawal if `account` is none, would take back any of the side's
// last.
pub fn Batter.would_take_back(self, side: Side, account: Account?) -> Bool {
  claim result == @loses_by(side, account)

  last = @report_of(side) else return false
  (account else return true).takes_back(last.account)
}

// Replaces one side's report, or withdraws it if `account` is none.
pub fn Batter.set_report(edit self, side: Side, account: Account?) {
  claim @report_of(side)?.account == account
  claim @ruling == old @ruling
  claim if side is :home { @away == old @away } else { @home == old @home }

  // Sending the same report again doesn't reopen a dispute.
  if @report_of(side)?.account == account { return }
  report = account.map(said => Report { account: said })
  match side {
    :home => @home = report
    :away => @away = report
  }
}

pub fn Batter.settle(edit self, take ruling: Ruling) {
  claim every pitcher: Text, date: Date {
    highest_count(self, pitcher, date) == pitches_in((old ruling).account, pitcher, date)
  }

  if edit @home is some(report) { report.overruled = true }
  if edit @away is some(report) { report.overruled = true }
  @ruling = ruling
}

// ## The rules as the claims state them

spec fn pitches_in(account: Account, pitcher: Str, date: Date) -> Int {
  account.throws.sum(throws => if throws.pitcher == pitcher and throws.date == date {
    Int(throws.pitches)
  } else {
    0
  })
}

spec fn reported(report: Report?, pitcher: Str, date: Date) -> Int {
  if report is some(it) and not it.overruled { pitches_in(it.account, pitcher, date) } else { 0 }
}

// Whether that's true of any account that stands.
spec fn Batter.any_account(self, test: fn(Account) -> Bool) -> Bool {
  (@home is some(home) and not home.overruled and test(home.account))
    or (@away is some(away) and not away.overruled and test(away.account))
    or (@ruling is some(ruling) and test(ruling.account))
}

spec fn differ(one: Account, other: Account) -> Bool {
  any pitcher: Text, date: Date {
    pitches_in(one, pitcher, date) != pitches_in(other, pitcher, date)
  }
}

spec fn keeps_all_of(later: Account, earlier: Account) -> Bool {
  (later.finished or not earlier.finished) and every pitcher: Text, date: Date {
    pitches_in(later, pitcher, date) >= pitches_in(earlier, pitcher, date)
      and (later.names(pitcher, date) or not earlier.names(pitcher, date))
  }
}

// Whether the side's book would lose something, if its report were replaced or withdrawn.
pub spec fn Batter.loses_by(self, side: Side, account: Account?) -> Bool {
  @report_of(side) is some(last)
    and not (account is some(later) and keeps_all_of(later, last.account))
}

pub spec fn Batter.is_finished(self) -> Bool { @any_account(account => account.finished) }

spec fn Batter.is_in_dispute(self) -> Bool {
  @any_account(one => @any_account(other => differ(one, other)))
}

spec fn Batter.is_in_both_books(self) -> Bool {
  @home?.overruled == false and @away?.overruled == false
}

pub spec fn Account.names(self, pitcher: Str, date: Date) -> Bool {
  any throws in @throws { throws.pitcher == pitcher and throws.date == date }
}

pub spec fn Batter.names(self, pitcher: Str, date: Date) -> Bool {
  @any_account(account => account.names(pitcher, date))
}

pub spec fn Batter.came_to_bat(self) -> Bool { @any_account(account => account.throws.size > 0) }

pub spec fn Batter.batted_on(self, date: Date) -> Bool {
  @any_account(account => any throws in account.throws { throws.date == date })
}

// Whether he pitched to this batter on that date, and no account that stands says that it's over.
pub spec fn Batter.is_left_open_by(self, pitcher: Str, date: Date) -> Bool {
  @names(pitcher, date) and not @any_account(account => is_over_for(account, pitcher, date))
}

// Whether the batter was finished or voided, or went on to another pitcher or date.
spec fn is_over_for(account: Account, pitcher: Str, date: Date) -> Bool {
  if account.finished or account.throws.size == 0 { return true }
  last = account.throws[account.throws.size - 1]
  last.pitcher != pitcher or last.date != date
}

pub spec fn highest_count(batter: Batter, pitcher: Str, date: Date) -> Int {
  claim result >= 0
  claim result == 0 or batter.names(pitcher, date)

  ruled = if batter.ruling is some(ruling) { pitches_in(ruling.account, pitcher, date) } else { 0 }
  max(max(reported(batter.home, pitcher, date), reported(batter.away, pitcher, date)), ruled)
}

// ## The harm that must never happen

// Nothing that one side's scorer sends takes a pitcher below the other book's count, or a ruling's.
pub proof fn no_scorer_hides_pitches(
  batter: Batter,
  side: Side,
  account: Account?,
  pitcher: Str,
  date: Date,
) {
  claim after_report(batter, side, account).charged(pitcher, date)
    >= reported(if side is :home { batter.away } else { batter.home }, pitcher, date)
  claim if batter.ruling is some(ruling) {
    after_report(batter, side, account).charged(pitcher, date)
      >= pitches_in(ruling.account, pitcher, date)
  }
}

// A new report always counts, even if there has been a ruling.
pub proof fn no_new_report_is_ignored(
  batter: Batter,
  side: Side,
  account: Account,
  pitcher: Str,
  date: Date,
) {
  claim if batter.report_of(side)?.account != account {
    after_report(batter, side, account).charged(pitcher, date) >= pitches_in(account, pitcher, date)
  }
}

// Whatever else a report changes, a count that it repeats is charged as before. If it repeats them
// all, and adds none, a settled batter stays settled and a voided one stays void.
pub proof fn a_ruling_holds(batter: Batter, side: Side, last: Account, account: Account) {
  require batter.report_of(side)?.account == last

  spec after = after_report(batter, side, account)
  claim every pitcher: Text, date: Date {
    if pitches_in(account, pitcher, date) == pitches_in(last, pitcher, date) {
      highest_count(after, pitcher, date) == highest_count(batter, pitcher, date)
    }
  }

  claim if not differ(account, last) { after.agreement() == batter.agreement() }
  claim if not differ(account, last)
      and every throws in account.throws { last.names(throws.pitcher, throws.date) } {
    batter.came_to_bat() or not after.came_to_bat()
  }
}

// A report, a withdrawal or a ruling that's sent twice counts once, and a ruling isn't undone by a
// repeat of the report that it overruled.
pub proof fn a_repeat_changes_nothing(
  batter: Batter,
  side: Side,
  account: Account?,
  ruling: Ruling,
) {
  spec sent = after_report(batter, side, account)
  claim after_report(sent, side, account) == sent
  claim after_ruling(after_ruling(batter, ruling), ruling) == after_ruling(batter, ruling)
  claim after_report(after_ruling(sent, ruling), side, account) == after_ruling(sent, ruling)
}

fn after_report(take batter: Batter, side: Side, account: Account?) -> Batter {
  batter.set_report(side, account)
  batter
}

fn after_ruling(take batter: Batter, ruling: Ruling) -> Batter {
  batter.settle(ruling)
  batter
}
