// Reconciles the two teams' accounts of one batter.
import json { Json }
import time { Date }
import ./names { Id, Note }

pub type Side = home | away
pub Side is Json

pub fn Side.other(self) -> Side {
  if self is :home { :away } else { :home }
}

pub type Pitches = Int where 0 <= it <= 99

// Pitches that one pitcher threw to the batter on one date.
pub data Throws is Json { pitcher: Id, date: Date, pitches: Pitches }

fn Throws.is_by(self, pitcher: Str, date: Date) -> Bool { @pitcher == pitcher and @date == date }

// Usually there's one. A change of pitcher or a suspension in the middle of the batter adds
// another.
pub type ThrowsInOrder = List<Throws> where it.size <= 8, "must have at most 8 entries"

// What a scorer or an official says happened.
pub data Account is Json { throws: ThrowsInOrder, finished: Bool }

pub fn Account.pitches(self, pitcher: Str, date: Date) -> Int {
  claim result == pitches_in(self, pitcher, date)
  claim result >= 0

  @throws.sum(throws => if throws.pitcher == pitcher and throws.date == date {
    Int(throws.pitches)
  } else {
    0
  })
}

fn Account.has_same_counts(self, other: Account) -> Bool {
  claim result == not differ(self, other)

  (@throws + other.throws).all(throws => {
    @pitches(throws.pitcher, throws.date) == other.pitches(throws.pitcher, throws.date)
  })
}

// Whether this lowers or drops one of the earlier account's counts, or reopens its batter. Dropping
// a count of 0 matters too, since an intentional walk shows that play has moved on.
fn Account.takes_back(self, earlier: Account) -> Bool {
  claim result == not keeps_all_of(self, earlier)

  (earlier.finished and not @finished) or earlier.throws.any(was => {
    @pitches(was.pitcher, was.date) < earlier.pitches(was.pitcher, was.date)
      or not @throws.any(now => now.is_by(was.pitcher, was.date))
  })
}

// Whether each of the other account's entries, by pitcher and date, comes before that pitcher's
// last in this one.
fn Account.leads(self, other: Account, pitcher: Str, date: Date) -> Bool {
  claim result == has_him_after(self, other, pitcher, date)

  his = @throws.find_last_where(it => it.is_by(pitcher, date)) else return false
  other.throws.all(earlier => @throws[..his].any(it => it.is_by(earlier.pitcher, earlier.date)))
}

// One of an account's counts, which is all that a pitcher threw to the batter on one date.
pub data CountId { pitcher: Id, date: Date }

// A ruling overrules only the counts that the official saw. A new or changed one stands, or pitches
// that were thrown after the ruling, as when a suspended game resumes, would be lost.
pub data Report {
  account: Account,
  // Whether it's just as it was at the ruling. None of it stands then, not even `finished`.
  overruled: Bool = false,
  // If it has changed since the ruling, the counts that haven't. One that it left out was 0.
  still_overruled: List<CountId> = [],
}

pub fn Report.is_overruled(self, pitcher: Str, date: Date) -> Bool {
  claim result == is_set_aside(self, pitcher, date)

  @overruled or @still_overruled.any(it => it.pitcher == pitcher and it.date == date)
}

// Its account, without the counts that are overruled.
fn Report.standing(self) -> Account {
  claim every pitcher: Text, date: Date {
    pitches_in(result, pitcher, date) == reported(self, pitcher, date)
  }

  if not @overruled and @still_overruled.is_empty() { return @account }
  throws = @account.throws.filter(it => not @is_overruled(it.pitcher, it.date))
  Account { ..@account, throws }
}

fn Report.disputes(self, ruled: Account) -> Bool {
  claim result == any pitcher: Text, date: Date {
    not is_set_aside(self, pitcher, date)
      and pitches_in(@account, pitcher, date) != pitches_in(ruled, pitcher, date)
  }

  (@account.throws + ruled.throws).any(it => {
    not @is_overruled(it.pitcher, it.date)
      and @account.pitches(it.pitcher, it.date) != ruled.pitches(it.pitcher, it.date)
  })
}

// Whether it says that the batter is finished, or has gone on to a count that stands for another
// pitcher or date.
fn Report.ends(self, pitcher: Str, date: Date) -> Bool {
  claim result == is_ended_by(self, pitcher, date)

  if @overruled { return false }
  last = @account.throws.last_where(
    it => it.is_by(pitcher, date) or not @is_overruled(it.pitcher, it.date)
  )
  @account.finished or (last is some(throws) and not throws.is_by(pitcher, date))
}

pub data Ruling is Json { account: Account, note: Note }

pub data Batter { home: Report? = none, away: Report? = none, ruling: Ruling? = none }

pub type Agreement = agreed | one_sided | disputed | settled
pub Agreement is Json

pub fn Batter.report_of(self, side: Side) -> Report? {
  claim result == if side is :home { @home } else { @away }

  match side {
    :home => @home
    :away => @away
  }
}

pub fn Batter.account_of(self, side: Side) -> Account? { @report_of(side)?.account }

// The accounts that decide the charge, without their overruled counts.
pub fn Batter.standing(self) -> List<Account> {
  var accounts = List<Account>()
  if @home is some(report) and not report.overruled { accounts.push(report.standing()) }
  if @away is some(report) and not report.overruled { accounts.push(report.standing()) }
  if @ruling is some(ruling) { accounts.push(ruling.account) }
  accounts
}

// Each pitcher and date that any account names, including one that was overruled.
pub fn Batter.pitchers(self) -> Set<(Text, Date)> {
  var named = Set<(Text, Date)>()
  for account in [@home?.account, @away?.account, @ruling?.account] {
    for throws in (account else continue).throws { named.add((throws.pitcher, throws.date)) }
  }

  named
}

// Returns what the pitcher is charged for this batter on that date. If the accounts disagree on who
// threw, or when, each one that's named is charged.
pub fn Batter.charged(self, pitcher: Str, date: Date) -> Int {
  claim result == highest_count(self, pitcher, date)

  @standing().map(account => account.pitches(pitcher, date)).max() else 0
}

pub fn Batter.agreement(self) -> Agreement {
  claim (result is :disputed) == @is_in_dispute()
  claim (result is :settled) == (not @is_in_dispute() and @ruling is not none)
  claim (result is :agreed) == (not @is_in_dispute() and @ruling is none and @is_in_both_books())

  if @ruling is some(ruling) {
    if @home is some(report) and report.disputes(ruling.account) { return :disputed }
    if @away is some(report) and report.disputes(ruling.account) { return :disputed }
    return :settled
  }

  (some(home), some(away)) = (@home, @away) else return :one_sided
  if home.account.has_same_counts(away.account) { :agreed } else { :disputed }
}

pub fn Batter.needs_ruling(self) -> Bool { @agreement() is :one_sided | :disputed }

// Whether an official has ruled that there was no such batter.
pub fn Batter.is_void(self) -> Bool {
  claim result == not @came_to_bat()

  @standing().all(account => account.throws.is_empty())
}

// Whether any account that stands has him at the plate on that date.
pub fn Batter.has_throws_on(self, date: Date) -> Bool {
  claim result == @batted_on(date)

  @standing().any(account => account.throws.any(throws => throws.date == date))
}

// Whether this pitcher is in the middle of the batter on that date, and nothing that stands says
// otherwise.
pub fn Batter.is_facing(self, pitcher: Str, date: Date) -> Bool {
  claim result == @is_left_open_by(pitcher, date)

  if @is_ended_in(:home, pitcher, date) or @is_ended_in(:away, pitcher, date) { return false }
  if @ruling?.account is some(ruled) and not @is_behind(ruled, pitcher, date) {
    return not ruled.finished and ruled.throws.last() is some(last) and last.is_by(pitcher, date)
  }

  @standing().any(account => account.throws.any(throws => throws.is_by(pitcher, date)))
}

fn Batter.is_ended_in(self, side: Side, pitcher: Str, date: Date) -> Bool {
  report = @report_of(side) else return false
  report.ends(pitcher, date) and not @is_behind(report.account, pitcher, date)
}

// Whether the account just hasn't got as far as that pitcher and date. An empty one is a void.
fn Batter.is_behind(self, account: Account, pitcher: Str, date: Date) -> Bool {
  claim result == @is_merely_behind(account, pitcher, date)

  if account.finished or account.throws.is_empty() { return false }
  if account.throws.any(it => it.is_by(pitcher, date)) { return false }

  // Only his own count has to stand, since an overruled one still shows who came before him.
  @ruling?.account.leads(account, pitcher, date) == true or Side.all.any(side => {
    @report_of(side) is some(report)
      and not report.is_overruled(pitcher, date)
      and report.account.leads(account, pitcher, date)
  })
}

// Whether that report, or a withdrawal if `account` is none, would take back any of the side's
// last.
pub fn Batter.would_take_back(self, side: Side, account: Account?) -> Bool {
  claim result == @loses_by(side, account)

  last = @report_of(side) else return false
  (account else return true).takes_back(last.account)
}

// Replaces one side's report, or withdraws it if `account` is none.
pub fn Batter.set_report(edit self, side: Side, account: Account?) {
  claim @report_of(side)?.account == account
  claim @ruling == old @ruling
  claim if side is :home { @away == old @away } else { @home == old @home }
  claim if (old self).report_of(side) is some(last) and @report_of(side) is some(report) {
    report == last or keeps_overruling(last, report, @ruling)
  }

  // Sending the same report again doesn't reopen a dispute.
  if @report_of(side)?.account == account { return }
  report =
    account.map(said => Report { account: said, still_overruled: @still_overruled(side, said) })
  match side {
    :home => @home = report
    :away => @away = report
  }
}

// Returns the batter once that side has copied the other book, just as if its scorer had sent that
// account.
pub fn Batter.adopted_by(take self, side: Side) -> Batter {
  claim result == after_report(old self, side, (old self).report_against(side)?.account)
  claim result.ruling == old @ruling
    and result.report_against(side) == (old self).report_against(side)
  claim if result.report_of(side) is some(report) and (old self).report_of(side) != report {
    not report.overruled and match (old self).report_of(side) {
      some(last) => last.account != report.account and keeps_overruling(last, report, old @ruling)
      none => report.still_overruled.is_empty()
    }
  }

  @set_report(side, @account_of(side.other()))
  self
}

// Returns the side's overruled counts that a new account leaves as they were.
fn Batter.still_overruled(self, side: Side, account: Account) -> List<CountId> {
  claim every pitcher: Text, date: Date {
    (any it in result { it.pitcher == pitcher and it.date == date })
      == (@report_of(side) is some(last)
        and is_set_aside(last, pitcher, date)
        and pitches_in(account, pitcher, date) == pitches_in(last.account, pitcher, date)
        and (last.account.names(pitcher, date) or @ruling?.account.names(pitcher, date) == true))
  }

  last = @report_of(side) else return []
  (last.account.throws + (@ruling?.account.throws else []))
    .filter(it => {
      last.is_overruled(it.pitcher, it.date)
        and account.pitches(it.pitcher, it.date) == last.account.pitches(it.pitcher, it.date)
    })
    .map(it => CountId { pitcher: it.pitcher, date: it.date })
}

pub fn Batter.settle(edit self, take ruling: Ruling) {
  claim every pitcher: Text, date: Date {
    highest_count(self, pitcher, date) == pitches_in((old ruling).account, pitcher, date)
  }

  @home =
    @home.map(report => Report { account: report.account, overruled: true, still_overruled: [] })
  @away =
    @away.map(report => Report { account: report.account, overruled: true, still_overruled: [] })
  @ruling = ruling
}

// Whether a side's new report has just those counts overruled that were, and that it didn't change.
// `State.rules` asks this of every change.
pub fn keeps_overruling(last: Report, report: Report, ruling: Ruling?) -> Bool {
  report.still_overruled.all(it => stays_overruled(last, report, it.pitcher, it.date))
    and (last.account.throws + (ruling?.account.throws else [])).all(it => {
      report.is_overruled(it.pitcher, it.date)
        or not stays_overruled(last, report, it.pitcher, it.date)
    })
}

fn stays_overruled(last: Report, report: Report, pitcher: Str, date: Date) -> Bool {
  last.is_overruled(pitcher, date)
    and last.account.pitches(pitcher, date) == report.account.pitches(pitcher, date)
}

// ## The rules as the claims state them

spec fn pitches_in(account: Account, pitcher: Str, date: Date) -> Int {
  account.throws.sum(throws => if throws.pitcher == pitcher and throws.date == date {
    Int(throws.pitches)
  } else {
    0
  })
}

spec fn is_set_aside(report: Report, pitcher: Str, date: Date) -> Bool {
  report.overruled or any it in report.still_overruled { it.pitcher == pitcher and it.date == date }
}

spec fn reported(report: Report?, pitcher: Str, date: Date) -> Int {
  if report is some(it) and not is_set_aside(it, pitcher, date) {
    pitches_in(it.account, pitcher, date)
  } else {
    0
  }
}

spec fn Batter.any_report(self, test: fn(Report) -> Bool) -> Bool {
  (@home is some(home) and test(home)) or (@away is some(away) and test(away))
}

// Whether that's true of any entry that stands, in a report or the ruling.
spec fn Batter.any_throws(self, test: fn(Throws) -> Bool) -> Bool {
  @any_report(report => any throws in report.account.throws {
    not is_set_aside(report, throws.pitcher, throws.date) and test(throws)
  }) or (@ruling is some(ruling) and any throws in ruling.account.throws { test(throws) })
}

spec fn differ(one: Account, other: Account) -> Bool {
  any pitcher: Text, date: Date {
    pitches_in(one, pitcher, date) != pitches_in(other, pitcher, date)
  }
}

spec fn keeps_all_of(later: Account, earlier: Account) -> Bool {
  (later.finished or not earlier.finished) and every pitcher: Text, date: Date {
    pitches_in(later, pitcher, date) >= pitches_in(earlier, pitcher, date)
      and (later.names(pitcher, date) or not earlier.names(pitcher, date))
  }
}

// The report in the book that isn't that side's.
pub spec fn Batter.report_against(self, side: Side) -> Report? {
  if side is :home { @away } else { @home }
}

// Whether the side's book would lose something, if its report were replaced or withdrawn.
pub spec fn Batter.loses_by(self, side: Side, account: Account?) -> Bool {
  @report_of(side) is some(last)
    and not (account is some(later) and keeps_all_of(later, last.account))
}

pub spec fn Batter.is_finished(self) -> Bool {
  @any_report(report => not report.overruled and report.account.finished)
    or @ruling?.account.finished == true
}

// A report's count, or the ruling's if that stands in for it.
spec fn Batter.count_in(self, report: Report, pitcher: Str, date: Date) -> Int {
  if @ruling is some(ruling) and is_set_aside(report, pitcher, date) {
    pitches_in(ruling.account, pitcher, date)
  } else {
    pitches_in(report.account, pitcher, date)
  }
}

spec fn Batter.is_in_dispute(self) -> Bool {
  any pitcher: Text, date: Date {
    @any_report(one => {
      count = @count_in(one, pitcher, date)
      @any_report(other => count != @count_in(other, pitcher, date))
        or (@ruling is some(ruling) and count != pitches_in(ruling.account, pitcher, date))
    })
  }
}

spec fn Batter.is_in_both_books(self) -> Bool { @home is not none and @away is not none }

// Whether he's agreed or settled.
pub spec fn Batter.is_certain(self) -> Bool {
  not @is_in_dispute() and (@ruling is not none or @is_in_both_books())
}

// Whether he's still agreed or settled, with the same counts, if he was before.
pub spec fn Batter.keeps_certain_counts(self, was: Batter) -> Bool {
  not was.is_certain()
    or (@is_certain() and every pitcher: Text, date: Date {
      highest_count(self, pitcher, date) == highest_count(was, pitcher, date)
    })
}

pub spec fn Account.names(self, pitcher: Str, date: Date) -> Bool {
  any throws in @throws { throws.pitcher == pitcher and throws.date == date }
}

pub spec fn Batter.names(self, pitcher: Str, date: Date) -> Bool {
  @any_throws(throws => throws.pitcher == pitcher and throws.date == date)
}

pub spec fn Batter.came_to_bat(self) -> Bool { @any_throws(_ => true) }

pub spec fn Batter.batted_on(self, date: Date) -> Bool {
  @any_throws(throws => throws.date == date)
}

// Whether he pitched to this batter on that date, and no account that stands says that it's over,
// unless that's merely behind.
pub spec fn Batter.is_left_open_by(self, pitcher: Str, date: Date) -> Bool {
  @names(pitcher, date)
    and not @any_report(report => {
      is_ended_by(report, pitcher, date) and not @is_merely_behind(report.account, pitcher, date)
    })
    and not (@ruling is some(ruling)
      and is_over_for(ruling.account, pitcher, date)
      and not @is_merely_behind(ruling.account, pitcher, date))
}

spec fn Batter.is_merely_behind(self, account: Account, pitcher: Str, date: Date) -> Bool {
  not account.finished
    and account.throws.size > 0
    and not account.names(pitcher, date)
    and (@any_report(report => {
      not is_set_aside(report, pitcher, date)
        and has_him_after(report.account, account, pitcher, date)
    }) or (@ruling is some(ruling) and has_him_after(ruling.account, account, pitcher, date)))
}

// Whether `ahead` has an entry of his that comes after one for each pitcher and date in `behind`.
spec fn has_him_after(ahead: Account, behind: Account, pitcher: Str, date: Date) -> Bool {
  throws = ahead.throws
  any his in 0..throws.size {
    throws[his].pitcher == pitcher and throws[his].date == date and every it in behind.throws {
      any at in 0..his {
        throws[at].pitcher == it.pitcher and throws[at].date == it.date
      }
    }
  }
}

// Whether a report that has changed since any ruling calls the batter finished, or has a count that
// stands after the last of this pitcher's on that date.
spec fn is_ended_by(report: Report, pitcher: Str, date: Date) -> Bool {
  throws = report.account.throws
  not report.overruled
    and (report.account.finished or any at in 0..throws.size {
      not is_set_aside(report, throws[at].pitcher, throws[at].date)
        and every later in at..throws.size {
          throws[later].pitcher != pitcher or throws[later].date != date
        }
    })
}

// Whether the batter was finished or voided, or went on to another pitcher or date.
spec fn is_over_for(account: Account, pitcher: Str, date: Date) -> Bool {
  if account.finished or account.throws.size == 0 { return true }
  last = account.throws[account.throws.size - 1]
  last.pitcher != pitcher or last.date != date
}

pub spec fn highest_count(batter: Batter, pitcher: Str, date: Date) -> Int {
  claim result >= 0
  claim result == 0 or batter.names(pitcher, date)

  ruled = if batter.ruling is some(ruling) { pitches_in(ruling.account, pitcher, date) } else { 0 }
  max(max(reported(batter.home, pitcher, date), reported(batter.away, pitcher, date)), ruled)
}

// ## The harm that must never happen

// Nothing that one side's scorer sends takes a pitcher below the other book's count, or a ruling's.
pub proof fn no_scorer_hides_pitches(
  batter: Batter,
  side: Side,
  account: Account?,
  pitcher: Str,
  date: Date,
) {
  claim after_report(batter, side, account).charged(pitcher, date)
    >= reported(if side is :home { batter.away } else { batter.home }, pitcher, date)
  claim if batter.ruling is some(ruling) {
    after_report(batter, side, account).charged(pitcher, date)
      >= pitches_in(ruling.account, pitcher, date)
  }
}

// A new or changed count is charged at once, and is disputed if a ruling has another.
pub proof fn no_changed_count_is_hidden(
  batter: Batter,
  side: Side,
  account: Account,
  pitcher: Str,
  date: Date,
) {
  spec count = pitches_in(account, pitcher, date)
  spec after = after_report(batter, side, account)

  require not (batter.report_of(side) is some(last)
    and pitches_in(last.account, pitcher, date) == count)

  claim after.charged(pitcher, date) >= count
  claim if batter.ruling is some(ruling) and pitches_in(ruling.account, pitcher, date) != count {
    after.agreement() is :disputed
  }
}

// A scorer who marks the batter finished ends him, whatever the ruling says.
pub proof fn a_scorer_can_end_a_batter(
  batter: Batter,
  side: Side,
  account: Account,
  pitcher: Str,
  date: Date,
) {
  require account.finished and batter.report_of(side)?.account != account
  claim not after_report(batter, side, account).is_facing(pitcher, date)
}

// Whatever the other accounts have, nobody goes on pitching to a batter who's finished or voided.
pub proof fn no_ended_batter_is_faced(batter: Batter, pitcher: Str, date: Date) {
  require batter.is_finished() or batter.ruling?.account.throws.size == 0
  claim not batter.is_facing(pitcher, date)
}

// Whatever else a report changes, a count that it repeats is charged as before. If it repeats them
// all, and adds none, a settled batter stays settled and a voided one stays void.
pub proof fn a_ruling_holds(batter: Batter, side: Side, last: Account, account: Account) {
  require batter.report_of(side)?.account == last

  spec after = after_report(batter, side, account)
  claim every pitcher: Text, date: Date {
    if pitches_in(account, pitcher, date) == pitches_in(last, pitcher, date) {
      highest_count(after, pitcher, date) == highest_count(batter, pitcher, date)
    }
  }

  claim if not differ(account, last) { after.agreement() == batter.agreement() }
  claim if not differ(account, last)
      and every throws in account.throws { last.names(throws.pitcher, throws.date) } {
    batter.came_to_bat() or not after.came_to_bat()
  }

  if batter.report_of(side) is some(was)
      and after.report_of(side) is some(now)
      and not differ(account, last) {
    prove every pitcher: Text, date: Date {
      after.count_in(now, pitcher, date) == batter.count_in(was, pitcher, date)
    }

    prove after.is_in_dispute() == batter.is_in_dispute()
    prove every throws in last.throws {
      is_set_aside(now, throws.pitcher, throws.date)
        == is_set_aside(was, throws.pitcher, throws.date)
    }
  }
}

// A report, a withdrawal or a ruling that's sent twice counts once, and a ruling isn't undone by a
// repeat of the report that it overruled.
pub proof fn a_repeat_changes_nothing(
  batter: Batter,
  side: Side,
  account: Account?,
  ruling: Ruling,
) {
  spec sent = after_report(batter, side, account)
  claim after_report(sent, side, account) == sent
  claim after_ruling(after_ruling(batter, ruling), ruling) == after_ruling(batter, ruling)
  claim after_report(after_ruling(sent, ruling), side, account) == after_ruling(sent, ruling)
}

// Once a batter is adopted, both books have the other's account. He's agreed or gone, and charged
// just what that book has.
pub proof fn an_adoption_ends_a_dispute(batter: Batter, side: Side, pitcher: Str, date: Date) {
  require batter.ruling is none

  spec other = batter.report_against(side)
  spec after = batter.adopted_by(side)
  claim after.report_against(side) == other and after.home?.account == after.away?.account
  claim after.ruling is none
  claim if not batter.any_report(it => it.overruled or it.still_overruled.size > 0) {
    after.charged(pitcher, date) == reported(other, pitcher, date)
      and if other is none { after == Batter {} } else { after.agreement() is :agreed }
  }
}

// Adopting an agreed batter can change only his entries' order or split, and whether he's finished.
pub proof fn an_adoption_keeps_certain_counts(batter: Batter, side: Side) {
  require batter.ruling is none
  claim batter.adopted_by(side).keeps_certain_counts(batter)

  if batter.report_of(side) is some(last) and batter.report_against(side) is some(other) {
    a_ruling_holds(batter, side, last.account, other.account)
  }
}

fn after_report(take batter: Batter, side: Side, account: Account?) -> Batter {
  batter.set_report(side, account)
  batter
}

fn after_ruling(take batter: Batter, ruling: Ruling) -> Batter {
  batter.settle(ruling)
  batter
}
