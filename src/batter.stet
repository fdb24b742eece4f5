// Reconciles the two teams' accounts of one batter. This file says what each pitcher is charged for
// him, and whether the books agree.
import json { Json }
import time { Date }
import server/store
import ./names { Id, Note }

part batter/account, batter/adopting, batter/facing, batter/overruling, batter/reporting

pub type Side = home | away
pub Side is Json

pub fn Side.other(self) -> Side {
  if self is :home { :away } else { :home }
}

pub data Batter { home: Report? = none, away: Report? = none, ruling: Ruling? = none }

pub type Agreement = agreed | one_sided | disputed | settled
pub Agreement is Json

pub fn Batter.report_of(self, side: Side) -> Report? {
  claim result == if side is :home { @home } else { @away }

  match side {
    :home => @home
    :away => @away
  }
}

pub fn Batter.account_of(self, side: Side) -> Account? { @report_of(side)?.account }

// The accounts that decide the charge, without their overruled counts.
pub fn Batter.standing(self) -> List<Account> {
  var accounts = List<Account>()
  if @home is some(report) and not report.predates_ruling { accounts.push(report.standing()) }
  if @away is some(report) and not report.predates_ruling { accounts.push(report.standing()) }
  if @ruling is some(ruling) { accounts.push(ruling.account) }
  accounts
}

// Each pitcher and date that any account names, including one that was overruled.
pub fn Batter.pitchers(self) -> Set<(Text, Date)> {
  var named = Set<(Text, Date)>()
  for account in [@home?.account, @away?.account, @ruling?.account] {
    for throws in (account else continue).throws { named.add((throws.pitcher, throws.date)) }
  }

  named
}

// Returns what the pitcher is charged for this batter on that date. If the accounts disagree on who
// threw, or when, each one that's named is charged.
pub fn Batter.charged(self, pitcher: Str, date: Date) -> Int {
  claim result == highest_count(self, pitcher, date)

  @standing().map(account => account.pitches(pitcher, date)).max() else 0
}

pub fn Batter.agreement(self) -> Agreement {
  claim (result is :disputed) == @is_in_dispute()
  claim (result is :settled) == (not @is_in_dispute() and @ruling is not none)
  claim (result is :agreed) == (not @is_in_dispute() and @ruling is none and @is_in_both_books())

  if @ruling is some(ruling) {
    if @home is some(report) and report.disputes(ruling.account) { return :disputed }
    if @away is some(report) and report.disputes(ruling.account) { return :disputed }
    return :settled
  }

  (some(home), some(away)) = (@home, @away) else return :one_sided
  if home.account.has_same_counts(away.account) { :agreed } else { :disputed }
}

// Whether he's waiting for a scorer or an official. An agreed batter isn't, and nor is a settled
// one.
pub fn Batter.is_unsettled(self) -> Bool { @agreement() is :one_sided | :disputed }

// Whether an official has ruled that there was no such batter.
pub fn Batter.is_void(self) -> Bool {
  claim result == not @came_to_bat()

  @standing().all(account => account.throws.is_empty())
}

// Whether any account that stands has him at the plate on that date.
pub fn Batter.has_throws_on(self, date: Date) -> Bool {
  claim result == @batted_on(date)

  @standing().any(account => account.throws.any(throws => throws.date == date))
}

// ## The rules as the claims state them

spec fn Batter.any_report(self, test: fn(Report) -> Bool) -> Bool {
  (@home is some(home) and test(home)) or (@away is some(away) and test(away))
}

// Whether that's true of any entry that stands, in a report or the ruling.
spec fn Batter.any_throws(self, test: fn(Throws) -> Bool) -> Bool {
  @any_report(report => any throws in report.account.throws {
    not is_set_aside(report, throws.pitcher, throws.date) and test(throws)
  }) or (@ruling is some(ruling) and any throws in ruling.account.throws { test(throws) })
}

pub spec fn Batter.names(self, pitcher: Str, date: Date) -> Bool {
  @any_throws(throws => throws.pitcher == pitcher and throws.date == date)
}

pub spec fn Batter.came_to_bat(self) -> Bool { @any_throws(_ => true) }

pub spec fn Batter.batted_on(self, date: Date) -> Bool {
  @any_throws(throws => throws.date == date)
}

pub spec fn highest_count(batter: Batter, pitcher: Str, date: Date) -> Int {
  claim result >= 0
  claim result == 0 or batter.names(pitcher, date)

  ruled = if batter.ruling is some(ruling) { pitches_in(ruling.account, pitcher, date) } else { 0 }
  max(max(reported(batter.home, pitcher, date), reported(batter.away, pitcher, date)), ruled)
}

// A report's count, or the ruling's if that stands in for it.
spec fn Batter.count_in(self, report: Report, pitcher: Str, date: Date) -> Int {
  if @ruling is some(ruling) and is_set_aside(report, pitcher, date) {
    pitches_in(ruling.account, pitcher, date)
  } else {
    pitches_in(report.account, pitcher, date)
  }
}

spec fn Batter.is_in_dispute(self) -> Bool {
  any pitcher: Text, date: Date {
    @any_report(one => {
      count = @count_in(one, pitcher, date)
      @any_report(other => count != @count_in(other, pitcher, date))
        or (@ruling is some(ruling) and count != pitches_in(ruling.account, pitcher, date))
    })
  }
}

spec fn Batter.is_in_both_books(self) -> Bool { @home is not none and @away is not none }

pub spec fn Batter.counts_as_unsettled(self) -> Bool {
  @is_in_dispute() or (@ruling is none and not @is_in_both_books())
}

// Whether he's still agreed or settled, with the same counts, if he was before.
pub spec fn Batter.keeps_counts_unless_unsettled(self, was: Batter) -> Bool {
  was.counts_as_unsettled()
    or (not @counts_as_unsettled() and every pitcher: Text, date: Date {
      highest_count(self, pitcher, date) == highest_count(was, pitcher, date)
    })
}
