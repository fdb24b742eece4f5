// A scorer's writes to a batter, and which of them take something back.
part of batter

// Replaces one side's report, or withdraws it if `account` is none.
pub fn Batter.set_report(edit self, side: Side, account: Account?) {
  claim @report_of(side)?.account == account
  claim @ruling == old @ruling
  claim if side is :home { @away == old @away } else { @home == old @home }

  // `State.rules` asks this of every write: a scorer overrules nothing, and brings back only the
  // counts that she changes.
  claim if @report_of(side) is some(report) and (old self).report_of(side) != report {
    not report.predates_ruling and match (old self).report_of(side) {
      some(last) => last.account != report.account and keeps_overruling(last, report, @ruling)
      none => report.still_overruled.is_empty()
    }
  }

  // Sending the same report again doesn't reopen a dispute.
  if @report_of(side)?.account == account { return }
  report =
    account.map(said => Report { account: said, still_overruled: @still_overruled(side, said) })
  match side {
    :home => @home = report
    :away => @away = report
  }
}

// Whether that report, or a withdrawal if `account` is none, would take back any of the side's
// last.
pub fn Batter.would_take_back(self, side: Side, account: Account?) -> Bool {
  claim result == @loses_by(side, account)

  last = @report_of(side) else return false
  (account else return true).takes_back(last.account)
}

// Whether this lowers or drops one of the earlier account's counts, or reopens its batter. Dropping
// a count of 0 matters too, since an intentional walk shows that play has moved on.
fn Account.takes_back(self, earlier: Account) -> Bool {
  claim result == not keeps_all_of(self, earlier)

  (earlier.finished and not @finished) or earlier.throws.any(was => {
    @pitches(was.pitcher, was.date) < earlier.pitches(was.pitcher, was.date)
      or not @has_entry(was.pitcher, was.date)
  })
}

// ## The rules as the claims state them

// Whether the side's book would lose something, if its report were replaced or withdrawn.
pub spec fn Batter.loses_by(self, side: Side, account: Account?) -> Bool {
  @report_of(side) is some(last)
    and not (account is some(later) and keeps_all_of(later, last.account))
}

spec fn keeps_all_of(later: Account, earlier: Account) -> Bool {
  (later.finished or not earlier.finished) and every pitcher: Text, date: Date {
    pitches_in(later, pitcher, date) >= pitches_in(earlier, pitcher, date)
      and (later.names(pitcher, date) or not earlier.names(pitcher, date))
  }
}

// ## The harm that must never happen

// Nothing that one side's scorer sends takes a pitcher below the other book's count, or a ruling's.
pub proof fn no_scorer_hides_pitches(
  batter: Batter,
  side: Side,
  account: Account?,
  pitcher: Str,
  date: Date,
) {
  claim after_report(batter, side, account).charged(pitcher, date)
    >= reported(if side is :home { batter.away } else { batter.home }, pitcher, date)
  claim if batter.ruling is some(ruling) {
    after_report(batter, side, account).charged(pitcher, date)
      >= pitches_in(ruling.account, pitcher, date)
  }
}

// A report, a withdrawal or a ruling that's sent twice counts once, and a ruling isn't undone by a
// repeat of the report that it overruled.
pub proof fn a_repeat_changes_nothing(
  batter: Batter,
  side: Side,
  account: Account?,
  ruling: Ruling,
) {
  spec sent = after_report(batter, side, account)
  claim after_report(sent, side, account) == sent
  claim after_ruling(after_ruling(batter, ruling), ruling) == after_ruling(batter, ruling)
  claim after_report(after_ruling(sent, ruling), side, account) == after_ruling(sent, ruling)
}

fn after_report(take batter: Batter, side: Side, account: Account?) -> Batter {
  batter.set_report(side, account)
  batter
}
