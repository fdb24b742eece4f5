// Whether a pitcher is still in the middle of a batter.
part of batter

// Whether this pitcher is in the middle of the batter on that date, and nothing that stands says
// otherwise.
pub fn Batter.is_facing(self, pitcher: Str, date: Date) -> Bool {
  claim result == @is_left_open_by(pitcher, date)

  // A void ends the batter, whatever has been reported since.
  if @ruling?.account.throws.size == 0 { return false }

  @any_said(it => not it.is_overruled(pitcher, date) and it.account.has_entry(pitcher, date))
    and not @any_said(it => {
      it.ends(pitcher, date) and not @any_said(ahead => it.is_behind(ahead, pitcher, date))
    })
}

// Whether that's true of either report, or of the ruling, which is like a report of which nothing
// is overruled.
fn Batter.any_said(self, test: fn(Report) -> Bool) -> Bool {
  (@home is some(home) and test(home))
    or (@away is some(away) and test(away))
    or (@ruling is some(ruling) and test(Report { account: ruling.account }))
}

// Whether it says that the batter is finished, or its last count that stands is for another pitcher
// or date, with no entry of his after it.
fn Report.ends(self, pitcher: Str, date: Date) -> Bool {
  claim result == is_ended_by(self, pitcher, date)

  if @predates_ruling { return false }
  last = @account.throws.last_where(
    it => it.is_by(pitcher, date) or not @is_overruled(it.pitcher, it.date)
  )
  @account.finished or (last is some(throws) and not throws.is_by(pitcher, date))
}

// Whether it just hasn't got as far as that pitcher and date, going by `ahead`. Only his own count
// there has to stand, since an overruled one still shows who came before him.
fn Report.is_behind(self, ahead: Report, pitcher: Str, date: Date) -> Bool {
  claim result
    == (not @account.finished
      and not @account.names(pitcher, date)
      and not is_set_aside(ahead, pitcher, date)
      and has_him_after(ahead.account, @account, pitcher, date))

  if @account.finished or @account.has_entry(pitcher, date) { return false }
  if ahead.is_overruled(pitcher, date) { return false }
  throws = ahead.account.throws
  his = throws.find_last_where(it => it.is_by(pitcher, date)) else return false
  @account.throws.all(earlier => throws[..his].any(it => it.is_by(earlier.pitcher, earlier.date)))
}

// ## The rules as the claims state them

pub spec fn Batter.is_finished(self) -> Bool {
  @any_report(report => not report.predates_ruling and report.account.finished)
    or @ruling?.account.finished == true
}

// Whether he pitched to this batter on that date, and no account that stands says that it's over,
// unless that's merely behind.
pub spec fn Batter.is_left_open_by(self, pitcher: Str, date: Date) -> Bool {
  @names(pitcher, date)
    and not @any_report(report => {
      is_ended_by(report, pitcher, date) and not @is_merely_behind(report.account, pitcher, date)
    })
    and not (@ruling is some(ruling)
      and is_over_for(ruling.account, pitcher, date)
      and not @is_merely_behind(ruling.account, pitcher, date))
}

spec fn Batter.is_merely_behind(self, account: Account, pitcher: Str, date: Date) -> Bool {
  not account.finished
    and account.throws.size > 0
    and not account.names(pitcher, date)
    and (@any_report(report => {
      not is_set_aside(report, pitcher, date)
        and has_him_after(report.account, account, pitcher, date)
    }) or (@ruling is some(ruling) and has_him_after(ruling.account, account, pitcher, date)))
}

// Whether `ahead` has an entry of his that comes after one for each pitcher and date in `behind`.
spec fn has_him_after(ahead: Account, behind: Account, pitcher: Str, date: Date) -> Bool {
  throws = ahead.throws
  any his in 0..throws.size {
    throws[his].pitcher == pitcher and throws[his].date == date and every it in behind.throws {
      any at in 0..his {
        throws[at].pitcher == it.pitcher and throws[at].date == it.date
      }
    }
  }
}

// Whether a report that has changed since any ruling calls the batter finished, or has a count that
// stands after the last of this pitcher's on that date.
spec fn is_ended_by(report: Report, pitcher: Str, date: Date) -> Bool {
  throws = report.account.throws
  not report.predates_ruling
    and (report.account.finished or any at in 0..throws.size {
      not is_set_aside(report, throws[at].pitcher, throws[at].date)
        and every later in at..throws.size {
          throws[later].pitcher != pitcher or throws[later].date != date
        }
    })
}

// Whether the batter was finished or voided, or went on to another pitcher or date.
spec fn is_over_for(account: Account, pitcher: Str, date: Date) -> Bool {
  if account.finished or account.throws.size == 0 { return true }
  last = account.throws[account.throws.size - 1]
  last.pitcher != pitcher or last.date != date
}

// ## The harm that must never happen

// A scorer who marks the batter finished ends him, whatever the ruling says.
pub proof fn a_scorer_can_end_a_batter(
  batter: Batter,
  side: Side,
  account: Account,
  pitcher: Str,
  date: Date,
) {
  require account.finished and batter.report_of(side)?.account != account
  claim not after_report(batter, side, account).is_facing(pitcher, date)
}

// Whatever the other accounts have, nobody goes on pitching to a batter who's finished or voided.
pub proof fn no_ended_batter_is_faced(batter: Batter, pitcher: Str, date: Date) {
  require batter.is_finished() or batter.ruling?.account.throws.size == 0
  claim not batter.is_facing(pitcher, date)
}
