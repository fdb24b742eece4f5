// What an adoption does to one batter.
part of batter

// Returns the batter once that side has copied the other book, just as if its scorer had sent that
// account. Only a batter with no ruling is ever adopted.
pub fn Batter.adopted_by(take self, side: Side) -> Batter {
  claim result == after_report(old self, side, (old self).report_against(side)?.account)
  claim result.ruling == old @ruling
    and result.report_against(side) == (old self).report_against(side)

  @set_report(side, @account_of(side.other()))
  self
}

// ## The rules as the claims state them

// The report in the book that isn't that side's.
pub spec fn Batter.report_against(self, side: Side) -> Report? {
  if side is :home { @away } else { @home }
}

// ## The harm that must never happen

// Once a batter is adopted, both books have the other's account. He's agreed or gone, and charged
// just what that book has.
pub proof fn an_adoption_ends_a_dispute(batter: Batter, side: Side, pitcher: Str, date: Date) {
  require batter.ruling is none

  spec other = batter.report_against(side)
  spec after = batter.adopted_by(side)
  claim after.report_against(side) == other and after.home?.account == after.away?.account
  claim after.ruling is none

  // With no ruling, nothing is overruled in any stored batter. It's `State.rules` that sees to that
  // and not the type, so this has to say it.
  claim if not batter.has_overruled_counts() {
    after.charged(pitcher, date) == reported(other, pitcher, date)
      and if other is none { after == Batter {} } else { after.agreement() is :agreed }
  }
}

// Adopting an agreed batter can change only his entries' order or split, and whether he's finished.
pub proof fn an_adoption_keeps_agreed_counts(batter: Batter, side: Side) {
  require batter.ruling is none
  claim batter.adopted_by(side).keeps_counts_unless_unsettled(batter)

  if batter.report_of(side) is some(last) and batter.report_against(side) is some(other) {
    a_ruling_holds(batter, side, last.account, other.account)
  }
}
