// The refusals that reports, rulings, adoptions and decisions share.
import error
import ./batter { Account }
import ./calendar
import ./cell { Cell }
import ./game { Game }
import ./state { State }

// What a write can give the version of.
pub type Versioned = batter | scoresheet | violation

pub fn stale_version(changed: Versioned) -> error.Error {
  error.conflict("the {changed} has changed since that version", code: "stale_version")
}

// Fails unless the account could be true of that batter, in that game, by now.
pub fn check_account(state: State, game: Game, cell: Cell, account: Account, now: Moment) {
  if not state.has_pitchers(game, cell, account) {
    fail error.conflict(
      "a pitcher isn't on the roster of the team in the field",
      code: "not_on_roster",
    )
  }

  if not game.has_dates(account) {
    fail error.conflict("the game has no session on that date", code: "no_session")
  }

  today = calendar.date_at(now)
  if account.throws.any(throws => throws.date > today) {
    fail error.conflict("that date hasn't come yet", code: "future_date")
  }
}
