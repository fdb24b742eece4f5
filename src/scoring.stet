// The routes by which scorers report pitches.
import error
import server/http { Request, Response, SignedIn }
import server/verbs { Verbs }
import ./access
import ./batter { Account, Batter, Side }
import ./calendar
import ./cell { Cell }
import ./game { Game }
import ./names { Id }
import ./scoresheet
import ./state { database, Entry, State }

pub fn add_routes(edit router: http.Router<Text>) {
  // allow(mass-assignment): a scorer sets every field of an Account.
  router.write("PUT /games/:game/batters/:batter/reports/:side", report)
  router.write("DELETE /games/:game/batters/:batter/reports/:side", withdraw)
}

// Pitches over a limit, or on a rest day, are accepted like any others. They were thrown, so they
// have to count.
fn report(
  caller: SignedIn<Text>,
  request: Request,
  game: Id,
  batter: Cell,
  side: Side,
  account: Account,
) -> Response {
  if account.throws.is_empty() { fail error.bad_request("a report has to name a pitcher") }
  database.write(request, caller, (state, tx) => {
    found = access.writer_for(tx).game_to_score(state, game, side)
    check_account(state, found, batter, account, tx.now)
    var reported = state.batters.get((game, batter))?.batter else Batter {}
    reported.set_report(side, account)
    state.put_batter(edit tx, game, batter, reported)
    respond_with_batter(state, game, batter)
  })
}

fn withdraw(
  caller: SignedIn<Text>,
  request: Request,
  game: Id,
  batter: Cell,
  side: Side,
) -> Response {
  database.write(request, caller, (state, tx) => {
    _ = access.writer_for(tx).game_to_score(state, game, side)
    var reported = error.found(state.batters.get((game, batter))).batter
    if reported.report_of(side) is none { fail error.not_found() }
    reported.set_report(side, none)
    state.put_batter(edit tx, game, batter, reported)
    http.empty(204)
  })
}

pub fn respond_with_batter(state: State, game: Str, cell: Cell) -> Response {
  entry = state.batters.get((game, cell)) else panic("it has just been given an account")
  http.json_of(200, scoresheet.view(game, cell, entry))
}

pub fn check_account(state: State, game: Game, cell: Cell, account: Account, now: Moment) {
  if not state.has_pitchers(game, cell, account) {
    fail error.conflict(
      "a pitcher isn't on the roster of the team in the field",
      code: "not_on_roster",
    )
  }

  if not game.has_dates(account) {
    fail error.conflict("the game has no session on that date", code: "no_session")
  }

  today = calendar.date_at(now)
  if account.throws.any(throws => throws.date > today) {
    fail error.conflict("that date hasn't come yet", code: "future_date")
  }
}
