// The routes by which scorers report pitches.
import error
import json { Json }
import time { Date }
import server/http { Request, Response, SignedIn }
import server/saved_state { Tx }
import server/verbs { Verbs }
import ./access
import ./batter { Account, Batter, Side, ThrowsInOrder, highest_count }
import ./cell { Cell }
import ./names { Id }
import ./refusals { check_account, stale_version }
import ./scoresheet
import ./state { database, State }
import ./violation { keeps_confirmed }

pub fn add_routes(edit router: http.Router<Text>) {
  router.write("PUT /games/:game/batters/:batter/reports/:side", report)
  router.write("DELETE /games/:game/batters/:batter/reports/:side", withdraw)
}

// `version` is that of the batter as the scorer saw it.
data NewReport is Json { throws: ThrowsInOrder, finished: Bool, version: Text? }
data Withdrawal is http.Query { version: Text? }

// Pitches over a limit, or on a rest day, are accepted like any others. They were thrown, so they
// have to count.
fn report(
  caller: SignedIn<Text>,
  request: Request,
  game: Id,
  batter: Cell,
  side: Side,
  new: NewReport,
) -> Response {
  account = Account { throws: new.throws, finished: new.finished }
  if account.throws.is_empty() { fail error.bad_request("a report has to name a pitcher") }
  database.write(request, caller, (state, tx) => {
    found = access.writer_for(tx).game_to_score(state, game, side)
    check_account(state, found, batter, account, tx.now)
    write_in_book(edit state, edit tx, game, batter, side, account, new.version)
    scoresheet.respond_with_batter(state, game, batter)
  })
}

fn withdraw(
  caller: SignedIn<Text>,
  request: Request,
  game: Id,
  batter: Cell,
  side: Side,
  withdrawal: Withdrawal,
) -> Response {
  database.write(request, caller, (state, tx) => {
    _ = access.writer_for(tx).game_to_score(state, game, side)
    _ = error.found(state.batters.get((game, batter))?.batter.report_of(side))
    write_in_book(edit state, edit tx, game, batter, side, none, withdrawal.version)
    http.empty(204)
  })
}

// Saves a report, or a withdrawal if `account` is none. A late repeat of an older write looks just
// like a correction, so one that takes anything back has to give the batter's current version.
fn write_in_book(
  edit state: State,
  edit tx: Tx,
  game: Str,
  cell: Cell,
  side: Side,
  account: Account?,
  version: Text?,
) {
  spec was = (old state).batter_at(game, cell)
  spec is_current = version == (old state).batters.row((game, cell))?.version
  claim fails == (was.loses_by(side, account) and not is_current)
  claim if fails { state.batter_at(game, cell) == was }
  claim if succeeds {
    state.batter_at(game, cell).report_of(side)?.account == account
  }

  // The harm that a late write must never do.
  claim is_current or every pitcher: Text, date: Date {
    highest_count(state.batter_at(game, cell), pitcher, date) >= highest_count(was, pitcher, date)
  }

  claim is_current or state.batter_at(game, cell).is_finished() or not was.is_finished()

  claim not was.counts_as_unsettled() or keeps_confirmed(old state, state)

  stored = state.batters.get((game, cell))
  var reported = copy stored?.batter else Batter {}
  if reported.would_take_back(side, account) and version != stored?.version {
    if version is none {
      fail error.conflict("taking anything back needs the batter's version", code: "needs_version")
    }

    fail stale_version(:batter)
  }

  reported.set_report(side, account)
  state.put_batter(edit tx, game, cell, reported)
}
