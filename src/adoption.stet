// The route by which a scorer makes her book a copy of the other team's.
import error
import json { Json }
import server/http { Request, Response, SignedIn }
import server/saved_state { Tx }
import server/verbs { Verbs }
import ./access
import ./batter { Account, Batter, Side }
import ./cell { Cell }
import ./names { Id }
import ./scoresheet
import ./scoring
import ./sheet_version { SheetVersion }
import ./state { database, Entry, State }

pub fn add_routes(edit router: http.Router<Text>) {
  router.write("POST /games/:game/books/:side/adopt", adopt)
}

type Half = top | bottom

// `version` is that of the scoresheet as the scorer saw it.
data Adoption is Json { version: Text, half: Half? }

fn Adoption.covers(self, cell: Cell) -> Bool {
  @half is none or (@half == :bottom) == cell.is_bottom
}

fn adopt(
  caller: SignedIn<Text>,
  request: Request,
  game: Id,
  side: Side,
  adoption: Adoption,
) -> Response {
  database.write(request, caller, (state, tx) => {
    found = access.writer_for(tx).game_to_score(state, game, side)
    changes = batters_to_change(state, game, side, adoption)

    // An account that was overruled may have a date that the game has since lost.
    for (cell, entry) in changes {
      account = to_copy(entry.batter, side) else continue
      scoring.check_account(state, found, cell, account, tx.now)
    }

    copy_accounts(edit state, edit tx, game, side, changes)
    http.json_of(200, scoresheet.sheet_of(state, game))
  })
}

// Returns the other book's account, or none if her report is to be withdrawn.
fn to_copy(batter: Batter, side: Side) -> Account? { batter.report_of(side.other())?.account }

// Returns the batters whose accounts the adoption would change, or refuses it.
fn batters_to_change(
  state: State,
  game: Str,
  side: Side,
  adoption: Adoption,
) -> List<(Cell, Entry)> {
  covered = state.batters.all().under(game).to_list().filter_map((((_, cell), entry)) => {
    if adoption.covers(cell) { (cell, entry) } else { none }
  })

  if covered.all(((_, entry)) => to_copy(entry.batter, side) is none) {
    fail error.conflict("the other book has no batters to copy", code: "empty_book")
  }

  changes = covered.filter(((_, entry)) => {
    entry.batter.report_of(side)?.account != to_copy(entry.batter, side)
  })

  // A repeat has the version from before it, and changes nothing.
  if changes.is_empty() { return changes }

  seen = SheetVersion.read(adoption.version) else fail stale_version()
  if not seen.has_current_book(state, game, side.other()) { fail stale_version() }

  // A late repeat looks just like a new adoption, so as with a report, it takes nothing back from a
  // batter who has changed since.
  takes_back_unseen = changes.any(((_, entry)) => {
    seen.is_before(entry) and entry.batter.would_take_back(side, to_copy(entry.batter, side))
  })

  if takes_back_unseen { fail stale_version() }
  changes
}

fn stale_version() -> error.Error {
  error.conflict("the scoresheet has changed since that version", code: "stale_version")
}

// Each is saved as her own report would be, so a ruling neither goes nor hides a count that
// changes.
fn copy_accounts(edit state: State, edit tx: Tx, game: Str, side: Side, changes: [(Cell, Entry)]) {
  for (cell, entry) in changes {
    var adopted = copy entry.batter
    adopted.set_report(side, to_copy(entry.batter, side))
    state.put_batter(edit tx, game, cell, adopted)
  }
}
