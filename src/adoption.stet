// The route by which a scorer makes her book a copy of the other team's.
import error
import json { Json }
import time { Date }
import server/http { Request, Response, SignedIn }
import server/saved_state { Tx }
import server/verbs { Verbs }
import ./access
import ./batter { Batter, Side, highest_count }
import ./cell { Cell }
import ./game { Game }
import ./names { Id }
import ./refusals { check_account, stale_version }
import ./scoresheet
import ./sheet_version { SheetVersion }
import ./state { database, StoredBatter, State }
import ./violation { keeps_confirmed }

part proofs/adoption

pub fn add_routes(edit router: http.Router<Text>) {
  router.write("POST /games/:game/books/:side/adopt", adopt)
}

type Half = top | bottom

// `version` is that of the scoresheet as the scorer saw it.
data Adoption is Json { version: Text, half: Half? }

// Unknown names in a URL are ignored, and ignoring this one would copy more than she asked for.
// It's none only if it's left out, and not if it's empty.
data InUrl is http.Query { half: Text?? }

fn adopt(
  caller: SignedIn<Text>,
  request: Request,
  game: Id,
  side: Side,
  in_url: InUrl,
  adoption: Adoption,
) -> Response {
  if in_url.half is not none {
    fail error.bad_request("half goes in the body, and not in the URL")
  }

  database.write(request, caller, (state, tx) => {
    found = access.writer_for(tx).game_to_score(state, game, side)
    copy_book(edit state, edit tx, game, found, side, adoption)
    http.json_of(200, scoresheet.sheet_of(state, game))
  })
}

// If it fails partway, the store discards what it had copied.
fn copy_book(edit state: State, edit tx: Tx, id: Str, game: Game, side: Side, adoption: Adoption) {
  claim if is_empty(old state, id, side, adoption) or is_stale(old state, id, side, adoption) {
    fails
  }

  claim if succeeds { is_adopted(old state, state, id, side, adoption) }

  // An official's work is never undone, even in part.
  claim if succeeds {
    every cell: Cell {
      if (old state).batter_at(id, cell).ruling is not none {
        state.batters.row((id, cell)) == (old state).batters.row((id, cell))
      }
    }
  }

  // It changes an agreed batter only in ways that leave his counts as they were.
  claim if succeeds { keeps_confirmed(old state, state) }

  // However it's asked for, it never leaves her with nothing of a half that she had kept.
  claim if succeeds {
    every is_bottom: Bool {
      if has_kept(old state, id, side, is_bottom) { has_kept(state, id, side, is_bottom) }
    }
  }

  // The harm that a late adoption must never do.
  claim if succeeds {
    every cell: Cell, pitcher: Text, date: Date {
      if has_changed_since(old state, id, cell, adoption) {
        highest_count(state.batter_at(id, cell), pitcher, date)
          >= highest_count((old state).batter_at(id, cell), pitcher, date)
      }
    }
  }

  claim if succeeds {
    every cell: Cell {
      if has_changed_since(old state, id, cell, adoption)
          and (old state).batter_at(id, cell).is_finished() {
        state.batter_at(id, cell).is_finished()
      }
    }
  }

  spec before = state
  changes = batters_to_change(state, id, side, adoption)
  for done, (cell, stored) in changes {
    invariant every other: Text, place: Cell {
      if other == id and any at in 0..done { changes[at].0 == place } {
        state.batter_at(other, place) == before.batter_at(other, place).adopted_by(side)
      } else {
        state.batters.row((other, place)) == before.batters.row((other, place))
      }
    }

    // One batter at a time, since that's all that `put_batter` claims.
    invariant keeps_confirmed(before, state)

    // Its date may not have come yet, if the time zone has changed.
    if stored.batter.account_of(side.other()) is some(account) {
      check_account(state, game, cell, account, tx.now)
    }

    proof batter.an_adoption_keeps_agreed_counts(stored.batter, side)
    prove state.batter_at(id, cell) == stored.batter
      or state.batter_at(id, cell) == stored.batter.adopted_by(side)
    state.put_batter(edit tx, id, cell, stored.batter.adopted_by(side))
  }

  proof each_half_is_kept(before, state, id, side, adoption)
  proof no_change_is_lowered(before, state, id, side, adoption)
}

// Returns the batters whose accounts the adoption would change, or refuses it.
fn batters_to_change(
  state: State,
  game: Str,
  side: Side,
  adoption: Adoption,
) -> List<(Cell, StoredBatter)> {
  claim fails == (is_empty(state, game, side, adoption) or is_stale(state, game, side, adoption))
  claim if succeeds { are_to_change(state, game, side, adoption, result) }

  changes = differing_batters(state, game, side, adoption)

  // A repeat has the version from before it, and changes nothing.
  if changes.is_empty() { return changes }

  seen = SheetVersion.read(adoption.version) else fail stale_version(:scoresheet)
  if not seen.has_current_book(state, game, side.other()) { fail stale_version(:scoresheet) }

  // A late repeat looks just like a new adoption, so as with a report, it takes nothing back from a
  // batter who has changed since.
  takes_back_unseen = changes.any(((_, stored)) => {
    seen.is_before(stored)
      and stored.batter.would_take_back(side, stored.batter.account_of(side.other()))
  })

  if takes_back_unseen { fail stale_version(:scoresheet) }
  changes
}

// Returns those on whom the books differ, in each half that has a batter to copy.
fn differing_batters(
  state: State,
  game: Str,
  side: Side,
  adoption: Adoption,
) -> List<(Cell, StoredBatter)> {
  claim fails == is_empty(state, game, side, adoption)
  claim if succeeds { are_to_change(state, game, side, adoption, result) }

  unruled = unruled_batters(state, game)
  copies_top = adoption.half != :bottom and can_copy(unruled, side, is_bottom: false)
  copies_bottom = adoption.half != :top and can_copy(unruled, side, is_bottom: true)
  prove every is_bottom: Bool {
    can_copy(unruled, side, is_bottom) == has_batter_to_copy(state, game, side, is_bottom)
  }

  if not copies_top and not copies_bottom {
    fail error.conflict("the other book has no batters to copy", code: "empty_book")
  }

  unruled.filter(((cell, stored)) => {
    (if cell.is_bottom { copies_bottom } else { copies_top })
      and stored.batter.account_of(:home) != stored.batter.account_of(:away)
  })
}

fn can_copy(batters: [(Cell, StoredBatter)], side: Side, is_bottom: Bool) -> Bool {
  batters.any(((cell, stored)) => {
    cell.is_bottom == is_bottom and stored.batter.account_of(side.other()) is not none
  })
}

// An adoption looks only at these. A batter with a ruling is left alone, and isn't one to copy.
fn unruled_batters(state: State, game: Str) -> List<(Cell, StoredBatter)> {
  claim every it in result {
    state.batters.row((game, it.0)) == it.1 and it.1.batter.ruling is none
  }

  claim every cell: Cell {
    if state.batters.row((game, cell)) is some(stored) and stored.batter.ruling is none {
      any it in result { it.0 == cell }
    }
  }

  state.batters.all().under(game).to_list().filter_map((((_, cell), stored)) => {
    if stored.batter.ruling is none { (cell, stored) } else { none }
  })
}

// ## The rules as the claims state them

spec fn is_asked_for(cell: Cell, adoption: Adoption) -> Bool {
  match adoption.half {
    none => true
    some(:top) => not cell.is_bottom
    some(:bottom) => cell.is_bottom
  }
}

spec fn is_to_copy(batter: Batter, side: Side) -> Bool {
  batter.ruling is none and batter.report_against(side) is not none
}

spec fn has_batter_to_copy(state: State, game: Str, side: Side, is_bottom: Bool) -> Bool {
  any cell: Cell {
    cell.is_bottom == is_bottom and is_to_copy(state.batter_at(game, cell), side)
  }
}

spec fn is_to_change(state: State, game: Str, cell: Cell, side: Side, adoption: Adoption) -> Bool {
  batter = state.batter_at(game, cell)
  is_asked_for(cell, adoption)
    and has_batter_to_copy(state, game, side, cell.is_bottom)
    and batter.ruling is none
    and batter.home?.account != batter.away?.account
}

spec fn are_to_change(
  state: State,
  game: Str,
  side: Side,
  adoption: Adoption,
  listed: [(Cell, StoredBatter)],
) -> Bool {
  (every it in listed {
    state.batters.row((game, it.0)) == it.1 and is_to_change(state, game, it.0, side, adoption)
  })
    and every cell: Cell {
      if is_to_change(state, game, cell, side, adoption) {
        any it in listed { it.0 == cell }
      }
    }
}

// Whether just the batters that are to change have changed, each as her own write would leave him.
spec fn is_adopted(before: State, after: State, game: Str, side: Side, adoption: Adoption) -> Bool {
  every other: Text, cell: Cell {
    if other == game and is_to_change(before, game, cell, side, adoption) {
      after.batter_at(other, cell) == before.batter_at(other, cell).adopted_by(side)
    } else {
      after.batters.row((other, cell)) == before.batters.row((other, cell))
    }
  }
}

spec fn is_empty(state: State, game: Str, side: Side, adoption: Adoption) -> Bool {
  every cell: Cell {
    if is_asked_for(cell, adoption) { not is_to_copy(state.batter_at(game, cell), side) }
  }
}

spec fn is_stale(state: State, game: Str, side: Side, adoption: Adoption) -> Bool {
  any cell: Cell {
    is_to_change(state, game, cell, side, adoption)
      and not allows(state, game, cell, side, adoption)
  }
}

// Whether the version names the other book as it is, and is recent enough for what this batter
// loses.
spec fn allows(state: State, game: Str, cell: Cell, side: Side, adoption: Adoption) -> Bool {
  seen = SheetVersion.read(adoption.version) else return false
  stored = state.batters.row((game, cell)) else return false
  is_same_book = match side {
    :home => seen.away == (state.book_versions.row((game, "away")) else "")
    :away => seen.home == (state.book_versions.row((game, "home")) else "")
  }

  seen.game == game
    and is_same_book
    and (stored.version <= seen.latest
      or not stored.batter.loses_by(side, stored.batter.report_against(side)?.account))
}

spec fn has_kept(state: State, game: Str, side: Side, is_bottom: Bool) -> Bool {
  any cell: Cell {
    cell.is_bottom == is_bottom and state.batter_at(game, cell).report_of(side) is not none
  }
}

spec fn has_changed_since(state: State, game: Str, cell: Cell, adoption: Adoption) -> Bool {
  seen = SheetVersion.read(adoption.version) else return true
  state.batters.row((game, cell)) is some(stored) and stored.version > seen.latest
}
