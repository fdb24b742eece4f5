// The routes by which officials find and settle disputes.
import error
import json { Json }
import server/http { Request, Response }
import server/verbs { Verbs }
import ./access { Official }
import ./batter { Account, Ruling }
import ./cell { Cell }
import ./names { Id, Note }
import ./paging { Paging }
import ./refusals { check_account, stale_version }
import ./scoresheet { BatterView }
import ./state { database }

pub fn add_routes(edit router: http.Router<Text>) {
  router.read("GET /disputes", list_disputes)
  router.write("PUT /games/:game/batters/:batter/ruling", settle)
}

data DisputesView is Json { batters: List<BatterView>, next: Text? }

// Batters that the books differ on come first, and then those that are in only one. That's the
// order of the index, whose keys are "disputed" and "one_sided". Each kind goes by game and cell.
fn list_disputes(_: Official, request: Request, paging: Paging) -> DisputesView {
  database.read(request, state => {
    unsettled = state.batters.all_by(it => it.unsettled)
    page = unsettled.page<BatterView>(paging.cursor, paging.limit, ((game, cell), stored) => {
      scoresheet.view(game, cell, stored)
    })

    DisputesView { batters: page.items, next: page.next }
  })
}

// `version` is that of the batter as the official saw it. An account with no throws voids it.
data NewRuling is Json { version: Text, account: Account, note: Note = "" }

fn settle(caller: Official, request: Request, game: Id, batter: Cell, new: NewRuling) -> Response {
  database.write(request, caller, (state, tx) => {
    found = error.found(state.games.get(game))
    stored = error.found(state.batters.get((game, batter)))
    check_account(state, found, batter, new.account, tx.now)
    var settled = copy stored.batter
    settled.settle(Ruling { account: new.account, note: new.note })

    // Otherwise it would overrule pitches that the official hasn't seen. A repeat changes nothing.
    if stored.version != new.version and settled != stored.batter { fail stale_version(:batter) }

    state.put_batter(edit tx, game, batter, settled)
    scoresheet.respond_with_batter(state, game, batter)
  })
}
