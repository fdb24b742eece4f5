// Shows a game's two books side by side.
import json { Json }
import time { Date }
import server/http { Request, Response, SignedIn }
import server/verbs { Verbs }
import ./access
import ./batter { Account, Agreement, Batter, Report, Ruling, Side, Throws }
import ./cell { Cell }
import ./names { Id }
import ./sheet_version { SheetVersion }
import ./state { database, StoredBatter, State }

pub fn add_routes(edit router: http.Router<Text>) {
  router.read("GET /games/:game/batters", show_scoresheet)
}

// `account` is what the scorer sent. `overruled` says whether all of its entries are.
pub data ReportView is Json { account: Account, overruled: Bool, overruled_throws: List<Throws> }

fn report_view(report: Report) -> ReportView {
  throws = report.account.throws
  overruled_throws = throws.filter(it => report.is_overruled(it.pitcher, it.date))
  ReportView {
    account: report.account,
    overruled: overruled_throws.size == throws.size,
    overruled_throws,
  }
}

pub data BatterView is Json {
  game: Text,
  batter: Cell,
  status: Agreement,
  version: Text,
  home: ReportView?,
  away: ReportView?,
  ruling: Ruling?,
}

pub fn view(game: Str, cell: Cell, stored: StoredBatter) -> BatterView {
  BatterView {
    game,
    batter: cell,
    status: stored.batter.agreement(),
    version: stored.version,
    home: stored.batter.home.map(report_view),
    away: stored.batter.away.map(report_view),
    ruling: stored.batter.ruling,
  }
}

// The reply to a report or a ruling.
pub fn respond_with_batter(state: State, game: Str, cell: Cell) -> Response {
  stored = state.batters.get((game, cell)) else panic("it has just been given an account")
  http.json_of(200, view(game, cell, stored))
}

// One pitcher's total on one date, as each book has it and as it counts toward his rest.
pub data PitcherTotal is Json {
  pitcher: Text,
  date: Date,
  home: Int = 0,
  away: Int = 0,
  charged: Int = 0,
}

fn totals(batters: [Batter]) -> List<PitcherTotal> {
  var found = Map<(Text, Date), PitcherTotal>()
  for batter in batters {
    for (pitcher, date) in batter.pitchers() {
      edit total = found.get_or_insert((pitcher, date), PitcherTotal { pitcher, date })
      total.home += in_book(batter, :home, pitcher, date)
      total.away += in_book(batter, :away, pitcher, date)
      total.charged += batter.charged(pitcher, date)
    }
  }

  found.values()
}

fn in_book(batter: Batter, side: Side, pitcher: Str, date: Date) -> Int {
  report = batter.report_of(side) else return 0
  report.account.pitches(pitcher, date)
}

pub data Scoresheet is Json {
  version: SheetVersion?,
  pitchers: List<PitcherTotal>,
  batters: List<BatterView>,
}

pub fn sheet_of(state: State, game: Str, only_unsettled: Bool = false) -> Scoresheet {
  // A version lets a scorer adopt any of the game's accounts, so it comes only with all of them.
  claim result.version is none or every cell: Cell {
    if state.batters.row((game, cell)) is some(stored) {
      any line in result.batters {
        line.batter == cell
          and line.home?.account == stored.batter.home?.account
          and line.away?.account == stored.batter.away?.account
      }
    }
  }

  rows = state.batters.all().under(game).to_list()
  Scoresheet {
    version: if only_unsettled { none } else { SheetVersion.of(state, game) },
    pitchers: totals(rows.map(((_, stored)) => stored.batter)),
    batters: rows.filter_map((((_, cell), stored)) => {
      if only_unsettled and not stored.batter.is_unsettled() { return none }
      view(game, cell, stored)
    }),
  }
}

// `?unsettled=true` lists only the disputed and one-sided batters. The totals are still the whole
// game's.
data Filter is http.Query { unsettled: Bool = false }

fn show_scoresheet(
  caller: SignedIn<Text>,
  request: Request,
  game: Id,
  filter: Filter,
) -> Scoresheet {
  database.read(request, state => {
    _ = access.viewer_for(caller).game(state, game)
    sheet_of(state, game, filter.unsettled)
  })
}
