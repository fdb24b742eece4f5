// The stored data. Its indexes, its queries and the rules on every change are in state/.
import json { Json }
import time { Date }
import server/saved_state { Tx }
import server/store
import ./batter { Account, Agreement, Batter, Report, Side, keeps_overruling }
import ./cell { Cell }
import ./game { Game }
import ./limits { Limits }
import ./names { Id, Name }
import ./violation { Decision, keeps_confirmed }

part state/batter_rules, state/indexes, state/queries, state/rules

// An account with this role, or a higher one, is an official's.
pub const official_role = 1

// The official whom the operator names, who appoints and dismisses the others.
pub const chief_role = 2

// One of a school's teams, such as its junior varsity.
pub data Squad { name: Name, level: Id }

pub type Role = coach | scorer
pub Role is Json

pub type Roles = List<Role> where 1 <= it.size <= 2, "must have one or two roles"
pub data Appointment { roles: Roles }

pub data Player { name: Name }

// A player who has left is remembered, so that a late report can still name him.
pub type Membership = active | left

// `version` changes whenever the batter does.
pub data StoredBatter { batter: Batter, version: Text }

pub type State {
  // By level, and the date on which they take effect.
  pub limits: store.Table<(Text, Date), Limits> = store.Table(),
  pub squads: store.Table<Text, Squad> = store.Table(),
  // By squad and member.
  pub appointments: store.Table<(Text, Text), Appointment> = store.Table(),
  pub players: store.Table<Text, Player> = store.Table(),
  // By squad and player.
  pub rosters: store.Table<(Text, Text), Membership> = store.Table(),
  pub games: store.Table<Text, Game, store.InMemory, GameIndexes> = store.Table(),
  // By game and cell.
  pub batters: store.Table<(Text, Cell), StoredBatter, store.InMemory, BatterIndexes> =
    store.Table(),
  // By game, and the name of a side. It's new whenever one of that book's accounts changes.
  pub book_versions: store.Table<(Text, Text), Text> = store.Table(),
  // By a violation's player and date, and the name of its kind.
  pub decisions: store.Table<(Text, Date, Text), Decision> = store.Table(),
}

pub State is store.Tables

pub const database = saved_state.Database<State>.new()

pub fn State.put_batter(edit self, edit tx: Tx, game: Str, cell: Cell, batter: Batter) {
  claim @batter_at(game, cell) == batter
  claim @batters.differs_only_at(old @batters, (game, cell))

  // A repeat keeps the version, so it doesn't make an official's ruling stale.
  claim if batter != Batter {} and (old @batters).row((game, cell))?.batter == batter {
    @batters.row((game, cell)) == (old @batters).row((game, cell))
  }

  // Every report, withdrawal, ruling and adoption is saved here.
  claim if batter.keeps_counts_unless_unsettled((old self).batter_at(game, cell)) {
    keeps_confirmed(old self, self)
  } by {
    violation.confirmed_stays_confirmed(old self, self, (game, cell))
  }

  was = @batters.get((game, cell))
  for side in Side.all {
    if report_in(was, side)?.account != batter.report_of(side)?.account {
      @book_versions.put((game, side.name), tx.new_id())
    }
  }

  if batter == Batter {} {
    @batters.remove((game, cell))
  } else if was?.batter != batter {
    @batters.put((game, cell), StoredBatter { batter, version: tx.new_id() })
  }
}
