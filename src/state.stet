// The stored data, and the rules that every change to it has to follow.
import json { Json }
import time { Date }
import server/saved_state { Tx }
import server/store
import ./batter { Account, Batter, Report, Side, keeps_overruling }
import ./cell { Cell }
import ./game { Game }
import ./limits { Limits }
import ./names { Id, Name }
import ./violation { Decision, keeps_confirmed }

// An account with this role, or a higher one, is an official's.
pub const official_role = 1

// The official whom the operator names, who appoints and dismisses the others.
pub const chief_role = 2

// One of a school's teams, such as its junior varsity.
pub data Squad { name: Name, level: Id }

pub type Role = coach | scorer
pub Role is Json

pub type Roles = List<Role> where 1 <= it.size <= 2, "must have one or two roles"
pub data Appointment { roles: Roles }

pub data Player { name: Name }

// A player who has left is remembered, so that a late report can still name him.
pub type Membership = active | left

pub data GameIndexes {
  squad: store.Index<Text>,
  schedule: store.Index<(Text, Moment)>,  // by squad, and when the game begins
}

pub GameIndexes is store.Indexes<Text, Game> {
  fn add_keys(edit self, _id: Text, game: Game) {
    start = game.sessions[0].date.at(game.sessions[0].time)
    @squad.add(game.home)
    @squad.add(game.away)
    @schedule.add((game.home, start))
    @schedule.add((game.away, start))
  }
}

// `version` changes whenever the batter does.
pub data StoredBatter { batter: Batter, version: Text }

pub data BatterIndexes {
  book: store.Index<(Text, Text)>,     // by game, and each side that has a report
  unsettled: store.Index<Text>,        // by the name of its Agreement, if it needs a ruling
  pitcher: store.Index<(Text, Date)>,  // by each pitcher and date in an account that stands
}

pub BatterIndexes is store.Indexes<(Text, Cell), StoredBatter> {
  fn add_keys(edit self, key: (Text, Cell), stored: StoredBatter) {
    claim every pitcher: Text, date: Date {
      @pitcher.has((pitcher, date))
        == ((old @pitcher).has((pitcher, date)) or stored.batter.names(pitcher, date))
    }

    for side in Side.all {
      if stored.batter.report_of(side) is not none { @book.add((key.0, side.name)) }
    }

    if stored.batter.is_unsettled() { @unsettled.add(stored.batter.agreement().name) }
    accounts = stored.batter.standing()
    for done, account in accounts {
      invariant every pitcher: Text, date: Date {
        @pitcher.has((pitcher, date))
          == ((old @pitcher).has((pitcher, date))
            or any at in 0..done { accounts[at].names(pitcher, date) })
      }

      add_pitchers(edit @pitcher, account)
    }
  }
}

fn add_pitchers(edit index: store.Index<(Text, Date)>, account: Account) {
  claim every pitcher: Text, date: Date {
    index.has((pitcher, date)) == ((old index).has((pitcher, date)) or account.names(pitcher, date))
  }

  for done, throws in account.throws {
    invariant every pitcher: Text, date: Date {
      index.has((pitcher, date))
        == ((old index).has((pitcher, date)) or any at in 0..done {
          account.throws[at].pitcher == pitcher and account.throws[at].date == date
        })
    }

    index.add((throws.pitcher, throws.date))
  }
}

const max_batters_in_book = 500

pub type State {
  // By level, and the date on which they take effect.
  pub limits: store.Table<(Text, Date), Limits> = store.Table(),
  pub squads: store.Table<Text, Squad> = store.Table(),
  // By squad and member.
  pub appointments: store.Table<(Text, Text), Appointment> = store.Table(),
  pub players: store.Table<Text, Player> = store.Table(),
  // By squad and player.
  pub rosters: store.Table<(Text, Text), Membership> = store.Table(),
  pub games: store.Table<Text, Game, store.InMemory, GameIndexes> = store.Table(),
  // By game and cell.
  pub batters: store.Table<(Text, Cell), StoredBatter, store.InMemory, BatterIndexes> =
    store.Table(),
  // By game, and the name of a side. It's new whenever one of that book's accounts changes.
  pub book_versions: store.Table<(Text, Text), Text> = store.Table(),
  // By a violation's player and date, and the name of its kind.
  pub decisions: store.Table<(Text, Date, Text), Decision> = store.Table(),
}

pub State is store.Tables

pub const database = saved_state.Database<State>.new()

// Returns the limits that are in force for a level on a date.
pub fn State.limits_on(self, level: Str, date: Date) -> Limits? {
  claim every limits: Limits { (result == limits) == @are_in_force(level, date, limits) }

  for row in @limits.all().under(level).reversed() {
    invariant every from: Date {
      if from <= date and @limits.row((level, from)) is not none {
        _rest.rows_left().has((level, from))
      }
    }

    from = row.key().1
    if from > date { continue }
    prove row.key().0 == level
    prove @is_latest_change(level, from, date)

    return row.value()
  }

  none
}

pub spec fn State.are_in_force(self, level: Str, date: Date, limits: Limits) -> Bool {
  any from: Date {
    @is_latest_change(level, from, date) and @limits.row((level, from)) == limits
  }
}

// Whether the level's limits were set on `from`, and not again through `date`.
spec fn State.is_latest_change(self, level: Str, from: Date, date: Date) -> Bool {
  from <= date and @limits.row((level, from)) is not none and every other: Date {
    if from < other <= date { @limits.row((level, other)) is none }
  }
}

pub fn State.has_role(self, member: Str, squad: Str, role: Role) -> Bool {
  // The rules and the routes both call this, so only this claim would notice a mistake in it.
  claim result
    == (@appointments.row((squad, member)) is some(row) and any held in row.roles { held == role })

  @appointments.get((squad, member)) is some(appointment) and appointment.roles.has(role)
}

// Whether each pitcher in the account is, or has been, on the squad that's in the field.
pub fn State.has_pitchers(self, game: Game, cell: Cell, account: Account) -> Bool {
  account.throws.all(throws => @rosters.has((game.squad(cell.pitching_side()), throws.pitcher)))
}

// Whether the pitches that have been reported in a game would still belong to it, if it were
// changed.
pub fn State.keeps_pitches(self, id: Str, was: Game, changed: Game) -> Bool {
  has_same_squads = was.home == changed.home and was.away == changed.away
  @batters.all().under(id).values().all(stored => {
    has_same_squads and stored.batter.standing().all(account => changed.has_dates(account))
  })
}

// It's empty for a book that hasn't changed since these were first kept.
pub fn State.book_version(self, game: Str, side: Side) -> Text {
  @book_versions.get((game, side.name)) else ""
}

// A place with no row has a batter of whom nobody has said anything.
pub spec fn State.batter_at(self, game: Str, cell: Cell) -> Batter {
  @batters.row((game, cell))?.batter else Batter {}
}

pub fn State.put_batter(edit self, edit tx: Tx, game: Str, cell: Cell, batter: Batter) {
  claim @batter_at(game, cell) == batter
  claim @batters.differs_only_at(old @batters, (game, cell))

  // A repeat keeps the version, so it doesn't make an official's ruling stale.
  claim if batter != Batter {} and (old @batters).row((game, cell))?.batter == batter {
    @batters.row((game, cell)) == (old @batters).row((game, cell))
  }

  // Every report, withdrawal, ruling and adoption is saved here.
  claim if batter.keeps_counts_unless_unsettled((old self).batter_at(game, cell)) {
    keeps_confirmed(old self, self)
  } by {
    violation.confirmed_stays_confirmed(old self, self, (game, cell))
  }

  was = @batters.get((game, cell))
  for side in Side.all {
    if report_in(was, side)?.account != batter.report_of(side)?.account {
      @book_versions.put((game, side.name), tx.new_id())
    }
  }

  if batter == Batter {} {
    @batters.remove((game, cell))
  } else if was?.batter != batter {
    @batters.put((game, cell), StoredBatter { batter, version: tx.new_id() })
  }
}

pub State is saved_state.Stored {
  keeps_members = true

  fn rules(before: State, after: State, edit tx: Tx) {
    // A new table won't compile until it's listed here.
    State {
      limits,
      squads,
      appointments,
      players,
      rosters,
      games,
      batters,
      book_versions,
      decisions,
    } = after

    is_official = tx.role >= official_role

    kept_limits = tx.keeps_rule(
      "only an official sets limits, and they're never removed",
      limits.all_changes(before.limits, (_, _, row) => is_official and row is not none),
    )
    proved require kept_limits

    kept_squads = tx.keeps_rule(
      "only an official sets up squads, and they're never removed",
      squads.all_changes(before.squads, (_, _, row) => is_official and row is not none),
    )
    proved require kept_squads

    kept_staff = tx.keeps_rule(
      "only an official appoints and dismisses staff",
      appointments.all_changes(before.appointments, (_, _, _) => is_official),
    )
    proved require kept_staff

    kept_rosters = tx.keeps_rule(
      "only an official edits players and rosters, and neither is forgotten",
      players.all_changes(before.players, (_, _, row) => is_official and row is not none)
        and rosters.all_changes(before.rosters, (_, _, row) => is_official and row is not none),
    )
    proved require kept_rosters

    kept_games = tx.keeps_rule(
      "only an official schedules games, and they're never removed",
      games.all_changes(before.games, (_, _, row) => is_official and row is not none),
    )
    proved require kept_games

    // Otherwise the pitches that it has thrown would be judged by another level's limits.
    kept_level = tx.keeps_rule(
      "a squad's level is fixed once it has a game",
      squads.all_changes(before.squads, (id, was, now) => {
        was is none or was?.level == now?.level or before.games.count_by(it => it.squad, id) == 0
      }),
    )
    proved require kept_level

    tx.guard_rule(
      "a game keeps the squads and dates of its pitches",
      games.all_changes(before.games, (id, was, now) => match (was, now) {
        (some(old_game), some(new_game)) => after.keeps_pitches(id, old_game, new_game)
        else => true
      }),
    )

    tx.guard_rule(
      "pitches are thrown on a game's dates, by the squad in the field",
      batters.all_changes(before.batters, ((id, cell), _, now) => {
        stored = now else return true
        games.get(id) is some(game) and stored.batter.standing().all(account => {
          game.has_dates(account) and after.has_pitchers(game, cell, account)
        })
      }),
    )

    kept_own_book = tx.keeps_rule(
      "only a team's own scorer writes in its book",
      batters.all_changes(before.batters, ((id, _), was, now) => Side.all.all(side => {
        report_in(was, side)?.account == report_in(now, side)?.account
          or (games.get(id) is some(game)
            and before.has_role(tx.user_id, game.squad(side), :scorer))
      })),
    )
    proved require kept_own_book

    // Otherwise a scorer could adopt an account that she hasn't seen.
    tx.guard_rule(
      "a book gets a later version whenever one of its accounts changes",
      book_versions.all_changes(
        before.book_versions,
        (_, was, now) => (now else "") > (was else ""),
      )
        and batters.all_changes(before.batters, ((id, _), was, now) => Side.all.all(side => {
          report_in(was, side)?.account == report_in(now, side)?.account
            or after.book_version(id, side) != before.book_version(id, side)
        })),
    )

    kept_rulings = tx.keeps_rule(
      "only an official settles a batter, and a ruling is never removed",
      batters.all_changes(before.batters, (_, was, now) => {
        (old_ruling, new_ruling) = (was?.batter.ruling, now?.batter.ruling)
        if is_official {
          old_ruling is none or new_ruling is not none
        } else {
          old_ruling == new_ruling
        }
      }),
    )
    proved require kept_rulings

    kept_overruling = tx.keeps_rule(
      "only a ruling overrules a count, and only a change to it makes it count again",
      batters.all_changes(before.batters, (_, was, now) => Side.all.all(side => {
        earlier = report_in(was, side)
        report = report_in(now, side) else return true
        if earlier == report { return true }
        if report.predates_ruling { return is_official and now?.batter.ruling is not none }
        last = earlier else return report.still_overruled.is_empty()
        last.account != report.account and keeps_overruling(last, report, was?.batter.ruling)
      })),
    )
    proved require kept_overruling

    kept_decisions = tx.keeps_rule(
      "only an official decides a violation, and a decision is never removed",
      decisions.all_changes(before.decisions, (_, _, row) => is_official and row is not none),
    )
    proved require kept_decisions

    kept_confirmed = tx.keeps_rule(
      "only confirmed facts are upheld",
      decisions.all_changes(before.decisions, (_, _, row) => {
        row?.outcome != :upheld or row?.facts.evidence == :confirmed
      }),
    )
    proved require kept_confirmed

    // Each side has its own quota, so that neither can shut the other out.
    tx.guard_rule(
      "a book has at most 500 batters",
      batters.all_changes(before.batters, ((id, _), _, _) => Side.all.all(side => {
        batters.count_by(it => it.book, (id, side.name)) <= max_batters_in_book
      })),
      message: "A team's book can have at most 500 batters in one game.",
    )
  }
}

fn report_in(stored: StoredBatter?, side: Side) -> Report? { (try stored).batter.report_of(side) }
