// The lookups that the routes, the rules and the claims share.
part of state

// Returns the limits that are in force for a level on a date.
pub fn State.limits_on(self, level: Str, date: Date) -> Limits? {
  claim every limits: Limits { (result == limits) == @are_in_force(level, date, limits) }

  for row in @limits.all().under(level).reversed() {
    invariant every from: Date {
      if from <= date and @limits.row((level, from)) is not none {
        _rest.rows_left().has((level, from))
      }
    }

    from = row.key().1
    if from > date { continue }
    prove row.key().0 == level
    prove @is_latest_change(level, from, date)

    return row.value()
  }

  none
}

// `id` is that of a squad with a game on that date.
pub fn State.squad_limits(self, id: Str, date: Date) -> Limits {
  claim every limits: Limits { (result == limits) == @has_limits(id, date, limits) }
  claim @has_limits(id, date, result)

  squad = @squads.get(id) else panic("squads are never removed")
  @limits_on(squad.level, date) else panic("a game is only scheduled once it has limits")
}

// `id` has to come from a stored row.
pub fn State.stored_game(self, id: Str) -> Game {
  @games.get(id) else panic("games are never removed")
}

pub fn State.has_role(self, member: Str, squad: Str, role: Role) -> Bool {
  // The rules and the routes both call this, so only this claim would notice a mistake in it.
  claim result
    == (@appointments.row((squad, member)) is some(row) and any held in row.roles { held == role })

  @appointments.get((squad, member)) is some(appointment) and appointment.roles.has(role)
}

// Whether each pitcher in the account is, or has been, on the squad that's in the field.
pub fn State.has_pitchers(self, game: Game, cell: Cell, account: Account) -> Bool {
  account.throws.all(throws => @rosters.has((game.squad(cell.pitching_side()), throws.pitcher)))
}

// Whether the pitches that have been reported in a game would still belong to it, if it were
// changed.
pub fn State.keeps_pitches(self, id: Str, was: Game, changed: Game) -> Bool {
  has_same_squads = was.home == changed.home and was.away == changed.away
  @batters.all().under(id).values().all(stored => {
    has_same_squads and stored.batter.standing().all(account => changed.has_dates(account))
  })
}

// It's empty for a book that hasn't changed since these were first kept.
pub fn State.book_version(self, game: Str, side: Side) -> Text {
  @book_versions.get((game, side.name)) else ""
}

fn report_in(stored: StoredBatter?, side: Side) -> Report? { (try stored).batter.report_of(side) }

// ## The rules as the claims state them

// A place with no row has a batter of whom nobody has said anything.
pub spec fn State.batter_at(self, game: Str, cell: Cell) -> Batter {
  @batters.row((game, cell))?.batter else Batter {}
}

// The visitors are in the field in the bottom of an inning.
pub spec fn State.is_in_field(self, squad: Str, key: (Text, Cell)) -> Bool {
  @games.row(key.0) is some(game) and squad == if key.1.is_bottom { game.away } else { game.home }
}

pub spec fn State.has_limits(self, squad: Str, date: Date, limits: Limits) -> Bool {
  @squads.row(squad) is some(it) and @are_in_force(it.level, date, limits)
}

pub spec fn State.are_in_force(self, level: Str, date: Date, limits: Limits) -> Bool {
  any from: Date {
    @is_latest_change(level, from, date) and @limits.row((level, from)) == limits
  }
}

// Whether the level's limits were set on `from`, and not again through `date`.
spec fn State.is_latest_change(self, level: Str, from: Date, date: Date) -> Bool {
  from <= date and @limits.row((level, from)) is not none and every other: Date {
    if from < other <= date { @limits.row((level, other)) is none }
  }
}
