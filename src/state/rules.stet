// The rules that every change to the tables has to follow. state.tests breaks each on purpose.
part of state

pub State is saved_state.Stored {
  keeps_members = true

  // A `proved require` has to be in this very function, so only the longer tests are apart from it.
  fn rules(before: State, after: State, edit tx: Tx) {
    // A new table won't compile until it's listed here.
    State {
      limits,
      squads,
      appointments,
      players,
      rosters,
      games,
      batters: _,
      book_versions: _,
      decisions,
    } = after

    is_official = tx.role >= official_role

    // ## The league

    kept_limits = tx.keeps_rule(
      "only an official sets limits, and they're never removed",
      limits.all_changes(before.limits, (_, _, row) => is_official and row is not none),
    )
    proved require kept_limits

    kept_squads = tx.keeps_rule(
      "only an official sets up squads, and they're never removed",
      squads.all_changes(before.squads, (_, _, row) => is_official and row is not none),
    )
    proved require kept_squads

    kept_staff = tx.keeps_rule(
      "only an official appoints and dismisses staff",
      appointments.all_changes(before.appointments, (_, _, _) => is_official),
    )
    proved require kept_staff

    kept_rosters = tx.keeps_rule(
      "only an official edits players and rosters, and neither is forgotten",
      players.all_changes(before.players, (_, _, row) => is_official and row is not none)
        and rosters.all_changes(before.rosters, (_, _, row) => is_official and row is not none),
    )
    proved require kept_rosters

    kept_games = tx.keeps_rule(
      "only an official schedules games, and they're never removed",
      games.all_changes(before.games, (_, _, row) => is_official and row is not none),
    )
    proved require kept_games

    kept_level =
      tx.keeps_rule("a squad's level is fixed once it has a game", levels_stay(before, after))
    proved require kept_level

    tx.guard_rule(
      "a game keeps the squads and dates of its pitches",
      games_keep_pitches(before, after),
    )

    // ## Batters

    tx.guard_rule(
      "pitches are thrown on a game's dates, by the squad in the field",
      pitches_fit_games(before, after),
    )

    kept_own_book = tx.keeps_rule(
      "only a team's own scorer writes in its book",
      is_in_own_books(before, after, tx.user_id),
    )
    proved require kept_own_book

    tx.guard_rule(
      "a book gets a later version whenever one of its accounts changes",
      book_versions_advance(before, after),
    )

    kept_rulings = tx.keeps_rule(
      "only an official settles a batter, and a ruling is never removed",
      rulings_stay(before, after, is_official),
    )
    proved require kept_rulings

    kept_overruling = tx.keeps_rule(
      "only a ruling overrules a count, and only a change to it makes it count again",
      overruled_counts_stay(before, after, is_official),
    )
    proved require kept_overruling

    tx.guard_rule(
      "a book has at most 500 batters",
      books_are_within_quota(before, after),
      message: "A team's book can have at most 500 batters in one game.",
    )

    // ## Decisions

    kept_decisions = tx.keeps_rule(
      "only an official decides a violation, and a decision is never removed",
      decisions.all_changes(before.decisions, (_, _, row) => is_official and row is not none),
    )
    proved require kept_decisions

    kept_confirmed = tx.keeps_rule(
      "only confirmed facts are upheld",
      decisions.all_changes(before.decisions, (_, _, row) => {
        row?.outcome != :upheld or row?.facts.evidence == :confirmed
      }),
    )
    proved require kept_confirmed
  }
}

// Otherwise the pitches that a squad has thrown would be judged by another level's limits.
fn levels_stay(before: State, after: State) -> Bool {
  after.squads.all_changes(before.squads, (id, was, now) => {
    was is none or was?.level == now?.level or before.games.count_by(it => it.squad, id) == 0
  })
}

fn games_keep_pitches(before: State, after: State) -> Bool {
  after.games.all_changes(before.games, (id, was, now) => match (was, now) {
    (some(old_game), some(new_game)) => after.keeps_pitches(id, old_game, new_game)
    else => true
  })
}
