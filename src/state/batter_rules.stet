// The tests behind the rules on batters, which `State.rules` names and applies.
part of state

fn pitches_fit_games(before: State, after: State) -> Bool {
  after.batters.all_changes(before.batters, ((id, cell), _, now) => {
    stored = now else return true
    after.games.get(id) is some(game) and stored.batter.standing().all(account => {
      game.has_dates(account) and after.has_pitchers(game, cell, account)
    })
  })
}

fn is_in_own_books(before: State, after: State, writer: Str) -> Bool {
  after.batters.all_changes(before.batters, ((id, _), was, now) => Side.all.all(side => {
    report_in(was, side)?.account == report_in(now, side)?.account
      or (after.games.get(id) is some(game) and before.has_role(writer, game.squad(side), :scorer))
  }))
}

// Otherwise a scorer could adopt an account that she hasn't seen.
fn book_versions_advance(before: State, after: State) -> Bool {
  after.book_versions.all_changes(
    before.book_versions,
    (_, was, now) => (now else "") > (was else ""),
  )
    and after.batters.all_changes(before.batters, ((id, _), was, now) => Side.all.all(side => {
      report_in(was, side)?.account == report_in(now, side)?.account
        or after.book_version(id, side) != before.book_version(id, side)
    }))
}

fn rulings_stay(before: State, after: State, is_official: Bool) -> Bool {
  after.batters.all_changes(before.batters, (_, was, now) => {
    (old_ruling, new_ruling) = (was?.batter.ruling, now?.batter.ruling)
    if is_official {
      old_ruling is none or new_ruling is not none
    } else {
      old_ruling == new_ruling
    }
  })
}

fn overruled_counts_stay(before: State, after: State, is_official: Bool) -> Bool {
  after.batters.all_changes(before.batters, (_, was, now) => Side.all.all(side => {
    earlier = report_in(was, side)
    report = report_in(now, side) else return true
    if earlier == report { return true }
    if report.predates_ruling { return is_official and now?.batter.ruling is not none }
    last = earlier else return report.still_overruled.is_empty()
    last.account != report.account and keeps_overruling(last, report, was?.batter.ruling)
  }))
}

const max_batters_in_book = 500

// Each side has its own quota, so that neither can shut the other out.
fn books_are_within_quota(before: State, after: State) -> Bool {
  after.batters.all_changes(before.batters, ((id, _), _, _) => Side.all.all(side => {
    after.batters.count_by(it => it.book, (id, side.name)) <= max_batters_in_book
  }))
}
