// Lemmas that connect a player's workdays to the stored batters.
part of violation

proof fn same_rest(state: State, player: Str, days: [Workday], date: Date) {
  require every it in days { workday.is_workday(state, player, it) }
  claim every it in days {
    rest_covers(it.charged, it.date, date)
      == requires_rest_on(state, all_pitches(player, it.date), date)
  }

  claim every it in days {
    (it.without_unsettled is some(tally) and rest_covers(tally, it.date, date))
      == requires_rest_on(state, without_unsettled(player, it.date), date)
  }

  claim every pitched: Date {
    if requires_rest_on(state, all_pitches(player, pitched), date)
        or requires_rest_on(state, without_unsettled(player, pitched), date) {
      has_pitched(state, all_pitches(player, pitched))
    }
  }
}

proof fn one_stays_confirmed(
  before: State,
  after: State,
  key: (Text, Cell),
  player: Str,
  date: Date,
  kind: Kind,
) {
  require workday.recounts_only_unsettled(before, after, key)
  require is_confirmed(before, player, date, kind)
  claim is_confirmed(after, player, date, kind)
  claim holds(after, player, date, kind)

  prove every day: Date {
    workday.is_no_better(
      before,
      without_unsettled(player, day),
      after,
      without_unsettled(player, day),
    )
      and workday.is_no_better(
        before,
        without_unsettled(player, day),
        after,
        all_pitches(player, day),
      )
  } by {
    workday.the_evidence_stays(before, after, key, without_unsettled(player, day))
    workday.the_evidence_stays(before, after, key, all_pitches(player, day))
  }
}
