// Lemmas that connect a player's workdays to the stored batters.
part of violation

proof fn same_rest(state: State, player: Str, days: [Workday], date: Date) {
  require every it in days { workday.is_workday(state, player, it) }
  claim every it in days {
    it.charged.makes_rest_day(date)
      == requires_rest_on(state, all_pitches(player, it.charged.date), date)
  } by {
    workday.same_limit_and_rest(state, all_pitches(player, it.charged.date), it.charged)
  }

  claim every it in days {
    it.without_unsettled.makes_rest_day(date)
      == requires_rest_on(state, without_unsettled(player, it.charged.date), date)
  } by {
    workday.same_limit_and_rest(
      state,
      without_unsettled(player, it.charged.date),
      it.without_unsettled,
    )
  }

  claim every pitched: Date {
    if requires_rest_on(state, all_pitches(player, pitched), date)
        or requires_rest_on(state, without_unsettled(player, pitched), date) {
      has_pitched(state, all_pitches(player, pitched))
    }
  }
}

proof fn one_stays_confirmed(
  before: State,
  after: State,
  key: (Text, Cell),
  player: Str,
  date: Date,
  kind: Kind,
) {
  require counting.recounts_only_unsettled(before, after, key)
  require is_confirmed(before, player, date, kind)
  claim is_confirmed(after, player, date, kind)
  claim holds(after, player, date, kind)

  prove every day: Date {
    counting.is_no_better(
      before,
      without_unsettled(player, day),
      after,
      without_unsettled(player, day),
    )
      and counting.is_no_better(
        before,
        without_unsettled(player, day),
        after,
        all_pitches(player, day),
      )
  } by {
    counting.the_evidence_stays(before, after, key, without_unsettled(player, day))
    counting.the_evidence_stays(before, after, key, all_pitches(player, day))
  }
}
