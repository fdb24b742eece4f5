// Lemmas that connect a player's workdays to the stored batters.
part of violation

proof fn same_rest(state: State, player: Str, days: [Workday], date: Date) {
  require every it in days { workday.is_workday(state, player, it) }
  claim every it in days {
    rest_covers(it.charged, it.date, date)
      == requires_rest_on(state, all_pitches(player, it.date), date)
  }

  claim every it in days {
    (it.certain is some(tally) and rest_covers(tally, it.date, date))
      == requires_rest_on(state, certain_pitches(player, it.date), date)
  }

  claim every pitched: Date {
    if requires_rest_on(state, all_pitches(player, pitched), date)
        or requires_rest_on(state, certain_pitches(player, pitched), date) {
      has_pitched(state, all_pitches(player, pitched))
    }
  }
}

proof fn one_stays_confirmed(
  before: State,
  after: State,
  key: (Text, Cell),
  player: Str,
  date: Date,
  kind: Kind,
) {
  require workday.keeps_certain_batters(before, after, key)
  require is_confirmed(before, player, date, kind)
  claim is_confirmed(after, player, date, kind)
  claim holds(after, player, date, kind)

  prove every day: Date {
    workday.is_no_better(before, certain_pitches(player, day), after, certain_pitches(player, day))
      and workday.is_no_better(
        before,
        certain_pitches(player, day),
        after,
        all_pitches(player, day),
      )
  } by {
    workday.certain_pitches_stay(before, after, key, certain_pitches(player, day))
    workday.certain_pitches_stay(before, after, key, all_pitches(player, day))
  }
}
