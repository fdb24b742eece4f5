// Lemmas that connect a player's workdays to the stored batters.
part of violation

proof fn same_rest(state: State, player: Str, days: [Workday], date: Date) {
  require every it in days { workday.is_workday(state, player, it) }
  claim every it in days {
    rest_covers(it.charged, it.date, date)
      == requires_rest_on(state, all_pitches(player, it.date), date)
  }

  claim every it in days {
    (it.certain is some(tally) and rest_covers(tally, it.date, date))
      == requires_rest_on(state, certain_pitches(player, it.date), date)
  }

  claim every pitched: Date {
    if requires_rest_on(state, all_pitches(player, pitched), date)
        or requires_rest_on(state, certain_pitches(player, pitched), date) {
      has_pitched(state, all_pitches(player, pitched))
    }
  }
}
