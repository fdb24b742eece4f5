// A lemma that connects the games of the batters that he faced to the stored ones.
part of current_batter

proof fn same_last_game(state: State, player: Str, date: Date, faced: [Faced]) {
  require are_faced(state, player, date, faced)
  claim if last_game(faced) is some(game) { is_last_game(state, game, player, date) }
  claim every game: Text {
    if is_last_game(state, game, player, date) { last_game(faced) == game }
  }

  prove every game: Text {
    workday.has_game(faced, game) == appears_in(state, game, player, date)
  }

  prove every it in faced { workday.has_starts(state, it.game, date, it.starts) }
  prove every it in faced {
    every other in faced {
      it.starts.is_wholly_before(other.starts) == is_wholly_before(state, it.game, other.game, date)
    }
  }
}
