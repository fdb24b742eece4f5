// Lemmas that go from what an adoption does to each batter to the harm that it can't do.
part of adoption

proof fn each_half_is_kept(before: State, after: State, game: Str, side: Side, adoption: Adoption) {
  require is_adopted(before, after, game, side, adoption)
  claim every is_bottom: Bool {
    if has_kept(before, game, side, is_bottom) { has_kept(after, game, side, is_bottom) }
  }

  prove every cell: Cell {
    if is_asked_for(cell, adoption) and is_to_copy(before.batter_at(game, cell), side) {
      after.batter_at(game, cell).report_of(side) is not none
    }
  }
}

proof fn no_change_is_lowered(
  before: State,
  after: State,
  game: Str,
  side: Side,
  adoption: Adoption,
) {
  require is_adopted(before, after, game, side, adoption),
    not is_stale(before, game, side, adoption)
  claim every cell: Cell, pitcher: Text, date: Date {
    if has_changed_since(before, game, cell, adoption) {
      highest_count(after.batter_at(game, cell), pitcher, date)
        >= highest_count(before.batter_at(game, cell), pitcher, date)
    }
  }
}
