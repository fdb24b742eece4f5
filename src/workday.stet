// Reads a player's pitches of one date, for every squad and game. Nothing here is stored, so a late
// report, a correction or a ruling takes effect at once.
import json { Json }
import time { Date }
import ./batter { highest_count }
import ./cell { Cell }
import ./counting {
  Counting, Row, all_pitches, count_in, has_pitched, is_judged_by, total_of, without_unsettled,
}
import ./game { Starts }
import ./limits { Limits }
import ./state { State, StoredBatter }
import ./tally { Tally }

part proofs/workday

// A batter whom a player faced on the date, and what he's charged for that.
pub data Faced {
  game: Text,
  cell: Cell,
  squad: Text,
  pitches: Size,
  is_unsettled: Bool,
  starts: Starts,  // the game's, on that date
  limits: Limits,  // those of the squad in the field
}

// A batter who saw none of the player's pitches never counts.
pub fn Faced.counts(self, skips_unsettled: Bool) -> Bool {
  @pitches > 0 and not (skips_unsettled and @is_unsettled)
}

// A player's batters of one date, and what they add up to.
pub data Workday {
  batters: List<Faced>,  // by game, and in playing order
  charged: Tally,
  without_unsettled: Tally,  // what's left if only agreed and settled batters count
}

pub fn on(state: State, player: Str, date: Date) -> Workday {
  claim result.charged.date == date and is_workday(state, player, result)

  batters = faced_on(state, player, date)
  proof tally_is_of_the_rows(state, all_pitches(player, date), batters)
  proof tally_is_of_the_rows(state, without_unsettled(player, date), batters)
  Workday {
    charged: add_up(date, batters, skips_unsettled: false),
    without_unsettled: add_up(date, batters, skips_unsettled: true),
    batters,
  }
}

// Returns one for each date on which an account that stands names him, oldest first.
pub fn all_of(state: State, player: Str) -> List<Workday> {
  claim every day in result { is_workday(state, player, day) }
  claim every date in dates_named(state, player) {
    any day in result { day.charged.date == date }
  }

  dates_named(state, player).map(date => on(state, player, date))
}

// What a player is charged for one game on one date.
pub data Appearance is Json { game: Text, squad: Text, pitches: Int }

// Returns his count for each game. The squad is in the key because he can be on both rosters.
pub fn Workday.games(self) -> List<Appearance> {
  claim result.sum(it => it.pitches) == @batters.sum(it => it.pitches)
  claim every it in result { it.pitches >= 0 }
  claim every squad: Text {
    (any it in result { it.squad == squad and it.pitches > 0 }) == has_pitches_for(@batters, squad)
  }

  claim every game: Text {
    (any it in result { it.game == game }) == has_game(@batters, game)
  }

  var found = Map<(Text, Text), Appearance>()
  for done, faced in @batters {
    invariant found.values().sum(it => it.pitches) == @batters[..done].sum(it => it.pitches)
    invariant every key, it in found { it.game == key.0 and it.squad == key.1 and it.pitches >= 0 }
    invariant every _, it in found { it.pitches == 0 or has_pitches_for(@batters, it.squad) }
    invariant every _, it in found { has_game(@batters, it.game) }
    invariant every at in 0..done {
      found.get((@batters[at].game, @batters[at].squad)) is some(it)
        and it.pitches >= @batters[at].pitches
    }

    edit appearance = found.get_or_insert((faced.game, faced.squad), Appearance {
      game: faced.game,
      squad: faced.squad,
      pitches: 0,
    })

    appearance.pitches += faced.pitches
  }

  found.values()
}

// Returns the dates on which an account that stands names him, reading just one batter of each.
fn dates_named(state: State, player: Str) -> List<Date> {
  var dates = List<Date>()
  loop {
    var later = state.batters.all_by(it => it.pitcher).under(player)
    if dates.last() is some(last) { later = later.after((player, last)) }
    dates.push((later.next() else return dates).walk_key().1)
  }
}

// Returns the batters for whom an account that stands names the player on that date.
fn stored_naming(state: State, player: Str, date: Date) -> List<((Text, Cell), StoredBatter)> {
  spec named = state.batters.entries().filter(row => row.1.batter.names(player, date))
  claim identical(result, named)

  rows = state.batters.all_with_key(it => it.pitcher, (player, date)).to_list()
  prove every row in rows { state.batters.entries().has(row) }
  prove every row in rows { named.has(row) }
  prove every row in named { rows.has(row) }
  proof same_members_sorted(rows, named, (a, b) => a.0 < b.0)
  rows
}

fn faced_on(state: State, player: Str, date: Date) -> List<Faced> {
  claim are_faced(state, player, date, result)

  rows = stored_naming(state, player, date)
  var batters = List<Faced>()
  for done, ((game, cell), stored) in rows {
    invariant batters.size == done
    invariant every at in 0..done { describes(state, player, date, batters[at], rows[at]) }

    pitches = stored.batter.charged(player, date)
    is_unsettled = stored.batter.is_unsettled()

    // The officials' list reads every batter of the season, so this saves most of its lookups.
    if batters.last() is some(last)
        and last.game == game
        and last.cell.is_bottom == cell.is_bottom {
      batters.push(Faced { ..last, cell, pitches, is_unsettled })
      continue
    }

    scheduled = state.stored_game(game)
    squad: Text = scheduled.squad(cell.pitching_side())
    starts = scheduled.starts_with_pitches(date)
    limits = state.squad_limits(squad, date)
    batters.push(Faced { game, cell, squad, pitches, is_unsettled, starts, limits })
  }

  batters
}

fn add_up(date: Date, batters: [Faced], skips_unsettled: Bool) -> Tally {
  claim result.date == date
  claim result.pitches == batters.sum(it => count_of(it, skips_unsettled))
  claim every limits: Limits {
    result.limits.has(limits)
      == any it in batters { count_of(it, skips_unsettled) > 0 and it.limits == limits }
  }

  var total = Tally { date }
  for it in batters {
    if it.counts(skips_unsettled) { total.add(it.pitches, it.limits) }
  }

  total
}

// ## The rules as the claims state them

pub spec fn is_workday(state: State, player: Str, day: Workday) -> Bool {
  date = day.charged.date
  are_faced(state, player, date, day.batters)
    and is_tally_of(state, all_pitches(player, date), day.charged)
    and is_tally_of(state, without_unsettled(player, date), day.without_unsettled)
}

// Whether it has just those pitches, and the limits that judge them.
pub spec fn is_tally_of(state: State, which: Counting, tally: Tally) -> Bool {
  tally.date == which.date
    and tally.pitches == total_of(state, which)
    and (tally.pitches > 0) == has_pitched(state, which)
    and every limits: Limits {
      tally.limits.has(limits) == is_judged_by(state, which, limits)
    }
}

spec fn has_pitches_for(batters: [Faced], squad: Str) -> Bool {
  any it in batters { it.squad == squad and it.pitches > 0 }
}

pub spec fn has_game(batters: [Faced], game: Str) -> Bool {
  any it in batters { it.game == game }
}
