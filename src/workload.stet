// Follows a player through every squad and game. Nothing here is stored, so a late report, a
// correction or a ruling takes effect at once.
import time { Date }
import ./batter { Batter, highest_count }
import ./cell { Cell }
import ./clearance { Clearance, Outing, OutingPitches, total_on }
import ./current_batter
import ./game_order
import ./limits { Limits, max_rest_days }
import ./state { StoredBatter, State }

part proofs/workload

// What a player is charged for one game on one date.
pub data Appearance { game: Text, squad: Text, pitches: Int }

// Returns the batters for whom an account that stands names the player on that date.
pub fn batters_faced(state: State, player: Str, date: Date) -> List<((Text, Cell), StoredBatter)> {
  spec named = state.batters.entries().filter(row => row.1.batter.names(player, date))
  claim identical(result, named)

  rows = state.batters.all_with_key(it => it.pitcher, (player, date)).to_list()
  prove every row in rows { state.batters.entries().has(row) }
  prove every row in rows { named.has(row) }
  prove every row in named { rows.has(row) }
  proof same_members_sorted(rows, named, (a, b) => a.0 < b.0)
  rows
}

// Returns one for each batter.
fn charges_on(state: State, player: Str, date: Date) -> List<Appearance> {
  claim result.sum(it => it.pitches) == charged_on(state, player, date)
  claim every it in result { it.pitches >= 0 }
  claim every squad: Text {
    has_pitches_for(result, squad) == has_pitched_for(state, player, date, squad)
  }

  claim every game: Text {
    has_game(result, game) == appears_in(state, game, player, date)
  }

  rows = batters_faced(state, player, date)
  charges = rows.map((((game, cell), stored)) => Appearance {
    game,
    squad: state.stored_game(game).squad(cell.pitching_side()),
    pitches: stored.batter.charged(player, date),
  })

  prove every at in 0..rows.size {
    charges[at].pitches == highest_count(rows[at].1.batter, player, date)
      and state.is_in_field(charges[at].squad, rows[at].0)
  }

  prove every row in rows { has_game(charges, row.0.0) }
  prove charges.sum(it => it.pitches) == rows.sum(row => highest_count(row.1.batter, player, date))
  charges
}

// The squad is in the key because a player can be on both rosters.
pub fn added_by_game(charges: [Appearance]) -> List<Appearance> {
  proved require every it in charges { it.pitches >= 0 }
  claim result.sum(it => it.pitches) == charges.sum(it => it.pitches)
  claim every it in result { it.pitches >= 0 }
  claim every squad: Text {
    has_pitches_for(result, squad) == has_pitches_for(charges, squad)
  }

  claim every game: Text { has_game(result, game) == has_game(charges, game) }

  var found = Map<(Text, Text), Appearance>()
  for done, charge in charges {
    invariant found.values().sum(it => it.pitches) == charges[..done].sum(it => it.pitches)
    invariant every key, it in found { it.game == key.0 and it.squad == key.1 and it.pitches >= 0 }
    invariant every _, it in found { it.pitches == 0 or has_pitches_for(charges, it.squad) }
    invariant every _, it in found { has_game(charges, it.game) }
    invariant every at in 0..done {
      found.get((charges[at].game, charges[at].squad)) is some(it)
        and it.pitches >= charges[at].pitches
    }

    edit appearance =
      found.get_or_insert((charge.game, charge.squad), Appearance { ..charge, pitches: 0 })
    appearance.pitches += charge.pitches
  }

  found.values()
}

pub fn appearances_on(state: State, player: Str, date: Date) -> List<Appearance> {
  added_by_game(charges_on(state, player, date))
}

pub fn outings_on(state: State, player: Str, date: Date) -> List<Outing> {
  claim every outing in result { outing.date == date }
  claim agrees_with(state, result, player, date)

  appearances = appearances_on(state, player, date)
  var outings = List<Outing>()
  for done, appearance in appearances {
    invariant every outing in outings {
      outing.date == date and has_pitched_under(state, player, date, outing.limits)
    }

    invariant total_on(outings, date) == appearances[..done].sum(it => it.pitches)
    invariant every at in 0..done {
      every limits: Limits {
        if appearances[at].pitches > 0 and state.has_limits(appearances[at].squad, date, limits) {
          has_outing(outings, date, limits)
        }
      }
    }

    // An intentional walk with no pitches doesn't bring that level's limits into play.
    pitches = OutingPitches.of(appearance.pitches) else continue
    limits = state.squad_limits(appearance.squad, date)
    prove has_pitches_for(appearances, appearance.squad)
    prove has_pitched_for(state, player, date, appearance.squad)
    prove has_pitched_under(state, player, date, limits)
    outings.push(Outing { date, pitches, limits })
    prove has_outing(outings, date, outings[outings.size - 1].limits)
  }

  outings
}

// Returns his outings on that date, and on each earlier one whose rest could reach it.
fn recent_outings(state: State, player: Str, date: Date) -> List<Outing> {
  claim every outing in result { 0 <= time.days_between(outing.date, date) <= max_rest_days }
  claim every day: Date {
    if 0 <= time.days_between(day, date) <= max_rest_days {
      agrees_with(state, result, player, day)
    }
  }

  var outings = List<Outing>()
  for days_back in 0..max_rest_days + 1 {
    invariant every outing in outings { 0 <= time.days_between(outing.date, date) < days_back }
    invariant every day: Date {
      if 0 <= time.days_between(day, date) < days_back { agrees_with(state, outings, player, day) }
    }

    proof only_one_date_is_that_far_back(date, days_back)
    earlier = date.plus_days(-days_back) else continue
    more = outings_on(state, player, earlier)
    proof other_dates_still_agree(state, outings, more, player, earlier)
    outings.append(more)
  }

  outings
}

// Decides whether a player may pitch for a squad on a date, when the squad has those limits.
pub fn clear(state: State, player: Str, squad: Str, limits: Limits, date: Date) -> Clearance {
  spec total = charged_on(state, player, date)
  spec is_rested = not is_day_off(state, player, date)
  claim result.pitches == total
  claim every count: Int {
    (count < result.daily_limit) == has_room(state, player, date, limits, count)
  }

  claim (result.status is :resting) == not is_rested
  claim (result.status is :cleared) == (is_rested and total < result.daily_limit)
  claim (result.status is :finish_batter)
    == (is_rested and total >= result.daily_limit and any row in state.batters.entries() {
      current_batter.is_current(state, row, player, squad, date)
        and total - highest_count(row.1.batter, player, date) < result.daily_limit
    })

  claim result.pitches_left
    == if result.status is :cleared { result.daily_limit - total } else { 0 }
  claim 0 <= result.pitches_before_more_rest <= result.pitches_left
  claim every extra in 1..=result.pitches_left {
    (extra <= result.pitches_before_more_rest)
      == not adds_rest(state, player, date, limits, total + extra)
  }

  claim 0 <= result.rest_days_left <= max_rest_days
  claim every days: Int {
    if days >= 1 {
      (days <= result.rest_days_left) == owes_rest_after(state, player, date, days)
    }
  }

  claim result.available_on
    == date.plus_days(if result.status is :cleared { 0 } else { result.rest_days_left + 1 })

  outings = recent_outings(state, player, date)
  proof same_limits(state, outings, player, date, limits)
  proof same_cost(state, outings, player, date, limits)
  proof older_pitches_need_no_rest(state, outings, player, date)
  clearance.decide(
    outings,
    date,
    limits,
    current_batter.pitches_to_current_batter(state, player, squad, date),
  )
}

// ## The rules as the claims state them
// These go through every stored batter, and use no index.

spec fn charged_on(state: State, player: Str, date: Date) -> Int {
  state.batters.entries().sum(row => highest_count(row.1.batter, player, date))
}

spec fn has_pitched_for(state: State, player: Str, date: Date, squad: Str) -> Bool {
  any row in state.batters.entries() {
    highest_count(row.1.batter, player, date) > 0 and state.is_in_field(squad, row.0)
  }
}

// Whether he threw a pitch on that date for a squad whose level had those limits then.
spec fn has_pitched_under(state: State, player: Str, date: Date, limits: Limits) -> Bool {
  any squad: Text {
    has_pitched_for(state, player, date, squad) and state.has_limits(squad, date, limits)
  }
}

// Whether `count` is under the asking squad's limit, and each that he pitched under on that date.
spec fn has_room(state: State, player: Str, date: Date, limits: Limits, count: Int) -> Bool {
  count < limits.daily_limit and every other: Limits {
    if has_pitched_under(state, player, date, other) { count < other.daily_limit }
  }
}

// Whether his pitches of that date require at least that many days of rest.
spec fn has_earned_rest(state: State, player: Str, date: Date, days: Int) -> Bool {
  any limits: Limits {
    has_pitched_under(state, player, date, limits) and any step in limits.rest {
      step.from_pitches <= charged_on(state, player, date) and days <= step.days
    }
  }
}

// Whether bringing the date's count up to `count`, for a squad with those limits, reaches a step
// with more rest than he has earned on it.
spec fn adds_rest(state: State, player: Str, date: Date, limits: Limits, count: Int) -> Bool {
  any other: Limits {
    (other == limits or has_pitched_under(state, player, date, other)) and any step in other.rest {
      step.from_pitches <= count and not has_earned_rest(state, player, date, step.days)
    }
  }
}

spec fn is_day_off(state: State, player: Str, date: Date) -> Bool {
  any pitched: Date {
    time.days_between(pitched, date) >= 1
      and has_earned_rest(state, player, pitched, time.days_between(pitched, date))
  }
}

// Whether his pitches through `date` make a rest day of the one that's that many days after it.
spec fn owes_rest_after(state: State, player: Str, date: Date, days: Int) -> Bool {
  any pitched: Date {
    time.days_between(pitched, date) >= 0
      and has_earned_rest(state, player, pitched, time.days_between(pitched, date) + days)
  }
}

// Whether the outings have just the player's pitches of that date, and the limits that judge them.
spec fn agrees_with(state: State, outings: [Outing], player: Str, date: Date) -> Bool {
  total_on(outings, date) == charged_on(state, player, date) and every limits: Limits {
    has_outing(outings, date, limits) == has_pitched_under(state, player, date, limits)
  }
}

spec fn has_outing(outings: [Outing], date: Date, limits: Limits) -> Bool {
  any outing in outings { outing.date == date and outing.limits == limits }
}

spec fn has_pitches_for(appearances: [Appearance], squad: Str) -> Bool {
  any it in appearances { it.squad == squad and it.pitches > 0 }
}

spec fn has_game(appearances: [Appearance], game: Str) -> Bool {
  any it in appearances { it.game == game }
}

pub spec fn appears_in(state: State, game: Str, player: Str, date: Date) -> Bool {
  any row in state.batters.entries() { row.0.0 == game and row.1.batter.names(player, date) }
}

// ## The harm that must never happen

// A coach who asks again on `available_on` finds him cleared, unless he has pitched since.
pub proof fn a_plan_holds(
  state: State,
  player: Str,
  squad: Str,
  limits: Limits,
  date: Date,
  later_squad: Str,
  later_limits: Limits,
) {
  require every day: Date { day <= date or charged_on(state, player, day) == 0 }

  claim if clear(state, player, squad, limits, date) returns first
      and first.available_on is some(shown) {
    (shown == date) == (first.status is :cleared)
      and shown >= date
      and if shown > date
          and clear(state, player, later_squad, later_limits, shown) returns second {
            second.status is :cleared
          }
  }

  if clear(state, player, squad, limits, date) returns first and first.available_on is some(shown) {
    wait = if first.status is :cleared { 0 } else { first.rest_days_left + 1 }
    if wait > 0 {
      prove not owes_rest_after(state, player, date, wait)
      prove not is_day_off(state, player, shown)
      prove has_room(state, player, shown, later_limits, 0)
    }
  }
}

// Nor is he kept waiting: he's resting on each date in between, whichever squad asks.
pub proof fn no_date_is_wasted(
  state: State,
  player: Str,
  squad: Str,
  limits: Limits,
  date: Date,
  later_squad: Str,
  later_limits: Limits,
  later: Date,
) {
  claim if clear(state, player, squad, limits, date) returns first
      and first.available_on is some(shown)
      and date < later < shown
      and clear(state, player, later_squad, later_limits, later) returns second {
    second.status is :resting
  }

  if clear(state, player, squad, limits, date) returns first
      and first.available_on is some(shown)
      and date < later < shown {
    prove owes_rest_after(state, player, date, time.days_between(date, later))
    prove is_day_off(state, player, later)
  }
}

// A pitcher at the limit isn't sent back out once his squad has begun or resumed a game after all
// of his own.
pub proof fn he_stays_out_of_the_next_game(
  state: State,
  player: Str,
  squad: Str,
  limits: Limits,
  date: Date,
  next: Text,
  cell: Cell,
) {
  require state.games.row(next) is some(game) and (game.home == squad or game.away == squad)
  require state.batters.row((next, cell)) is some(stored) and stored.batter.batted_on(date)
  require every row in state.batters.entries() {
    if row.1.batter.names(player, date) { game_order.ends_before(state, row.0.0, next, date) }
  }

  claim if clear(state, player, squad, limits, date) returns decided
      and decided.pitches >= limits.daily_limit {
    decided.status is :at_limit | :resting
  }

  prove has_room(state, player, date, limits, limits.daily_limit) == false
  prove every row in state.batters.entries() {
    if row.1.batter.names(player, date) {
      current_batter.has_played_since(state, squad, row.0.0, date)
    }
  } by {
    game_order.games_have_one_order(state, row.0.0, next, date)
  }
}
