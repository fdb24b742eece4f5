// Finds a player's clearance from what's stored, and proves it against every stored batter.
import time { Date }
import ./batter { highest_count }
import ./cell { Cell }
import ./clearance { Clearance }
import ./counting { all_pitches, earns_rest, has_pitched, is_judged_by, reaches_limit, total_of }
import ./current_batter
import ./game_order
import ./limits { Limits, max_rest_days }
import ./state { State }
import ./tally { Tally }
import ./workday { is_tally_of }

part proofs/player_clearance

// Decides whether a player may pitch for a squad on a date, when the squad has those limits.
pub fn clear(state: State, player: Str, squad: Str, limits: Limits, date: Date) -> Clearance {
  spec total = total_of(state, all_pitches(player, date))
  spec is_rested = not is_day_off(state, player, date)
  claim result.pitches == total
  claim every count: Int {
    (count < result.daily_limit) == has_room(state, player, date, limits, count)
  }

  claim (result.status is :resting) == not is_rested
  claim (result.status is :cleared) == (is_rested and total < result.daily_limit)
  claim (result.status is :finish_batter)
    == (is_rested and total >= result.daily_limit and any row in state.batters.entries() {
      current_batter.is_current(state, row, player, squad, date)
        and total - highest_count(row.1.batter, player, date) < result.daily_limit
    })

  claim result.pitches_left
    == if result.status is :cleared { result.daily_limit - total } else { 0 }
  claim 0 <= result.pitches_before_more_rest <= result.pitches_left
  claim every extra in 1..=result.pitches_left {
    (extra <= result.pitches_before_more_rest)
      == not adds_rest(state, player, date, limits, total + extra)
  }

  claim 0 <= result.rest_days_left <= max_rest_days
  claim every days: Int {
    if days >= 1 {
      (days <= result.rest_days_left) == owes_rest_after(state, player, date, days)
    }
  }

  claim result.available_on
    == date.plus_days(if result.status is :cleared { 0 } else { result.rest_days_left + 1 })

  today = workday.on(state, player, date)
  earlier = earlier_tallies(state, player, date)
  proof same_limits(state, player, today.charged, limits)
  proof same_rest(state, player, today.charged, earlier)
  to_current_batter =
    current_batter.pitches_to_current_batter(state, player, squad, date, today.batters)
  clearance.decide(today.charged, earlier, limits, to_current_batter)
}

// Returns his tally of each earlier date whose rest could reach this one, if he pitched on it.
fn earlier_tallies(state: State, player: Str, date: Date) -> List<Tally> {
  claim are_tallies_before(state, player, date, max_rest_days, result)

  var tallies = List<Tally>()
  for days_back in 1..max_rest_days + 1 {
    invariant are_tallies_before(state, player, date, days_back - 1, tallies)

    proof only_one_date_is_that_far_back(date, days_back)
    tally = workday.on(state, player, date.plus_days(-days_back) else continue).charged
    if tally.pitches > 0 { tallies.push(tally) }
  }

  tallies
}

// ## The rules as the claims state them

// Whether `count` is under the asking squad's limit, and each that he pitched under on that date.
spec fn has_room(state: State, player: Str, date: Date, limits: Limits, count: Int) -> Bool {
  count < limits.daily_limit and not reaches_limit(state, all_pitches(player, date), count)
}

// Whether bringing the date's count up to `count`, for a squad with those limits, reaches a step
// with more rest than he has earned on it.
spec fn adds_rest(state: State, player: Str, date: Date, limits: Limits, count: Int) -> Bool {
  any other: Limits {
    (other == limits or is_judged_by(state, all_pitches(player, date), other))
      and any step in other.rest {
        step.from_pitches <= count and not earns_rest(state, all_pitches(player, date), step.days)
      }
  }
}

spec fn is_day_off(state: State, player: Str, date: Date) -> Bool {
  any pitched: Date {
    time.days_between(pitched, date) >= 1
      and earns_rest(state, all_pitches(player, pitched), time.days_between(pitched, date))
  }
}

// Whether his pitches through `date` make a rest day of the one that's that many days after it.
spec fn owes_rest_after(state: State, player: Str, date: Date, days: Int) -> Bool {
  any pitched: Date {
    time.days_between(pitched, date) >= 0
      and earns_rest(state, all_pitches(player, pitched), time.days_between(pitched, date) + days)
  }
}

// ## The harm that must never happen

// A coach who asks again on `available_on` finds him cleared, unless he has pitched since.
pub proof fn a_plan_holds(
  state: State,
  player: Str,
  squad: Str,
  limits: Limits,
  date: Date,
  later_squad: Str,
  later_limits: Limits,
) {
  require every day: Date {
    day <= date or total_of(state, all_pitches(player, day)) == 0
  }

  claim if clear(state, player, squad, limits, date) returns first
      and first.available_on is some(shown) {
    (shown == date) == (first.status is :cleared)
      and shown >= date
      and if shown > date
          and clear(state, player, later_squad, later_limits, shown) returns second {
            second.status is :cleared
          }
  }

  if clear(state, player, squad, limits, date) returns first and first.available_on is some(shown) {
    wait = if first.status is :cleared { 0 } else { first.rest_days_left + 1 }
    if wait > 0 {
      prove not owes_rest_after(state, player, date, wait)
      prove not is_day_off(state, player, shown)
      prove has_room(state, player, shown, later_limits, 0)
    }
  }
}

// Nor is he kept waiting: a later date is shown only if he isn't cleared, and he's resting on each
// date in between, whichever squad asks.
pub proof fn no_date_is_wasted(
  state: State,
  player: Str,
  squad: Str,
  limits: Limits,
  date: Date,
  later_squad: Str,
  later_limits: Limits,
  later: Date,
) {
  claim if clear(state, player, squad, limits, date) returns first
      and first.available_on is some(shown)
      and date < shown {
    first.status is not :cleared
  }

  claim if clear(state, player, squad, limits, date) returns first
      and first.available_on is some(shown)
      and date < later < shown
      and clear(state, player, later_squad, later_limits, later) returns second {
    second.status is :resting
  }

  if clear(state, player, squad, limits, date) returns first
      and first.available_on is some(shown)
      and date < later < shown {
    prove owes_rest_after(state, player, date, time.days_between(date, later))
    prove is_day_off(state, player, later)
  }
}

// A pitcher at the limit isn't sent back out once his squad has begun or resumed a game after all
// of his own.
pub proof fn he_stays_out_of_the_next_game(
  state: State,
  player: Str,
  squad: Str,
  limits: Limits,
  date: Date,
  next: Text,
  cell: Cell,
) {
  require state.games.row(next) is some(game) and (game.home == squad or game.away == squad)
  require state.batters.row((next, cell)) is some(stored) and stored.batter.batted_on(date)
  require every row in state.batters.entries() {
    if row.1.batter.names(player, date) { game_order.ends_before(state, row.0.0, next, date) }
  }

  claim if clear(state, player, squad, limits, date) returns decided
      and decided.pitches >= limits.daily_limit {
    decided.status is :at_limit | :resting
  }

  prove has_room(state, player, date, limits, limits.daily_limit) == false
  prove every row in state.batters.entries() {
    if row.1.batter.names(player, date) {
      current_batter.has_played_since(state, squad, row.0.0, date)
    }
  } by {
    game_order.games_have_one_order(state, row.0.0, next, date)
  }
}
