// Finds a player's violations. They aren't stored, so they go by the counts, limits and schedule as
// those now stand. A decision is stored, with the facts that its official saw.
import codec
import json { Json }
import sha256
import time { Date }
import ./cell { Cell }
import ./counting { Counting, all_pitches, earns_rest, has_pitched, without_unsettled }
import ./names { Note }
import ./over_limit
import ./state { State }
import ./workday { Appearance, Workday }

part proofs/violation

pub type Kind = over_limit | rest_day
pub Kind is Json

pub type Evidence = confirmed | provisional | lapsed

pub data Facts is Json {
  evidence: Evidence,
  pitches: Int,
  games: List<Appearance>,
  rest_from: List<Date>? = none,  // for a `rest_day`
  daily_limit: Int? = none,       // for an `over_limit`
}

pub type Outcome = upheld | dismissed
pub Outcome is Json

pub data Decision { outcome: Outcome, note: Note, facts: Facts }

// `decision` is the latest, whether or not it's in force.
pub data Violation { player: Text, date: Date, kind: Kind, facts: Facts, decision: Decision? }
Violation is Json

pub type ViolationState = open | upheld | dismissed
pub ViolationState is Json

pub fn Violation.state(self) -> ViolationState {
  spec is_in_force = @decision?.facts == @facts
  claim (result is :upheld) == (is_in_force and @decision?.outcome == :upheld)
  claim (result is :dismissed) == (is_in_force and @decision?.outcome == :dismissed)

  decision = @decision else return :open
  if decision.facts != @facts { return :open }
  match decision.outcome {
    :upheld => :upheld
    :dismissed => :dismissed
  }
}

// It's a hash, since no write keeps track of the violations whose facts it changes.
pub fn Violation.version(self) -> Text { codec.hex(sha256.sha256(json.encode(self))) }

pub fn Violation.has_pitch_for(self, squad: Str) -> Bool {
  @facts.games.any(it => it.squad == squad and it.pitches > 0)
}

// Returns the player's violations, in no particular order.
pub fn listed_for(state: State, player: Str) -> List<Violation> {
  claim every date: Date, kind: Kind {
    if is_upheld(state, player, date, kind) {
      any it in result { it.date == date and it.kind == kind }
    }
  }

  holding = holding_for(state, player)
  lapsed = upheld_as_lapsed(state, player).filter(upheld => {
    not holding.any(it => it.date == upheld.date and it.kind == upheld.kind)
  })

  holding + lapsed
}

// Returns each violation whose latest decision upheld it, as it's listed once it no longer holds.
fn upheld_as_lapsed(state: State, player: Str) -> List<Violation> {
  claim every date: Date, kind: Kind {
    if is_upheld(state, player, date, kind) {
      any it in result { it.date == date and it.kind == kind }
    }
  }

  state.decisions.all().under(player).to_list().filter_map((((_, date, name), decision)) => {
    if decision.outcome is not :upheld { return none }
    kind = Kind.from_name(name) else panic("a decision is saved under its kind's name")
    Violation { player, date, kind, facts: Facts { ..decision.facts, evidence: :lapsed }, decision }
  })
}

fn holding_for(state: State, player: Str) -> List<Violation> {
  days = workday.all_of(state, player)
  days.flat_map(day => Kind.all.filter_map(kind => {
    facts = try facts_of(days, day, kind)
    decision = state.decisions.get((player, day.charged.date, kind.name))
    Violation { player, date: day.charged.date, kind, facts, decision }
  }))
}

// Returns none unless that kind of violation holds on `day`, which is one of the player's `days`.
fn facts_of(days: [Workday], day: Workday, kind: Kind) -> Facts? {
  Facts {
    evidence: try evidence_of(days, day, kind),
    pitches: day.charged.pitches,
    games: day.games(),
    rest_from: if kind is :rest_day { rest_from(days, day.charged.date) } else { none },
    daily_limit: if kind is :over_limit { day.charged.daily_limit() } else { none },
  }
}

fn evidence_of(days: [Workday], day: Workday, kind: Kind) -> Evidence? {
  match kind {
    :over_limit => {
      if not over_limit.is_possible(day) { return none }
      if over_limit.is_sure(day) { :confirmed } else { :provisional }
    }
    :rest_day => {
      date = day.charged.date
      if day.charged.pitches == 0 or not days.any(it => it.charged.rest_covers(date)) {
        return none
      }

      is_sure =
        day.without_unsettled.pitches > 0 and days.any(it => it.without_unsettled.rest_covers(date))
      if is_sure { :confirmed } else { :provisional }
    }
  }
}

fn rest_from(days: [Workday], date: Date) -> List<Date> {
  claim every pitched: Date {
    result.has(pitched) == any it in days {
      it.charged.date == pitched and it.charged.makes_rest_day(date)
    }
  }

  days.filter(it => it.charged.rest_covers(date)).map(it => it.charged.date)
}

// ## The rules as the claims state them

spec fn is_upheld(state: State, player: Str, date: Date, kind: Kind) -> Bool {
  state.decisions.row((player, date, kind.name))?.outcome == :upheld
}

spec fn holds(state: State, player: Str, date: Date, kind: Kind) -> Bool {
  match kind {
    :over_limit => counting.is_possibly_over(state, all_pitches(player, date))
    :rest_day => has_pitched(state, all_pitches(player, date))
      and any pitched: Date { requires_rest_on(state, all_pitches(player, pitched), date) }
  }
}

spec fn is_confirmed(state: State, player: Str, date: Date, kind: Kind) -> Bool {
  match kind {
    :over_limit => counting.is_surely_over(state, without_unsettled(player, date))
    :rest_day => has_pitched(state, without_unsettled(player, date)) and any pitched: Date {
      requires_rest_on(state, without_unsettled(player, pitched), date)
    }
  }
}

spec fn has_confirmed(state: State, player: Str, date: Date, kind: Kind) -> Bool {
  opaque
  holds(state, player, date, kind) and is_confirmed(state, player, date, kind)
}

pub spec fn keeps_confirmed(before: State, after: State) -> Bool {
  every player: Text, date: Date, kind: Kind {
    if has_confirmed(before, player, date, kind) { has_confirmed(after, player, date, kind) }
  }
}

spec fn requires_rest_on(state: State, pitches: Counting, date: Date) -> Bool {
  opaque
  days = time.days_between(pitches.date, date)
  days >= 1 and earns_rest(state, pitches, days)
}

// Given a workday for each date on which he pitched, the facts are those of the stored batters.
pub proof fn the_facts_are_right(
  state: State,
  player: Str,
  days: [Workday],
  day: Workday,
  kind: Kind,
) {
  require workday.is_workday(state, player, day)
  require every it in days { workday.is_workday(state, player, it) }
  require every date: Date {
    if has_pitched(state, all_pitches(player, date)) {
      any it in days { it.charged.date == date }
    }
  }

  spec today = all_pitches(player, day.charged.date)
  claim (facts_of(days, day, kind) is not none) == holds(state, player, day.charged.date, kind)
  claim if facts_of(days, day, kind) is some(facts) {
    facts.evidence
        == (if is_confirmed(state, player, day.charged.date, kind) {
          Evidence.confirmed
        } else {
          :provisional
        })
      and facts.pitches == counting.total_of(state, today)
  }

  claim if facts_of(days, day, :over_limit) is some(facts) {
    facts.daily_limit is some(limit) and every count: Int {
      (count >= limit) == counting.reaches_limit(state, today, count)
    }
  }

  claim if facts_of(days, day, :rest_day) is some(facts) {
    facts.rest_from is some(dates) and every date: Date {
      dates.has(date) == requires_rest_on(state, all_pitches(player, date), day.charged.date)
    }
  }

  same_rest(state, player, days, day.charged.date)
  over_limit.same_verdicts(state, player, day)
  workday.same_limit_and_rest(state, today, day.charged)
}

// ## The harm that must never happen

// Nothing that's done to a disputed or one-sided batter, and no new one, undoes a confirmed
// violation. Nor does a change that leaves a batter agreed or settled, with the same counts.
pub proof fn confirmed_stays_confirmed(before: State, after: State, key: (Text, Cell)) {
  require counting.recounts_only_unsettled(before, after, key)
  claim keeps_confirmed(before, after)

  prove every player: Text, date: Date, kind: Kind {
    if is_confirmed(before, player, date, kind) { has_confirmed(after, player, date, kind) }
  } by {
    one_stays_confirmed(before, after, key, player, date, kind)
  }
}
