// Finds a player's violations. They aren't stored, so they go by the counts, limits and schedule as
// those now stand. A decision is stored, with the facts that its official saw.
import codec
import json { Json }
import sha256
import time { Date }
import ./names { Note }
import ./state { State }
import ./workday { Tally, Workday }
import ./workload { Appearance }

pub type Kind = over_limit | rest_day
pub Kind is Json

pub type Evidence = confirmed | provisional | lapsed

pub data Facts is Json {
  evidence: Evidence,
  pitches: Int,
  games: List<Appearance>,
  rest_from: List<Date>? = none,  // for a `rest_day`
  daily_limit: Int? = none,       // for an `over_limit`
}

pub type Outcome = upheld | dismissed
pub Outcome is Json

pub data Decision { outcome: Outcome, note: Note, facts: Facts }

// `decision` is the latest, whether or not it's in force.
pub data Violation { player: Text, date: Date, kind: Kind, facts: Facts, decision: Decision? }
Violation is Json

pub type ViolationState = open | upheld | dismissed
pub ViolationState is Json

pub fn Violation.state(self) -> ViolationState {
  decision = @decision else return :open
  if decision.facts != @facts { return :open }
  match decision.outcome {
    :upheld => :upheld
    :dismissed => :dismissed
  }
}

// It's a hash, since no write keeps track of the violations whose facts it changes.
pub fn Violation.version(self) -> Text { codec.hex(sha256.sha256(json.encode(self))) }

pub fn Violation.has_pitch_for(self, squad: Str) -> Bool {
  @facts.games.any(it => it.squad == squad and it.pitches > 0)
}

// Returns the player's violations, in no particular order.
pub fn listed_for(state: State, player: Str) -> List<Violation> {
  holding = holding_for(state, player)
  lapsed = upheld_as_lapsed(state, player).filter(upheld => {
    not holding.any(it => it.date == upheld.date and it.kind == upheld.kind)
  })

  holding + lapsed
}

// Returns each violation whose latest decision upheld it, as it's listed once it no longer holds.
fn upheld_as_lapsed(state: State, player: Str) -> List<Violation> {
  state.decisions.all().under(player).to_list().filter_map((((_, date, name), decision)) => {
    if decision.outcome is not :upheld { return none }
    kind = Kind.from_name(name) else panic("a decision is saved under its kind's name")
    Violation { player, date, kind, facts: Facts { ..decision.facts, evidence: :lapsed }, decision }
  })
}

fn holding_for(state: State, player: Str) -> List<Violation> {
  days = workday.workdays(state, player)
  days.flat_map(day => Kind.all.filter_map(kind => {
    facts = try facts_of(days, day, kind)
    decision = state.decisions.get((player, day.date, kind.name))
    Violation { player, date: day.date, kind, facts, decision }
  }))
}

// Returns none unless that kind of violation holds on `day`, which is one of the player's `days`.
fn facts_of(days: [Workday], day: Workday, kind: Kind) -> Facts? {
  Facts {
    evidence: try evidence_of(days, day, kind),
    pitches: day.charged.pitches,
    games: day.games(),
    rest_from: if kind is :rest_day { rest_from(days, day.date) } else { none },
    daily_limit: if kind is :over_limit { day.charged.daily_limit } else { none },
  }
}

fn evidence_of(days: [Workday], day: Workday, kind: Kind) -> Evidence? {
  (holds, is_certain) = match kind {
    :over_limit => (day.charged.may_be_over, day.certain?.must_be_over == true)
    :rest_day => (
      days.any(it => rest_covers(it.charged, it.date, day.date)),
      day.certain is not none
        and days.any(it => it.certain is some(tally) and rest_covers(tally, it.date, day.date)),
    )
  }

  if not holds { return none }
  if is_certain { :confirmed } else { :provisional }
}

fn rest_from(days: [Workday], date: Date) -> List<Date> {
  days.filter(it => rest_covers(it.charged, it.date, date)).map(it => it.date)
}

fn rest_covers(tally: Tally, pitched: Date, date: Date) -> Bool {
  1 <= time.days_between(pitched, date) <= tally.rest_days
}
