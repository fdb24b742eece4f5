// Whether a player began his last batter of a date at the limit. The schedule can't always tell
// which game was his last, so several batters may have been.
import ./counting {
  Counting, Row, all_pitches, count_in, is_later, is_possibly_over, is_surely_over,
  may_have_been_last, without_unsettled,
}
import ./state { State }
import ./tally { Tally }
import ./workday { Faced, Workday, are_faced, count_of, describes, has_starts, is_tally_of }

part proofs/over_limit

// Whether he did, for any batter who may have been his last.
pub fn is_possible(day: Workday) -> Bool {
  endings(day.batters, day.charged, skips_unsettled: false).has(true)
}

// Whether he did for all of them, even without the unsettled batters.
pub fn is_sure(day: Workday) -> Bool {
  day.without_unsettled.pitches > 0
    and not endings(day.batters, day.without_unsettled, skips_unsettled: true).has(false)
}

// Returns, for each batter who may have been his last, whether he began that one at the limit.
fn endings(batters: [Faced], tally: Tally, skips_unsettled: Bool) -> List<Bool> {
  claim every is_over: Bool {
    result.has(is_over) == any it in batters {
      is_last_of(batters, it, skips_unsettled)
        and tally.is_at_limit(tally.pitches - it.pitches) == is_over
    }
  }

  limit = tally.daily_limit()
  batters.filter_map(it => {
    if not may_be_last(batters, it, skips_unsettled) { return none }
    limit is some(lowest) and tally.pitches - it.pitches >= lowest
  })
}

// A game's batters are listed in playing order, so a search from the end soon finds a later one.
fn may_be_last(batters: [Faced], batter: Faced, skips_unsettled: Bool) -> Bool {
  claim result == is_last_of(batters, batter, skips_unsettled)

  batter.counts(skips_unsettled)
    and batters.find_last_where(it => it.counts(skips_unsettled) and is_after(it, batter)) is none
}

fn is_after(batter: Faced, other: Faced) -> Bool {
  if batter.game == other.game {
    batter.cell > other.cell
  } else {
    other.starts.is_wholly_before(batter.starts)
  }
}
