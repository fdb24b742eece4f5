// Plays out one date in its real order, moving between games at will, and checks who is told to
// finish a batter. Unlike model.tests, this remembers what happened and doesn't work it out from
// the books, so it doesn't share the code's idea of the current batter.
import server/scenarios { TestClient }
import ./model { Pitcher }
import ./scenes { with_server }

table Fixture | home: Str | away: Str {
  first       | "oak"     | "elm"
  second      | "oak"     | "elm"
  juniors     | "oak-jv"  | "ash"
}

const daily_limit = 4

type Count = Int where 1 <= it <= 3

// Some pitches for the home squad, to the game's unfinished batter or else its next one.
data Play { game: Fixture, pitcher: Pitcher, count: Count, finishes: Bool }

// They may all go to one batter, whose account has room for eight.
type Plays = List<Play> where it.size <= 8

// Returns the game, and the slot in its order, of the batter who saw that play.
fn batter_at(plays: [Play], at: Int) -> (Fixture, Int) {
  game = plays[at].game
  (game, 1 + plays[..at].count(play => play.game == game and play.finishes))
}

// A session begins whenever play moves to the game. Each play takes an hour.
fn starts_of(plays: [Play], game: Fixture) -> List<Text> {
  var starts = List<Text>()
  for at, play in plays {
    if play.game == game and (at == 0 or plays[at - 1].game != game) {
      starts.push("2027-03-01 {at.zero_pad(2)}:00")
    }
  }

  starts
}

// Returns the chief, who also scores for both home squads.
fn set_up_league() -> TestClient {
  chief = scenes.log_in("chief")
  limits = "\{\"daily_limit\":{daily_limit},\"rest\":[]}"
  expect chief.put("/levels/varsity/limits/2027-01-01", limits).status() == 200
  for squad in ["oak", "oak-jv", "elm", "ash"] { scenes.add_squad(chief, squad, "varsity") }
  for pitcher in Pitcher.all { scenes.add_player(chief, pitcher.name, ["oak", "oak-jv"]) }
  scenes.let_chief_score(["oak", "oak-jv"])
  chief
}

fn report_last(chief: TestClient, plays: [Play]) {
  (game, slot) = batter_at(plays, plays.size - 1)
  starts = starts_of(plays, game)
  reply = scenes.schedule(chief, game.name, game.home, game.away, starts.map(it => it[..]))
  expect reply.status() == 200

  var throws = List<Text>()
  for at, play in plays {
    if batter_at(plays, at) != (game, slot) { continue }
    throws.push(scenes.throws(play.pitcher.name, play.count))
  }

  account = scenes.account(throws, plays[plays.size - 1].finishes)
  path = "/games/{game.name}/batters/top-1-1-{slot}/reports/home"
  expect chief.put(path, account).status() == 200
}

// Returns the play on which he reached the limit, if he has.
fn reached_limit_at(plays: [Play], pitcher: Pitcher) -> Int? {
  var total = 0
  for at, play in plays {
    if play.pitcher == pitcher { total += play.count }
    if total >= daily_limit { return at }
  }

  none
}

// Whether the squad's last pitch was his last too, and went to that batter, who is still up.
fn is_still_facing(plays: [Play], pitcher: Pitcher, squad: Str, batter: (Fixture, Int)) -> Bool {
  last = plays.find_last_where(play => play.game.home == squad) else return false
  plays.find_last_where(play => play.pitcher == pitcher) == last
    and batter_at(plays, last) == batter
    and not plays[last].finishes
}

// Whether another of his games has had play since that one began. The books and the schedule then
// don't show which of his pitches came first.
fn has_overlap(plays: [Play], pitcher: Pitcher, game: Fixture) -> Bool {
  began = plays.find_where(play => play.game == game) else panic("it has been played")
  plays[began..].any(later => {
    later.game != game and plays.any(play => play.game == later.game and play.pitcher == pitcher)
  })
}

fn status_due(plays: [Play], pitcher: Pitcher, squad: Str) -> Text {
  batter = batter_at(plays, reached_limit_at(plays, pitcher) else return "cleared")
  may_finish =
    is_still_facing(plays, pitcher, squad, batter) and not has_overlap(plays, pitcher, batter.0)
  if may_finish { "finish_batter" } else { "at_limit" }
}

test "however a date's games alternate, he may finish only the batter on whom he reached the limit" (
  plays: Plays,
) with scenarios {
  set_time_limit(120s)
  with_server(() => {
    chief = set_up_league()
    for played in 1..=plays.size {
      report_last(chief, plays[..played])
      for squad in ["oak", "oak-jv"] {
        reply = chief.get("/squads/{squad}/availability")
        for at, pitcher in Pitcher.all {
          expect reply.text_at("players.{at}.status") == status_due(plays[..played], pitcher, squad)
        }
      }
    }
  })
}
