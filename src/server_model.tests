// Compares the whole server, through its routes, with the model in model.tests.
import json
import server/scenarios { Reply, TestClient, day, move_clock }
import ./dates { march }
import ./model { Contest, Edition, Level, Pitcher, Place, Season, Step, Team, Voice }
import ./scenes { rule_on, schedule, with_server }

fn put_limits(chief: TestClient, level: Level, from: Int, edition: Edition) {
  rest = [(edition.one_day_from, 1), (edition.three_days_from, 3)].map(((pitches, days)) => {
    json.object().put("from_pitches", pitches).put("days", days).finish()
  })

  body = "\{\"daily_limit\":{edition.limit},\"rest\":[{rest.join(",")}]}"
  expect chief.put("/levels/{level.name}/limits/{march(from)}", body).status() == 200
}

// Returns the chief, who also scores for every squad.
fn set_up_model_league() -> TestClient {
  move_clock(day * model.last_day_of_play)
  chief = scenes.log_in("chief")
  for level in Level.all { put_limits(chief, level, 1, model.first_edition(level)) }
  for team in Team.all { scenes.add_squad(chief, team.name, team.level.name) }
  scenes.let_chief_score(Team.all.map(it => it.name))
  for pitcher in Pitcher.all {
    scenes.add_player(chief, pitcher.name, Team.all.map(it => it.name))
  }

  for contest in Contest.all {
    starts = List.filled_by(model.last_day_of_play, at => {
      "{march(at + 1)} {contest.hour(at + 1).zero_pad(2)}:00"
    })

    reply =
      schedule(chief, contest.name, contest.home.name, contest.away.name, starts.map(it => it[..]))
    expect reply.status() == 200
  }

  chief
}

fn send(chief: TestClient, contest: Contest, place: Place, voice: Voice, version: Text?) -> Reply {
  throws = voice.parts().map(part => {
    json.object()
      .put("pitcher", part.pitcher.name)
      .put("date", "{march(part.day)}")
      .put("pitches", Int(part.count))
      .finish()
  })

  account = "\{\"throws\":[{throws.join(",")}],\"finished\":{voice.said?.finished else true}}"
  if voice.author is :official {
    return rule_on(chief, place.cell, version else "", account, contest.name)
  }

  path = "/games/{contest.name}/batters/{place.cell}/reports/{voice.author.name}"
  if voice.said is none { return chief.delete("{path}?version={version else ""}") }
  chief.put(path, if version is some(seen) { scenes.with_version(account, seen) } else { account })
}

// Gives the current version only where the model says that it's needed.
fn compare_write(chief: TestClient, season: Season, contest: Contest, place: Place, voice: Voice) {
  takes_back = season.takes_back(contest, place, voice)
  if takes_back {
    expect send(chief, contest, place, voice, none).text_at("error") == "needs_version"
    expect send(chief, contest, place, voice, "old").text_at("error") == "stale_version"
  }

  version: Text? = if takes_back or voice.author is :official {
    scenes.version_of(chief, place.cell, contest.name)
  } else if voice.author is :home {
    none
  } else {
    "old"
  }

  expect send(chief, contest, place, voice, version).status()
    == season.status_for(contest, place, voice)
}

fn compare_availability(chief: TestClient, season: Season, team: Team, asked: Int) {
  reply = chief.get("/squads/{team.name}/availability?date={march(asked)}")
  for at, pitcher in Pitcher.all {
    answer = season.answer(pitcher, team, asked)
    expect reply.json_at("players.{at}")
      == json.object()
        .put("id", pitcher.name)
        .put("name", pitcher.name)
        .put("status", answer.status)
        .put("pitches", answer.pitches)
        .put("daily_limit", answer.daily_limit)
        .put("pitches_left", answer.pitches_left)
        .put("pitches_before_more_rest", answer.pitches_before_more_rest)
        .put("available_on", "{march(answer.available_on)}")
        .finish()
  }
}

fn compare_history(chief: TestClient, season: Season, pitcher: Pitcher) {
  reply = chief.get("/squads/oak/roster/{pitcher.name}/days")
  var listed = 0
  for played in 1..=model.last_day_of_play {
    found = season.day_of(pitcher, played)
    if found.total == 0 { continue }
    expect reply.text_at("days.{listed}.date") == "{march(played)}"
    expect reply.int_at("days.{listed}.pitches") == found.total
    expect reply.int_at("days.{listed}.rest_days") == found.rest()
    listed += 1
  }

  expect reply.int_at("days.size") == listed
}

type Steps = List<Step> where it.size <= 16

test "the server agrees with a plain model, even after a power cut" (
  steps: Steps,
  loses_power: Bool,
) with scenarios {
  set_time_limit(120s)
  with_server(() => {
    chief = set_up_model_league()
    var season = Season()
    for step in steps {
      match step {
        :batter(contest, place, voices) => for voice in voices {
          compare_write(chief, season, contest, place, voice)
          if season.status_for(contest, place, voice) != 404 { season.hear(contest, place, voice) }
        }
        :limits(level, from, edition) => {
          put_limits(chief, level, from, edition)
          season.set_limits(level, from, edition)
        }
      }
    }

    if loses_power { scenes.cut_power() }

    for pitcher in Pitcher.all { compare_history(chief, season, pitcher) }

    for team in Team.all {
      for asked in 1..=7 { compare_availability(chief, season, team, asked) }
    }
  })
}
