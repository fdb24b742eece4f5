// Has two scorers and an official work on one batter, while the network delivers the scorers'
// earlier requests again. It doesn't know which writes need a version, and only looks for the harm.
import json
import server/scenarios { Reply }
import ./batter { Side }
import ./model { Pitcher }
import ./scenes { april_6, april_9, with_server, League }

const leadoff = "top-1-1-1"

type Count = Int where 0 <= it <= 3
data Part { pitcher: Pitcher, is_resumed: Bool, count: Count }
type Parts = List<Part> where 1 <= it.size <= 3
data Said { parts: Parts, finished: Bool }

// If `said` is none, it's a withdrawal.
data Write { side: Side, said: Said? }
type Event = write(Write) | ruling(Said) | adoption(Side)
type Sent = write(Write, Text?) | adoption(Side, Text)
type Events = List<Event> where it.size <= 6

fn Said.body(self) -> Text {
  throws = @parts.map(part => {
    scenes.throws(part.pitcher.name, part.count, if part.is_resumed { april_9 } else { april_6 })
  })

  scenes.account(throws, @finished)
}

fn send(it: League, write: Write, version: Text?) -> Reply {
  scorer = it.scorer(write.side)
  path = "/games/opener/batters/{leadoff}/reports/{write.side.name}"
  match (write.said, version) {
    (some(said), some(seen)) => scorer.put(path, scenes.with_version(said.body(), seen))
    (some(said), none) => scorer.put(path, said.body())
    (none, some(seen)) => scorer.delete("{path}?version={seen}")
    (none, none) => scorer.delete(path)
  }
}

// Returns the numbers that must never fall: each count as it's charged and as each book has it, and
// 1 for each book that calls the batter finished.
fn look(it: League) -> Map<Text, Int> {
  sheet = json.parse(it.coach.get("/games/opener/batters").body)
  var seen = Map<Text, Int>()
  for total in sheet.at("pitchers").items() {
    for column in ["home", "away", "charged"] {
      seen["{total.at("pitcher").text()} {total.at("date").text()} {column}"] =
        total.at(column).int()
    }
  }

  for side in Side.all {
    finished = sheet.at("batters").item(0).at(side.name).at("account").at("finished").opt_bool()
    if finished == true { seen["finished {side.name}"] = 1 }
  }

  seen
}

test "however late a write comes again, it lowers no count and reopens no finished batter" (
  events: Events,
) with scenarios {
  set_time_limit(120s)
  with_server(() => {
    it = scenes.league_on_6_and_9_april_2026()
    var sent = List<Sent>()
    for event in events {
      version = scenes.version_of(it.coach, leadoff)
      match event {
        :ruling(said) => if version is some(seen) {
          expect scenes.rule_on(it.chief, leadoff, seen, said.body()).status() == 200
        }
        :adoption(side) => {
          seen = it.sheet_version()
          sent.push(:adoption(side, seen))
          reply = scenes.send_adoption(it.scorer(side), side.name, seen)
          expect reply.status() == 200 or reply.text_at("error") == "empty_book"
        }
        :write(write) => {
          // The scorer means it, and so gives the version when asked for one.
          sent.push(:write(write, none))
          if send(it, write, none).status() == 409 {
            sent.push(:write(write, version))
            expect send(it, write, version).status() == if write.said is none { 204 } else { 200 }
          }
        }
      }
    }

    for request in sent {
      before = look(it)
      _ = match request {
        :write(write, version) => send(it, write, version)
        :adoption(side, version) => scenes.send_adoption(it.scorer(side), side.name, version)
      }

      after = look(it)
      for name, number in before { expect (after.get(name) else 0) >= number }
    }
  })
}
