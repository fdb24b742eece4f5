// A service that meters high school pitchers' throws against daily limits and required rest.
// NOTES.md lists the rules that must always hold, and README.md says how each is checked.

import cores
import settings
import system
import zone
import server/auth
import server/config
import server/http
import server/members
import server/saved_state
import ./accounts
import ./adoption
import ./availability
import ./disputes
import ./history
import ./levels
import ./players
import ./schedule
import ./scoresheet
import ./scoring
import ./squads
import ./state { database, official_role }
import ./violations

fn add_routes(edit router: http.Router<Text>) {
  accounts.add_routes(edit router)
  levels.add_routes(edit router)
  squads.add_routes(edit router)
  players.add_routes(edit router)
  schedule.add_routes(edit router)
  scoring.add_routes(edit router)
  adoption.add_routes(edit router)
  scoresheet.add_routes(edit router)
  disputes.add_routes(edit router)
  availability.add_routes(edit router)
  history.add_routes(edit router)
  violations.add_routes(edit router)
  router.health("/healthz", () => true)
}

fn sign_in(request: http.SignInRequest) -> auth.SignIn<Text> {
  members.identify_caller(request, database.members())
}

fn main() {
  system.private_file_modes()  // so that this machine's other users can't read what it saves
  host = settings.host("HOST") else "127.0.0.1"
  port = settings.port("PORT") else 8080
  local_zone = zone.local(system.time_zone())
  http_config = http.Config {
    max_body: 65_536,
    staff_role: official_role,
    // With these, the log says who changed which batter, roster, limit or decision.
    logged_params: [
      "level", "from", "squad", "member", "player", "game", "batter", "side", "date", "kind",
    ],
  }

  // Check the settings first, since opening the data may upgrade it, and that can't be undone.
  http_config.validate(host)
  with saved_state.Store = database.open(saved_state.Options { members: accounts.member_options }),
      settings.Given = settings.give(local_zone) {
    accounts.install_chief()
    cores.each(config.core_count(port), _ => {
      http.serve(
        host,
        port,
        http_config,
        sign_in,
        http.coded_errors,
        add_routes,
        store: database.upkeep(),
      )
    })
  }
}
