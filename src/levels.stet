// The routes for each level's limits.
import error
import json { Json }
import time { Date }
import server/http { Request, Response, SignedIn }
import server/verbs { Verbs }
import ./access { Official }
import ./limits { Limits }
import ./names { Id }
import ./state { database }

pub fn add_routes(edit router: http.Router<Text>) {
  router.read("GET /levels/:level/limits", list_limits)

  // allow(mass-assignment): an official sets every field of Limits.
  router.write("PUT /levels/:level/limits/:from", set_limits)
}

data DatedLimits is Json { from: Date, limits: Limits }
data LevelView is Json { level: Text, history: List<DatedLimits> }

fn list_limits(_: SignedIn<Text>, request: Request, level: Id) -> LevelView {
  database.read(request, state => {
    rows = state.limits.all().under(level).to_list()
    if rows.is_empty() { fail error.not_found() }
    LevelView { level, history: rows.map((((_, from), limits)) => DatedLimits { from, limits }) }
  })
}

// Limits take effect on a date, so that a new season's don't change the rest that's already owed.
fn set_limits(caller: Official, request: Request, level: Id, from: Date, new: Limits) -> Response {
  database.write(request, caller, (state, _) => {
    state.limits.put((level, from), new)
    http.json_of(200, new)
  })
}
