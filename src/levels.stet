// The routes for each level's limits.
import time { Date }
import server/http { Request, Response }
import server/verbs { Verbs }
import ./access { Official }
import ./limits { Limits }
import ./names { Id }
import ./state { database }

pub fn add_routes(edit router: http.Router<Text>) {
  // allow(mass-assignment): an official sets every field of Limits.
  router.write("PUT /levels/:level/limits/:from", set_limits)
}

// Limits take effect on a date, so that a new season's don't change the rest that's already owed.
fn set_limits(caller: Official, request: Request, level: Id, from: Date, new: Limits) -> Response {
  database.write(request, caller, (state, _) => {
    state.limits.put((level, from), new)
    http.json_of(200, new)
  })
}
