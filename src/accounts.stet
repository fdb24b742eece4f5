// Signing up and logging in. A new account can do nothing until an official gives it a job.
import error
import server/http { Anyone, NoLimit, Request, Response, SignedIn }
import server/members
import server/verbs { Verbs }
import ./access { Chief }
import ./state { chief_role, database, official_role }

pub fn add_routes(edit router: http.Router<Text>) {
  router.write("POST /logout", log_out)
  router.write("PUT /officials/:member", appoint_official)
  router.write("DELETE /officials/:member", dismiss_official)

  // These hash a password, so they get a longer time limit.
  router.with(members.slow, group => {
    group.write("POST /join", join)
    group.write("POST /login", log_in)
  })
}

// server/members limits the rate of these two itself.
fn join(_: Anyone<NoLimit>, request: Request) -> Response {
  members.sign_up_by_name(request, database)
}

fn log_in(_: Anyone<NoLimit>, request: Request) -> Response {
  members.log_in_by_name(request, database)
}

fn log_out(caller: SignedIn<Text>, request: Request) -> Response {
  members.log_out(request, caller, database)
}

fn appoint_official(chief: Chief, request: Request, member: Str) -> Response {
  set_role(chief, request, member, official_role)
}

fn dismiss_official(chief: Chief, request: Request, member: Str) -> Response {
  set_role(chief, request, member, 0)
}

fn set_role(chief: Chief, request: Request, member: Str, role: Int) -> Response {
  database.write(request, chief.caller, (_, tx) => {
    // Otherwise a chief could leave the federation with nobody to appoint officials.
    if error.found(tx.members.get(member)).role >= chief_role {
      fail error.forbidden("a chief's role can't be changed", code: "is_chief")
    }

    members.set_role(edit tx, member, role, members.allowed_by_app(), database)
    http.empty(204)
  })
}
