// Signing up and logging in. A new account can do nothing until an official gives it a job.
import error
import json { Json }
import settings
import unicode
import server/account
import server/http { Anyone, NoLimit, Request, Response, SignedIn }
import server/members { Member }
import server/rules
import server/verbs { Verbs }
import ./access { Chief }
import ./state { chief_role, database, official_role }

pub const member_options = members.Options {
  kept_session: members.keep_session_after_new_password(),
}

pub fn add_routes(edit router: http.Router<Text>) {
  router.write("POST /logout", log_out)
  router.read("GET /officials", list_officials)
  router.write("PUT /officials/:member", appoint_official)
  router.write("DELETE /officials/:member", dismiss_official)

  // These hash a password, so they get a longer time limit.
  router.with(members.slow, group => {
    group.write("POST /join", join)
    group.write("POST /login", log_in)
    group.write("POST /password", set_password)
  })
}

// server/members limits the rate of these two itself.
fn join(_: Anyone<NoLimit>, request: Request) -> Response {
  members.sign_up_by_name(request, database)
}

fn log_in(_: Anyone<NoLimit>, request: Request) -> Response {
  members.log_in_by_name(request, database)
}

fn log_out(caller: SignedIn<Text>, request: Request) -> Response {
  members.log_out(request, caller, database)
}

// Ends the account's other sessions. `member_options` keeps the caller's.
fn set_password(caller: SignedIn<Text>, request: Request) -> Response {
  password = account.password_in(request)
  new_password = account.password_in(request, "new_password")

  // server/members has this one rule of /join's only at sign-up.
  member = database.members().get(caller.id) else panic("accounts are never removed")
  if unicode.name_key(account.text_in(request, "new_password")) == unicode.name_key(member.name) {
    fail error.new(
      400,
      "the password can't be the name that you sign in with",
      code: "bad_password",
    )
  }

  members.new_password(request, caller, password, new_password, database, (_, _) => http.empty(204))
}

data OfficialView is Json { id: Text, name: Text }
data OfficialsView is Json { officials: List<OfficialView> }

// The chief is an official too. Anyone can join, so there may be many members to go through.
fn list_officials(_: Chief, request: Request) -> OfficialsView {
  accounts = database.members()
  request.compute(() => {
    officials = accounts.list().items.filter(member => member.role >= official_role)
    OfficialsView { officials: officials.map(it => OfficialView { id: it.id, name: it.name }) }
  })
}

fn appoint_official(chief: Chief, request: Request, member: Str) -> Response {
  set_role(chief, request, member, official_role)
}

fn dismiss_official(chief: Chief, request: Request, member: Str) -> Response {
  set_role(chief, request, member, 0)
}

fn set_role(chief: Chief, request: Request, member: Str, role: Int) -> Response {
  database.write(request, chief.caller, (_, tx) => {
    // Otherwise a chief could leave the federation with nobody to appoint officials.
    if error.found(tx.members.get(member)).role >= chief_role {
      fail error.forbidden("a chief's role can't be changed", code: "is_chief")
    }

    members.set_role(edit tx, member, role, members.allowed_by_app(), database)
    http.empty(204)
  })
}

// Adds the chief whom the operator names, if he's new, and then deposes any other. If the server
// stops in between, it has served nobody, and the next start finishes the job.
pub fn install_chief() {
  members.add_admin_from_env("ADMIN_NAME", "ADMIN_PASSWORD", database, chief_role)
  name = settings.text("ADMIN_NAME") else return
  accounts = database.members()
  rivals = rivals_of(accounts.by_name(name) else return, accounts.list().items)
  if rivals.is_empty() { return }
  database.change(rules.no_caller(), (_, tx) => {
    tx.allow_when_full()
    for rival in rivals {
      members.set_role(edit tx, rival.id, 0, members.allowed_by_app(), database)
      members.end_sessions(edit tx, rival.id, members.allowed_by_app(), database)
    }
  })
}

// Returns the chiefs who give way to the member whom the operator named.
fn rivals_of(named: Member, everyone: [Member]) -> List<Member> {
  // Nobody is deposed unless a chief remains.
  claim every rival in result { named.role >= chief_role and rival.id != named.id }

  if named.role < chief_role { return [] }
  everyone.filter(member => member.role >= chief_role and member.id != named.id)
}
