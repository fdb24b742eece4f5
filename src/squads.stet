// The routes for squads, and for appointing their coaches and scorers.
import error
import json { Json }
import server/http { Request, Response, SignedIn }
import server/verbs { Verbs }
import ./access { Official }
import ./names { Id, Name }
import ./paging { Paging }
import ./state { database, Appointment, Roles, Squad }

pub fn add_routes(edit router: http.Router<Text>) {
  router.read("GET /squads", list_squads)
  router.write("PUT /squads/:squad", set_squad)
  router.read("GET /squads/:squad/staff", list_staff)
  router.write("PUT /squads/:squad/staff/:member", appoint)
  router.write("DELETE /squads/:squad/staff/:member", dismiss)
}

data SquadView is Json { id: Text, name: Text, level: Text }
data SquadsView is Json { squads: List<SquadView>, next: Text? }

fn list_squads(caller: SignedIn<Text>, request: Request, paging: Paging) -> SquadsView {
  database.read(request, state => {
    viewer = access.viewer_for(caller)
    page = state.squads.all().page<SquadView>(paging.cursor, paging.limit, (id, squad) => {
      if not viewer.may(state, id, :see_squad) { return none }
      SquadView { id, name: squad.name, level: squad.level }
    })

    SquadsView { squads: page.items, next: page.next }
  })
}

data NewSquad is Json { name: Name, level: Id }

fn set_squad(caller: Official, request: Request, squad: Id, new: NewSquad) -> Response {
  database.write(request, caller, (state, _) => {
    if state.limits.count_under(new.level) == 0 {
      fail error.conflict("that level has no limits yet", code: "no_limits")
    }

    is_moving = state.squads.get(squad) is some(current) and current.level != new.level
    if is_moving and state.games.count_by(it => it.squad, squad) > 0 {
      fail error.conflict("a squad's level is fixed once it has a game", code: "has_games")
    }

    state.squads.put(squad, Squad { name: new.name, level: new.level })
    http.json_of(200, SquadView { id: squad, name: new.name, level: new.level })
  })
}

data StaffMember is Json { member: Text, name: Text, roles: Roles }
data StaffView is Json { staff: List<StaffMember> }

fn list_staff(caller: SignedIn<Text>, request: Request, squad: Id) -> StaffView {
  appointments = database.read(request, state => {
    _ = access.viewer_for(caller).squad(state, squad, :see_squad)
    state.appointments.all().under(squad).to_list()
  })

  accounts = database.members()
  staff = appointments.map((((_, member), appointment)) => {
    account = accounts.get(member) else panic("accounts are never removed")
    StaffMember { member, name: account.name, roles: appointment.roles }
  })

  StaffView { staff }
}

data NewAppointment is Json { roles: Roles }

fn appoint(
  caller: Official,
  request: Request,
  squad: Id,
  member: Str,
  new: NewAppointment,
) -> Response {
  database.write(request, caller, (state, tx) => {
    _ = error.found(state.squads.get(squad))
    account = error.found(tx.members.get(member))
    state.appointments.put((squad, member), Appointment { roles: new.roles })
    http.json_of(200, StaffMember { member, name: account.name, roles: new.roles })
  })
}

fn dismiss(caller: Official, request: Request, squad: Id, member: Str) -> Response {
  database.write(request, caller, (state, tx) => {
    _ = error.found(state.appointments.get((squad, member)))
    state.appointments.remove((squad, member))
    tx.withhold_stored_responses(member)
    http.empty(204)
  })
}
