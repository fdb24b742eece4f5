// Who may do what. Handlers don't test the caller themselves.
import error
import server/http
import server/saved_state { Tx }
import server/verbs
import ./batter { Side }
import ./game { Game }
import ./state { chief_role, official_role, Membership, Role, Squad, State }

// A route that takes one of these two refuses everyone else with 403.
pub type Official = http.Staff<Text>
pub type Chief = verbs.HasRole<Text, chief_role>

// What someone may want to do with a squad.
pub type Action = see_squad | see_history | keep_book

table role_may(role: Role, action: Action) -> Bool {
  _       | :see_squad   => true
  :coach  | :see_history => true
  :scorer | :keep_book   => true
  _       | _            => false
}

table official_may(action: Action) -> Bool {
  :see_squad or :see_history => true
  :keep_book                 => false  // An official corrects a count by a ruling, which both teams can see.
}

// Who is asking. The fields are private, so that handlers can't test them.
pub check Viewer { member: Text, is_official: Bool }

pub fn viewer_for(caller: http.SignedIn<Text>) -> Viewer {
  Viewer { member: caller.id, is_official: caller.role >= official_role }
}

// Who a change is for. `State.rules` goes by the same values.
pub fn writer_for(tx: Tx) -> Viewer {
  Viewer { member: tx.user_id, is_official: tx.role >= official_role }
}

pub fn Viewer.may(self, state: State, squad: Str, action: Action) -> Bool {
  (@is_official and official_may(action))
    or Role.all.any(role => role_may(role, action) and state.has_role(@member, squad, role))
}

// Someone else's squad gets 404, as if it didn't exist.
pub fn Viewer.squad(self, state: State, id: Str, action: Action) -> Squad {
  if not @may(state, id, :see_squad) { fail error.not_found() }
  if not @may(state, id, action) { fail error.forbidden(code: "not_allowed") }
  error.found(state.squads.get(id))
}

// A game can be seen by whoever may see either of its squads.
pub fn Viewer.game(self, state: State, id: Str) -> Game {
  game = error.found(state.games.get(id))
  if not Side.all.any(side => @may(state, game.squad(side), :see_squad)) { fail error.not_found() }
  game
}

pub fn Viewer.game_to_score(self, state: State, id: Str, side: Side) -> Game {
  game = @game(state, id)
  if not @may(state, game.squad(side), :keep_book) {
    fail error.forbidden("only that team's scorers write in its book", code: "not_scorer")
  }

  game
}

pub fn Viewer.permit_history(self, state: State, squad: Str, player: Str) {
  _ = @squad(state, squad, :see_history)
  if not @may_follow(error.found(state.rosters.get((squad, player)))) { fail error.not_found() }
}

// Returns the squad's players whose histories, and so whose violations, the viewer may see.
pub fn Viewer.players_with_history(self, state: State, squad: Str) -> List<Text> {
  _ = @squad(state, squad, :see_history)
  state.rosters.all().under(squad).filter_map(row => {
    if @may_follow(row.value()) { row.key().1 } else { none }
  })
}

// A history has the player's games for other squads too, so a coach loses it when he leaves.
fn Viewer.may_follow(self, membership: Membership) -> Bool { membership is :active or @is_official }
