import server/scenarios
import ./scenes { add_player, add_squad, appoint_new, chief_with_levels, with_server }

test "a player can be on several rosters, and leave one" with scenarios {
  with_server(() => {
    chief = chief_with_levels()
    add_squad(chief, "oak", "varsity")
    add_squad(chief, "oak-jv", "jv")
    add_player(chief, "al", ["oak", "oak-jv"])
    expect chief.put("/players/al", `{"name":"Al Reyes"}`).status() == 200
    expect chief.delete("/squads/oak-jv/roster/al").status() == 204

    al = `[{"id":"al","name":"Al Reyes"}]`
    expect chief.get("/players").json_at("players") == al
    expect chief.get("/squads/oak/roster").json_at("players") == al
    expect chief.get("/squads/oak-jv/roster").json_at("players") == "[]"

    expect chief.put("/squads/oak/roster/nobody", "").status() == 404
    expect chief.put("/squads/elm/roster/al", "").status() == 404
    expect chief.delete("/squads/oak/roster/nobody").status() == 404
  })
}

test "a coach reads the roster, but can't register a tired pitcher again" with scenarios {
  with_server(() => {
    chief = chief_with_levels()
    add_squad(chief, "oak", "varsity")
    add_player(chief, "al", ["oak"])
    coach = appoint_new(chief, "oak", "coach")
    expect coach.get("/squads/oak/roster").text_at("players.0.id") == "al"
    expect coach.put("/players/al-2", `{"name":"al"}`).status() == 403
    expect coach.put("/squads/oak/roster/al", "").status() == 403
    expect coach.get("/players").status() == 403
  })
}
