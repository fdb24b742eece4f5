import server/scenarios
import ./scenes { add_squad, appoint_new, chief_with_levels, join, sign_up, with_server }

test "a squad needs a level that has limits" with scenarios {
  with_server(() => {
    chief = chief_with_levels()
    expect chief.put("/squads/oak", `{"name":"Oak","level":"pro"}`).text_at("error") == "no_limits"
    expect chief.put("/squads/oak", `{"name":" ","level":"jv"}`).status() == 400
    expect chief.put("/squads/oak", `{"name":"Oak","level":"jv"}`).status() == 200
    expect sign_up("ann").put("/squads/oak", `{"name":"Mine","level":"jv"}`).status() == 403
    expect chief.get("/squads").json_at("squads") == `[{"id":"oak","name":"Oak","level":"jv"}]`
  })
}

test "an official pages through every squad, and others see their own" with scenarios {
  with_server(() => {
    chief = chief_with_levels()
    for squad in ["ash", "elm", "oak"] { add_squad(chief, squad, "varsity") }

    first = chief.get("/squads?limit=2")
    expect first.int_at("squads.size") == 2
    expect chief.get("/squads?cursor={first.text_at("next")}").text_at("squads.0.id") == "oak"

    coach = appoint_new(chief, "elm", "coach")
    expect coach.get("/squads").json_at("squads") == `[{"id":"elm","name":"elm","level":"varsity"}]`
    expect coach.get("/squads/elm/staff").text_at("staff.0.name") == "elm-coach"
    expect coach.get("/squads/oak/staff").status() == 404
  })
}

test "only an official appoints staff, and a dismissal takes effect at once" with scenarios {
  with_server(() => {
    chief = chief_with_levels()
    add_squad(chief, "oak", "varsity")
    (ann, id) = join("ann")
    both = `{"roles":["coach","scorer"]}`
    expect ann.put("/squads/oak/staff/{id}", both).status() == 403
    expect chief.put("/squads/elm/staff/{id}", both).status() == 404
    expect chief.put("/squads/oak/staff/nobody", both).status() == 404
    expect chief.put("/squads/oak/staff/{id}", `{"roles":[]}`).status() == 400

    expect chief.put("/squads/oak/staff/{id}", both).status() == 200
    expect ann.get("/squads/oak/staff").json_at("staff.0.roles") == `["coach","scorer"]`
    expect chief.delete("/squads/oak/staff/{id}").status() == 204
    expect ann.get("/squads/oak/staff").status() == 404
  })
}
