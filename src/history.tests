import server/scenarios
import ./scenes { april_6, april_7, league_on_1_march_2027, schedule, threw, with_server }

const days = "/squads/oak/roster/al/days"

test "a coach sees each date that a player pitched on, for any squad" with scenarios {
  with_server(() => {
    it = league_on_1_march_2027()
    expect schedule(it.chief, "jv", "oak-jv", "elm", ["2027-01-29 16:00", "2027-03-01 06:00"])
        .status()
      == 200
    _ = it.away("top-1-1-1", threw("al", 5, "2027-01-29"), "jv")
    _ = it.away("top-1-1-2", threw("al", 12), "jv")
    _ = it.home("top-1-1-1", threw("al", 9))

    expect it.coach.get(days).json_at("days")
      == `[{"date":"2027-03-01","pitches":21,"rest_days":1,"games":[`
        + `{"game":"jv","squad":"oak-jv","pitches":12},{"game":"opener","squad":"oak","pitches":9}]}]`
    expect it.coach.get("{days}?from=2026-03-01").int_at("days.size") == 2
    expect it.coach.get("{days}?through=2027-01-29").int_at("days.0.pitches") == 5
    for span in ["from=2026-02-28", "from=2027-03-02", "through=0000-01-01"] {
      expect it.coach.get("{days}?{span}").status() == 400
    }
  })
}

test "only officials and a player's current coaches see his history" with scenarios {
  with_server(() => {
    it = league_on_1_march_2027()
    expect it.oak_scorer.get(days).status() == 403
    expect it.elm_scorer.get(days).status() == 404
    expect it.coach.get("/squads/oak/roster/cy/days").status() == 404
    expect it.chief.delete("/squads/oak/roster/al").status() == 204
    expect it.coach.get(days).status() == 404
    expect it.chief.get(days).status() == 200
  })
}

test "a player who pitches for both squads of one game has it twice, and rests for both"
    with scenarios {
  with_server(() => {
    it = scenes.league_on_6_april_2026()
    expect it.chief.put("/squads/elm/roster/al", "").status() == 204
    it.keep_book(:home, "al", [20])
    _ = it.home("bottom-1-1-1", threw("al", 11, april_6))

    expect it.coach.get("{days}?through={april_7}").json_at("days")
      == `[{"date":"2026-04-06","pitches":31,"rest_days":1,"games":[`
        + `{"game":"opener","squad":"oak","pitches":20},{"game":"opener","squad":"elm","pitches":11}]}]`
    for squad in ["oak", "elm"] { expect it.al_on(april_7, squad) == "resting 0" }
  })
}
