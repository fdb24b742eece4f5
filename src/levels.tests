import server/scenarios { anonymous }
import ./scenes { log_in, sign_up, varsity_limits, with_server }

const path = "/levels/varsity/limits/2027-01-01"

test "only an official sets limits" with scenarios {
  with_server(() => {
    expect anonymous().put(path, varsity_limits).status() == 401
    expect sign_up("ann").put(path, varsity_limits).status() == 403
    expect log_in("chief").put(path, varsity_limits).int_at("rest.2.days") == 3
  })
}

test "limits that make no sense are refused" with scenarios {
  with_server(() => {
    chief = log_in("chief")
    for body in [
      `{"daily_limit":0,"rest":[]}`,
      `{"daily_limit":90}`,
      `{"daily_limit":90,"rest":[{"from_pitches":31,"days":31}]}`,
      `{"daily_limit":90,"rest":[{"from_pitches":31,"days":2},{"from_pitches":51,"days":1}]}`,
      `{"daily_limit":90,"rest":[{"from_pitches":31,"days":1},{"from_pitches":31,"days":2}]}`,
    ] {
      expect chief.put(path, body).status() == 400
    }

    expect chief.put("/levels/Varsity/limits/2027-01-01", varsity_limits).status() == 404
    expect chief.put("/levels/varsity/limits/2027-02-30", varsity_limits).status() == 404
  })
}

test "anyone who is signed in can read a level's limits, in the order of their dates"
    with scenarios {
  with_server(() => {
    (chief, ann) = (log_in("chief"), sign_up("ann"))
    expect ann.get("/levels/varsity/limits").status() == 404
    expect chief.put("/levels/varsity/limits/2027-04-01", `{"daily_limit":120,"rest":[]}`).status()
      == 200
    expect chief.put(path, varsity_limits).status() == 200

    reply = ann.get("/levels/varsity/limits")
    expect reply.int_at("history.0.limits.daily_limit") == 110
    expect reply.text_at("history.1.from") == "2027-04-01"
  })
}
