import server/scenarios
import ./scenes { varsity_limits, with_server }

const limits_path = "/levels/varsity/limits/2027-01-01"

test "only the chief appoints and dismisses officials" with scenarios {
  with_server(() => {
    chief = scenes.log_in("chief")
    (ann, ann_id) = scenes.join("ann")
    (_, bo_id) = scenes.join("bo")
    expect ann.put("/officials/{ann_id}", "").status() == 403
    expect chief.put("/officials/nobody", "").status() == 404

    expect chief.put("/officials/{ann_id}", "").status() == 204
    expect ann.put(limits_path, varsity_limits).status() == 200
    expect ann.put("/officials/{bo_id}", "").status() == 403

    expect chief.delete("/officials/{ann_id}").status() == 204
    expect ann.put(limits_path, varsity_limits).status() == 403
  })
}

test "the chief can't be dismissed" with scenarios {
  with_server(() => {
    login = scenarios.anonymous().post("/login", "name=chief&password=chief+password", :form)
    expect scenes.log_in("chief").delete("/officials/{login.text_at("id")}").status() == 403
  })
}
