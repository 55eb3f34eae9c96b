import server/scenarios { anonymous }
import ./scenes { logged_in, member_with, with_server }

test "only an admin gives out roles" with scenarios {
  with_server(() => {
    (chief, ann) = (logged_in("chief"), member_with("ann", ["lab_lead"]))
    wanted = `{"roles":["correlator","reader","correlator"]}`
    expect anonymous().put("/members/ann/roles", wanted).status() == 401
    expect ann.put("/members/ann/roles", wanted).status() == 403
    expect chief.put("/members/ann/roles", wanted).json_at("roles") == `["reader","correlator"]`
    expect chief.put("/members/bo/roles", wanted).status() == 404
    expect chief.put("/members/ann/roles", `{"roles":["captain"]}`).status() == 400
  })
}
