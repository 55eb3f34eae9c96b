import json
import server/scenarios { anonymous, as_user }
import ./scenes { give_roles, logged_in, member_with, sign_up, with_server }

test "only an admin gives out roles" with scenarios {
  with_server(() => {
    (chief, ann) = (logged_in("chief"), member_with("ann", ["lab_lead"]))
    wanted = `{"roles":["correlator","reader","correlator"]}`
    expect anonymous().put("/members/ann/roles", wanted).status() == 401
    expect ann.put("/members/ann/roles", wanted).status() == 403
    expect chief.put("/members/ann/roles", wanted).json_at("roles") == `["reader","correlator"]`
    expect chief.put("/members/bo/roles", wanted).status() == 404
    expect chief.put("/members/ann/roles", `{"roles":["captain"]}`).status() == 400
  })
}

test "a member reads only while they have a role" with scenarios {
  with_server(() => {
    ann = sign_up("ann")
    expect anonymous().get("/types").status() == 401 and ann.get("/types").status() == 403
    expect logged_in("chief").get("/types").status() == 403
    give_roles("ann", [each("reader", "lab_lead", "technician", "correlator")])
    expect ann.get("/types").status() == 200
    give_roles("ann", [])
    expect ann.get("/types").status() == 403
  })
}

test "an admin can give and take away roles, whatever name a member joined under" with scenarios {
  with_server(() => {
    chief = logged_in("chief")
    for name in ["Ann Lee", "Zoë", "O'Neil", "50%?#", "ann@ship", "Ann.Lee+402@ship.example"] {
      login = json.object().put("name", name).put("password", "a long password").finish()
      member = as_user(name).with_login(anonymous().post("/join", login))
      path = "/members/{name.percent_encode()}/roles"
      expect chief.put(path, `{"roles":["reader"]}`).status() == 200
      expect member.get("/types").status() == 200
      expect chief.put(path, `{"roles":[]}`).status() == 200
      expect member.get("/types").status() == 403
    }
  })
}

test "a dismissed member can't repeat a write to be shown its reply" with scenarios {
  with_server(() => {
    ann = member_with("ann", ["lab_lead"]).with_header("idempotency-key", "first")
    body = `{"name":"smell","values":{"kind":"text"}}`
    expect ann.post("/types", body).status() == 201 and ann.post("/types", body).status() == 201
    give_roles("ann", [])
    repeated = ann.post("/types", body)
    expect repeated.status() == 409 and not repeated.contains("smell")
  })
}

test "only an admin sees who has which roles" with scenarios {
  with_server(() => {
    (chief, ann) = (logged_in("chief"), member_with("ann", ["lab_lead"]))
    expect ann.get("/members").status() == 403
    first = chief.get("/members?limit=1")
    expect first.json_at("items") == `[{"name":"chief","roles":[]}]`
    rest = chief.get("/members?cursor={first.text_at("next")}")
    expect rest.json_at("items") == `[{"name":"ann","roles":["lab_lead"]}]`
  })
}
