import json
import server/scenarios { Reply, TestClient, anonymous, as_user, power_loss, start }
import ./scenes { give_roles, logged_in, member_with, readme_example, sign_up, with_server }

test "only an admin gives out roles" with scenarios {
  with_server(() => {
    (chief, ann) = (logged_in("chief"), member_with("ann", ["lab_lead"]))
    wanted = `{"roles":["correlator","reader","correlator"]}`
    expect anonymous().put("/members/ann/roles", wanted).status() == 401
    expect ann.put("/members/ann/roles", wanted).status() == 403
    expect chief.put("/members/ann/roles", wanted).json_at("roles") == `["reader","correlator"]`
    expect chief.put("/members/bo/roles", wanted).status() == 404
    expect chief.put("/members/ann/roles", `{"roles":["captain"]}`).status() == 400
  })
}

test "a member reads only while they have a role" with scenarios {
  with_server(() => {
    ann = sign_up("ann")
    expect anonymous().get("/types").status() == 401 and ann.get("/types").status() == 403
    expect logged_in("chief").get("/types").status() == 403
    give_roles("ann", [each("reader", "lab_lead", "technician", "correlator")])
    expect ann.get("/types").status() == 200
    give_roles("ann", [])
    expect ann.get("/types").status() == 403
  })
}

test "an admin can give and take away roles, whatever name a member joined under" with scenarios {
  with_server(() => {
    chief = logged_in("chief")
    for name in ["Ann Lee", "Zoë", "O'Neil", "50%?#", "ann@ship", "Ann.Lee+402@ship.example"] {
      login = json.object().put("name", name).put("password", "a long password").finish()
      member = as_user(name).with_login(anonymous().post("/join", login))
      path = "/members/{name.percent_encode()}/roles"
      expect chief.put(path, `{"roles":["reader"]}`).status() == 200
      expect member.get("/types").status() == 200
      expect chief.put(path, `{"roles":[]}`).status() == 200
      expect member.get("/types").status() == 403
    }
  })
}

test "a dismissed member can't repeat a write to be shown its reply" with scenarios {
  with_server(() => {
    ann = member_with("ann", ["lab_lead"]).with_header("idempotency-key", "first")
    body = `{"name":"smell","values":{"kind":"text"}}`
    expect ann.post("/types", body).status() == 201 and ann.post("/types", body).status() == 201
    give_roles("ann", [])
    repeated = ann.post("/types", body)
    expect repeated.status() == 409 and not repeated.contains("smell")
  })
}

test "only an admin sees who has which roles" with scenarios {
  with_server(() => {
    (chief, ann) = (logged_in("chief"), member_with("ann", ["lab_lead"]))
    expect ann.get("/members").status() == 403
    first = chief.get("/members?limit=1")
    expect first.json_at("items") == `[{"name":"chief","roles":[]}]`
    rest = chief.get("/members?cursor={first.text_at("next")}")
    expect rest.json_at("items") == `[{"name":"ann","roles":["lab_lead"]}]`
  })
}

fn try_login(name: Str, password: Str) -> Reply {
  anonymous().post("/login", json.object().put("name", name).put("password", password).finish())
}

fn change_password(client: TestClient, from: Str, to: Str) -> Reply {
  client.post("/password", json.object().put("old_password", from).put("new_password", to).finish())
}

test "a new password shuts out the old one and every earlier token, for good" with scenarios {
  with_server(() => {
    tokens = [readme_example(), logged_in("chief")]
    ann = sign_up("ann")
    expect change_password(tokens[0], "a wrong password", "a new long password").status() == 403
    expect change_password(tokens[0], "chief password", "short").status() == 400
    expect tokens.all(client => client.get("/members").status() == 200)

    reply = change_password(tokens[0], "chief password", "a new long password")
    expect reply.status() == 200 and reply.text_at("token") != ""
    chief = as_user("chief").with_login(reply)
    expect change_password(ann, "ann password", "her own new password").status() == 200

    // The server starts again with the old password in ADMIN_PASSWORD.
    if each(false, true) {
      power_loss()
      start([])
    }

    expect tokens.all(client => client.get("/members").status() == 401)
    expect try_login("chief", "chief password").status() == 401
    expect try_login("chief", "a new long password").status() == 200
    expect chief.get("/members").json_at("items.0.roles")
      == `["lab_lead","technician","correlator"]`
    expect chief.get("/measurements?type=caco3").int_at("items.size") == 2
  })
}

test "a new password is held to the same rules as when joining" with scenarios {
  with_server(() => {
    ann = sign_up("ann the chemist")
    for password in ["", "7 chars", "password123", "ann the chemist", "ab".repeat(2_049)] {
      login = json.object().put("name", "ann the chemist").put("password", password).finish()
      expect anonymous().post("/join", login).status() == 400
      expect change_password(ann, "ann the chemist password", password).status() == 400
    }

    expect ann.get("/types").status() == 403
    expect try_login("ann the chemist", "ann the chemist password").status() == 200
  })
}

test "nobody changes another member's password, even if they know it" with scenarios {
  with_server(() => {
    (chief, ann) = (logged_in("chief"), member_with("ann", ["reader"]))
    expect change_password(anonymous(), "ann password", "a new long password").status() == 401
    expect change_password(chief, "ann password", "a new long password").status() == 403
    named = `{"name":"ann","old_password":"ann password","new_password":"a new long password"}`
    expect chief.post("/password", named).status() == 400
    expect change_password(chief, "chief password", "a new long password").status() == 200

    expect ann.get("/types").status() == 200
    expect try_login("ann", "ann password").status() == 200
    expect try_login("ann", "a new long password").status() == 401
  })
}
