import json
import tasks
import server/scenarios {
  Reply, TestClient, anonymous, as_user, day, power_loss, served_routes, start, wait,
}
import ./readme { readme_example }
import ./scenes { change_password, give_roles, logged_in, member_with, sign_up, with_server }

test "only an admin gives out roles" with scenarios {
  with_server(() => {
    (chief, ann) = (logged_in("chief"), member_with("ann", ["lab_lead"]))
    wanted = `{"roles":["correlator","reader","correlator"]}`
    expect anonymous().put("/members/ann/roles", wanted).status() == 401
    expect ann.put("/members/ann/roles", wanted).status() == 403
    expect chief.put("/members/ann/roles", wanted).json_at("roles") == `["reader","correlator"]`
    expect chief.put("/members/bo/roles", wanted).status() == 404
    expect chief.put("/members/ann/roles", `{"roles":["captain"]}`).status() == 400
  })
}

test "a member reads only while they have a role" with scenarios {
  with_server(() => {
    ann = sign_up("ann")
    expect anonymous().get("/types").status() == 401 and ann.get("/types").status() == 403
    expect logged_in("chief").get("/types").status() == 403
    give_roles("ann", [each("reader", "lab_lead", "technician", "correlator")])
    expect ann.get("/types").status() == 200
    give_roles("ann", [])
    expect ann.get("/types").status() == 403
  })
}

test "an admin can give and take away roles, whatever name a member joined under" with scenarios {
  with_server(() => {
    chief = logged_in("chief")
    for name in ["Ann Lee", "Zoë", "O'Neil", "50%?#", "ann@ship", "Ann.Lee+402@ship.example"] {
      login = json.object().put("name", name).put("password", "a long password").finish()
      member = as_user(name).with_login(anonymous().post("/join", login))
      path = "/members/{name.percent_encode()}/roles"
      expect chief.put(path, `{"roles":["reader"]}`).status() == 200
      expect member.get("/types").status() == 200
      expect chief.put(path, `{"roles":[]}`).status() == 200
      expect member.get("/types").status() == 403
    }
  })
}

test "only an admin sees who has which roles" with scenarios {
  with_server(() => {
    (chief, ann) = (logged_in("chief"), member_with("ann", ["lab_lead"]))
    expect ann.get("/members").status() == 403
    first = chief.get("/members?limit=1")
    expect first.json_at("items") == `[{"name":"chief","roles":[]}]`
    rest = chief.get("/members?cursor={first.text_at("next")}")
    expect rest.json_at("items") == `[{"name":"ann","roles":["lab_lead"]}]`
  })
}

test "starting with a new ADMIN_NAME adds a second admin" with scenarios {
  with_server(() => {
    _ = readme_example()
    start(["ADMIN_NAME=mate", "ADMIN_PASSWORD=mate password"])
    for admin in ["mate", "chief"] {
      expect logged_in(admin).get("/members").json_at("items")
        == `[{"name":"chief","roles":["lab_lead","technician","correlator"]},{"name":"mate","roles":[]}]`
    }

    expect logged_in("mate").get("/measurements?type=caco3").status() == 403
  })
}

test "each login gives a new token, whatever its key, and a member keeps 20" with scenarios {
  with_server(() => {
    _ = readme_example()
    guest = anonymous().with_header("idempotency-key", "same")
    login = `{"name":"ann","password":"ann password"}`
    replies = [guest.post("/join", login)] + List.filled_by(20, _ => guest.post("/login", login))
    expect Set.of(replies.map(reply => reply.text_at("token"))).size == 21

    // She has no role, so a token that works gets 403.
    statuses = replies.map(reply => as_user("ann").with_login(reply).get("/types").status())
    expect statuses == [401] + List.filled(20, 403)
  })
}

test "a token ends after 30 days, even if it's used daily" with scenarios {
  with_server(() => {
    chief = readme_example()
    for pause in List.filled(29, day) + [23h] {
      wait(pause)
      expect chief.get("/types").status() == 200
    }

    wait(2h)
    expect chief.get("/types").status() == 401
  })
}

fn try_login(name: Str, password: Str) -> Reply {
  anonymous().post("/login", json.object().put("name", name).put("password", password).finish())
}

test "a new password shuts out the old one and every earlier token, for good" with scenarios {
  with_server(() => {
    tokens = [readme_example(), logged_in("chief")]
    ann = sign_up("ann")
    expect change_password(tokens[0], "a wrong password", "a new long password").status() == 403
    expect change_password(tokens[0], "chief password", "short").status() == 400
    expect tokens.all(client => client.get("/members").status() == 200)

    reply = change_password(tokens[0], "chief password", "a new long password")
    expect reply.status() == 200 and reply.text_at("token") != ""
    chief = as_user("chief").with_login(reply)
    expect change_password(ann, "ann password", "her own new password").status() == 200

    // The server starts again with the old password in ADMIN_PASSWORD.
    if each(false, true) {
      power_loss()
      start([])
    }

    expect tokens.all(client => client.get("/members").status() == 401)
    expect try_login("chief", "chief password").status() == 401
    expect try_login("chief", "a new long password").status() == 200
    expect chief.get("/members").json_at("items.0.roles")
      == `["lab_lead","technician","correlator"]`
    expect chief.get("/measurements?type=caco3").int_at("items.size") == 2
  })
}

test "a new password is held to the same rules as when joining" with scenarios {
  with_server(() => {
    ann = sign_up("ann the chemist")
    for password in ["", "7 chars", "password123", "ann the chemist", "ab".repeat(2_049)] {
      login = json.object().put("name", "ann the chemist").put("password", password).finish()
      expect anonymous().post("/join", login).status() == 400
      expect change_password(ann, "ann the chemist password", password).status() == 400
    }

    expect ann.get("/types").status() == 403
    expect try_login("ann the chemist", "ann the chemist password").status() == 200
  })
}

test "a new password isn't the member's name in any spelling that joining refuses" with scenarios {
  with_server(() => {
    for (name, password) in [
      ("Ann Lee 1", " ann lee 1\t"),
      ("Zoë Éclair", "zoe\u{308} éclair"),
      ("Jo Straße", "JO STRASSE"),
      ("ann@ship.example", "ANN@ship.example"),
    ] {
      login = json.object().put("name", name).put("password", password).finish()
      expect anonymous().post("/join", login).text_at("error") == "bad_password"
      joining = json.object().put("name", name).put("password", "a long password").finish()
      member = as_user(name).with_login(anonymous().post("/join", joining))
      expect change_password(member, "a long password", password).text_at("error") == "bad_password"
      expect change_password(member, "a long password", "{password}!").status() == 200
    }
  })
}

test "the old password can't be the new one, since it would still work" with scenarios {
  with_server(() => {
    ann = as_user("ann").with_login(change_password(sign_up("ann"), "ann password", "café au lait"))
    for same in ["café au lait", "cafe\u{301} au lait"] {
      expect try_login("ann", same).status() == 200
      expect change_password(ann, "café au lait", same).status() == 400
    }

    expect change_password(ann, "café au lait", "Café au lait").status() == 200
    expect try_login("ann", "café au lait").status() == 401
  })
}

test "nobody changes another member's password, even if they know it" with scenarios {
  with_server(() => {
    (chief, ann) = (logged_in("chief"), member_with("ann", ["reader"]))
    expect change_password(anonymous(), "ann password", "a new long password").status() == 401
    expect change_password(chief, "ann password", "a new long password").status() == 403
    named = `{"name":"ann","old_password":"ann password","new_password":"a new long password"}`
    expect chief.post("/password", named).status() == 400
    expect change_password(chief, "chief password", "a new long password").status() == 200

    expect ann.get("/types").status() == 200
    expect try_login("ann", "ann password").status() == 200
    expect try_login("ann", "a new long password").status() == 401
  })
}

fn is_shut_out(client: TestClient) -> Bool {
  open: List<Text> = ["/join", "/login", "/healthz"]
  served_routes().filter(route => not open.has(route.1)).all(((method, pattern)) => {
    path = scenarios.fill_in_path(pattern, ["1"])[0]
    client.call(method, path, "").status() == 401
  })
}

// This runs many times, with the requests in other orders, and with crashes and a failing disk.
test "whoever has the old password is shut out, whatever they do while it's changed"
    with scenarios {
  with_server(() => {
    (ann, stolen) = (member_with("ann", ["reader"]), logged_in("ann"))
    replies = simulate(() => tasks.map_index(3, i => match i {
      0 => change_password(ann, "ann password", "the owner's choice")
      1 => change_password(stolen, "ann password", "the thief's choice")
      else => try_login("ann", "ann password")
    }))

    // A change whose reply was lost may have been saved, but only one password ever works.
    passwords: List<Text> = ["the owner's choice", "the thief's choice", "ann password"]
    [working] = passwords.filter(it => try_login("ann", it).status() == 200) else {
      panic("exactly one password should work")
    }

    for i in 0..2 {
      if replies[i].end is :status(200) {
        expect working == passwords[i]
        expect as_user("ann").with_login(replies[i]).get("/types").status() == 200
      }
    }

    if working == "ann password" {
      expect change_password(ann, "ann password", "the owner's choice").status() == 200
    }

    expect is_shut_out(ann) and is_shut_out(stolen)
    if replies[2].end is :status(200) { expect is_shut_out(as_user("ann").with_login(replies[2])) }
  })
}

test "repeating an earlier request with its idempotency key lets nobody back in" with scenarios {
  with_server(() => {
    guest = anonymous().with_header("idempotency-key", "first")
    login = `{"name":"ann","password":"ann password"}`
    ann = as_user("ann")
      .with_login(guest.post("/join", login))
      .with_header("idempotency-key", "next")
    expect guest.post("/login", login).status() == 200
    expect change_password(ann, "ann password", "a new long password").status() == 200

    expect guest.post("/join", login).status() == 409
      and guest.post("/login", login).status() == 401
    expect change_password(ann, "ann password", "a new long password").status() == 401
  })
}
