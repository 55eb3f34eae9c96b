// Tests of the whole server: searches that find each route by themselves, crashes and races.
import json
import tasks
import server/access_test { Customer }
import server/request_search
import server/scenarios { Reply, TestClient, anonymous, as_user, power_loss, start }
import server/two_worlds
import ./geometry { Centimeters }
import ./scenes {
  change_password, correct_core, define_type, give_roles, log_core, logged_in, member_with,
  places_at, record_at, sign_up, with_server, withdraw_samples,
}
import ./two_holes { composite_scale, drill_two_holes, zigzag_splice }

// Both parties share a server, so each needs its own names for the examples' holes and scale.
fn renamed(body: Str, name: Str) -> Text {
  body
    .replace("composite", name)
    .replace(`"A"`, json.quote(name))
    .replace(`"B"`, json.quote("{name}-B"))
}

// The searches make up section numbers, and this core has whichever they pick.
fn core_with_every_section() -> Text {
  core = json.object().put("hole", "A").put("core", 1).put("top_m", 0)
  core.put("section_lengths_cm", List.filled(100, 150)).finish()
}

const text_sample = `
  {"type":"composite-notes","hole":"A","core":1,"samples":[{"section":1,"offset_cm":1,"value":"ash"}]}
  `

const one_tie_scale = `
  {"name":"composite-shifted","description":"composite","cores":[
    {"hole":"A","core":1,"ties":[{"section":1,"offset_cm":0,"depth_m":1}]}]}
  `

const one_piece_splice = `
  {"name":"short","scale":"composite-shifted","pieces":[{"hole":"A","core":1,"top_m":1,"bottom_m":2}]}
  `

const revised_scale = `
  {"name":"composite-revised","based_on":"composite","without":[{"hole":"B","core":1}],"cores":[
    {"hole":"A","core":1,"ties":[{"section":1,"offset_cm":0,"depth_m":0.1}]}]}
  `

const revised_splice = `
  {"name":"composite-revised","based_on":"composite","scale":"composite-revised","without":[{"hole":"B","core":1}],
    "pieces":[{"hole":"A","core":1,"top":{"section":1,"offset_cm":0},"bottom":{"section":2,"offset_cm":0}}]}
  `

// Sends each route a request that works, for the searches to copy and vary. They start from each
// route's first request, so those are the simplest: a text value, and a scale with one tie.
fn set_up_party(name: Str) -> Customer {
  scientist = member_with(name, ["lab_lead", "technician", "correlator"])
  for (path, body) in [
    ("/types", `{"name":"composite-notes","values":{"kind":"text"}}`),
    ("/cores", core_with_every_section()),
    ("/samples", text_sample),
    ("/scales", one_tie_scale),
  ] {
    expect scientist.post(path, renamed(body, name)).status() == 201
  }

  define_type(scientist, name)
  ids = record_at(scientist, name, name, 1, [(1, 10), (2, 150)])
  expect withdraw_samples(scientist, [ids[0]], reason: name).status() == 204
  log_core(scientist, "{name}-B", 1, 2)
  log_core(scientist, name, 2, 3)
  expect scientist.post("/scales", renamed(composite_scale, name)).status() == 201
  expect scientist.get("/measurements?type={name}&scale={name}&hole={name}").status() == 200
  expect scientist.get("/conversions?hole={name}&depth_m=4&from=drilled&to={name}").status() == 200
  splice = zigzag_splice.replace(`"zigzag"`, `"composite","description":"composite"`)
  expect scientist.post("/splices", renamed(splice, name)).status() == 201
  expect scientist.get("/splices/{name}/measurements?type={name}").status() == 200
  _ = record_at(scientist, name, name, 1, [(1, 60), (1, 70)])
  for list in ["/measurements?type={name}", "/splices/{name}/measurements?type={name}"] {
    next = scientist.get("{list}&limit=1").text_at("next")
    expect scientist.get("{list}&cursor={next}").status() == 200
  }

  expect scientist.post("/scales", renamed(revised_scale, name)).status() == 201
  expect scientist.post("/splices", renamed(revised_splice, name)).status() == 201
  log_core(scientist, name, 3, 6)
  expect scientist.delete("/cores/{name}/3").status() == 204
  log_core(scientist, name, 3, 6.5)
  expect correct_core(scientist, "{name}/3", [150, 150, 20]).status() == 200

  (reader, stranger) = (member_with("{name}-reader", ["reader"]), sign_up("{name}-stranger"))

  // The search lets its `leavers` go on using what's shared, so these three are listed as refused.
  (dismissed, logged_out) = (member_with("{name}-dismissed", ["technician"]), logged_in(name))
  _ = record_at(dismissed, name, name, 1, [(1, 20)])
  give_roles("{name}-dismissed", [])
  expect logged_out.post("/logout", "").status() == 204

  // The password is changed back, so that the first of these requests works when it's copied.
  (leaked, password) = (member_with("{name}-leaked", ["reader"]), "{name}-leaked password")
  interim =
    as_user("{name}-interim").with_login(change_password(leaked, password, "a new long password"))
  renewed =
    as_user("{name}-renewed").with_login(change_password(interim, "a new long password", password))

  Customer {
    people: [scientist, reader, renewed, stranger],
    staff: [logged_in("chief")],
    staff_only: ["/members/*"],
    refused: [
      (reader, "POST PUT DELETE /* except /join /login /logout /password"),
      (stranger, "/* except /join /login /logout /password /healthz"),
      (dismissed, "/* except /join /login /logout /password /healthz"),
      (leaked, "/* except /join /login /healthz"),
      (logged_out, "/* except /join /login /healthz"),
    ],
  }
}

// Everyone aboard shares the data, so this is about roles, guests and forged credentials.
test "each route refuses those who lack its role" with scenarios {
  set_time_limit(5m)
  access_test.run(with_server, set_up_party, [:shared("/*")])
}

test "no sequence of requests breaks a rule, panics or gets a 500" (seed: request_search.Seed)
    with scenarios {
  set_time_limit(120s)  // The server makes a run wait if it sends many wrong passwords.
  request_search.run(with_server, seed, set_up_party)
}

// Anyone can join, so a 404 or a 409 in place of a 403 would tell the public what has been drilled.
test "someone with no role can't tell whether there's any data" with scenarios {
  set_time_limit(5m)
  two_worlds.run(with_server, worlds => {
    ann = member_with("ann", ["lab_lead", "technician", "correlator"])
    (stranger, dismissed) = (sign_up("sam"), member_with("dee", ["technician"]))
    give_roles("dee", [])
    outsiders = [stranger, dismissed, anonymous()]
    writes: List<(Str, Str)> = [
      ("/types", `{"name":"composite-notes","values":{"kind":"text"}}`),
      ("/cores", `{"hole":"A","core":1,"top_m":0,"section_lengths_cm":[150]}`),
      ("/samples", text_sample),
      ("/scales", one_tie_scale),
      ("/splices", one_piece_splice),
      ("/scales", `{"name":"again","based_on":"composite-shifted"}`),
      ("/splices", `{"name":"again","based_on":"short","scale":"drilled"}`),
    ]

    for (path, body) in writes {
      _ = worlds.secretly(owner: ann, outsiders, () => ann.post(path, body))
    }

    for outsider in outsiders {
      for (path, body) in writes { _ = outsider.post(path, body) }
      _ = outsider.delete("/cores/A/1")
      for length in [15, 150, 160] { _ = correct_core(outsider, "A/1", [Centimeters(length)]) }
    }
  })
}

test "a splice serves the same samples at the same depths after a power failure" with scenarios {
  with_server(() => {
    ann = drill_two_holes()
    for (hole, core) in [("A", 1), ("B", 1), ("A", 2)] {
      _ = record_at(ann, "ms", hole, core, [(2, 25)])
    }

    expect ann.post("/scales", composite_scale).status() == 201
    expect ann.post("/splices", zigzag_splice).status() == 201

    power_loss()
    start([])
    expect places_at(ann, "/splices/zigzag/measurements?type=ms")
      == "A1 1.7500, B1 4.2500, A2 8.5000"
    expect ann.delete("/cores/B/1").status() == 409
  })
}

fn send_batch(technician: TestClient, i: Int) -> Reply {
  body = `
    {"type":"ms","hole":"A","core":1,"samples":[
      {"section":1,"offset_cm":10,"value":1},{"section":2,"offset_cm":10,"value":2}]}
    `
  technician.with_header("idempotency-key", "run-{i}").post("/samples", body)
}

// This runs many times, with a crash, a power loss, a full disk or a failed sync at each write.
test "whatever fails, a batch is saved whole or not at all, and a retry doesn't repeat it"
    with scenarios {
  with_server(() => {
    ann = drill_two_holes()
    replies = simulate(() => tasks.map_index(3, i => send_batch(ann, i)))

    saved = ann.get("/measurements?type=ms")
    expect saved.int_at("items.size") % 2 == 0
    for reply in replies {
      if reply.end is :status(201) {
        expect saved.contains(reply.text_at("ids.0")) and saved.contains(reply.text_at("ids.1"))
      }
    }

    expect tasks.map_index(3, i => send_batch(ann, i)).all(reply => reply.status() == 201)
    expect ann.get("/measurements?type=ms").int_at("items.size") == 6
  })
}

test "when two correlators give their scales one name, one of them gets it whole" with scenarios {
  with_server(() => {
    (ann, bo) = (drill_two_holes(), member_with("bo", ["correlator"]))
    rival = `{"name":"composite","cores":[{"hole":"A","core":1,"ties":[{"section":1,"offset_cm":0,"depth_m":1}]}]}`
    statuses = simulate(only: [], () => tasks.map_index(2, i => {
      if i == 0 {
        ann.post("/scales", composite_scale).status()
      } else {
        bo.post("/scales", rival).status()
      }
    }))

    cores = ann.get("/cores?scale=composite")
    tops = (cores.json_at("items.0.top_m"), cores.json_at("items.1.top_m"))
    expect (statuses == [201, 409] and tops == ("0.0000", "5.0000"))
      or (statuses == [409, 201] and tops == ("1.0000", "3.0000"))
  })
}
