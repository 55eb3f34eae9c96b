// Tests of the whole server: searches that find each route by themselves, crashes and races.
import json
import tasks
import server/access_test { Customer }
import server/request_search
import server/scenarios { Reply, TestClient, power_loss, start }
import ./scenes {
  composite_scale, define_type, drill_two_holes, places_at, example_splice, log_core, logged_in,
  member_with, record_at, sign_up, with_server,
}

// Both parties share a server, so each needs its own names for the examples' holes and scale.
fn renamed(body: Str, name: Str) -> Text {
  body.replace("ccsf", name).replace(`"A"`, json.quote(name)).replace(`"B"`, json.quote("{name}-B"))
}

// Sends each route a request that works, for the searches to copy and vary.
fn set_up_party(name: Str) -> Customer {
  scientist = member_with(name, ["lab_lead", "technician", "correlator"])
  define_type(scientist, name)
  log_core(scientist, name, 1, 0)
  ids = record_at(scientist, name, name, 1, [(1, 10), (2, 150)])
  withdrawal = json.object().put("samples", [ids[0]]).put("reason", name).finish()
  expect scientist.post("/withdrawals", withdrawal).status() == 204
  log_core(scientist, "{name}-B", 1, 2)
  log_core(scientist, name, 2, 3)
  expect scientist.post("/scales", renamed(composite_scale, name)).status() == 201
  expect scientist.get("/measurements?type={name}&scale={name}&hole={name}").status() == 200
  expect scientist.get("/conversions?hole={name}&depth_m=4&from=drilled&to={name}").status() == 200
  expect scientist.post("/splices", renamed(example_splice, name).replace("main", name)).status()
    == 201
  expect scientist.get("/splices/{name}/measurements?type={name}").status() == 200
  log_core(scientist, name, 3, 6)
  expect scientist.delete("/cores/{name}/3").status() == 204
  log_core(scientist, name, 3, 6.5)
  expect scientist.post("/types", renamed(`{"name":"ccsf-notes","values":{"kind":"text"}}`, name))
      .status()
    == 201
  note = `{"type":"ccsf-notes","hole":"A","core":1,"samples":[{"section":1,"offset_cm":1,"value":"ash"}]}`
  expect scientist.post("/samples", renamed(note, name)).status() == 201

  (reader, stranger) = (member_with("{name}-reader", ["reader"]), sign_up("{name}-stranger"))
  spare = logged_in(name)
  Customer {
    people: [scientist, reader, stranger],
    staff: [logged_in("chief")],
    staff_only: ["/members/*"],
    refused: [
      (reader, "POST PUT DELETE /* except /join /login /logout"),
      (stranger, "/* except /join /login /logout /healthz"),
    ],
    leavers: [(spare, spare.new_request("POST", "/logout", ""))],
  }
}

// Everyone aboard shares the data, so this is about roles, guests and forged credentials.
test "each route refuses those who lack its role" with scenarios {
  set_time_limit(5m)
  access_test.run(with_server, set_up_party, [:shared("/*")])
}

test "no sequence of requests breaks a rule, panics or gets a 500" (seed: request_search.Seed)
    with scenarios {
  request_search.run(with_server, seed, set_up_party)
}

test "a splice serves the same samples at the same depths after a power failure" with scenarios {
  with_server(() => {
    ann = drill_two_holes()
    for (hole, core) in [("A", 1), ("B", 1), ("A", 2)] {
      _ = record_at(ann, "ms", hole, core, [(2, 25)])
    }

    expect ann.post("/scales", composite_scale).status() == 201
    expect ann.post("/splices", example_splice).status() == 201

    power_loss()
    start([])
    expect places_at(ann, "/splices/main/measurements?type=ms") == "A1 1.7500, B1 4.2500, A2 8.5000"
    expect ann.delete("/cores/B/1").status() == 409
  })
}

fn send_batch(technician: TestClient, i: Int) -> Reply {
  body = `
    {"type":"ms","hole":"A","core":1,"samples":[
      {"section":1,"offset_cm":10,"value":1},{"section":2,"offset_cm":10,"value":2}]}
    `
  technician.with_header("idempotency-key", "run-{i}").post("/samples", body)
}

// This runs many times, with a crash, a power loss, a full disk or a failed sync at each write.
test "whatever fails, a batch is saved whole or not at all, and a retry doesn't repeat it"
    with scenarios {
  with_server(() => {
    ann = drill_two_holes()
    replies = simulate(() => tasks.map_index(3, i => send_batch(ann, i)))

    saved = ann.get("/measurements?type=ms")
    expect saved.int_at("items.size") % 2 == 0
    for reply in replies {
      if reply.end is :status(201) {
        expect saved.contains(reply.text_at("ids.0")) and saved.contains(reply.text_at("ids.1"))
      }
    }

    expect tasks.map_index(3, i => send_batch(ann, i)).all(reply => reply.status() == 201)
    expect ann.get("/measurements?type=ms").int_at("items.size") == 6
  })
}

test "when two correlators give their scales one name, one of them gets it whole" with scenarios {
  with_server(() => {
    (ann, bo) = (drill_two_holes(), member_with("bo", ["correlator"]))
    rival = `{"name":"ccsf","cores":[{"hole":"A","core":1,"ties":[{"section":1,"offset_cm":0,"depth_m":1}]}]}`
    statuses = simulate(only: [], () => tasks.map_index(2, i => {
      if i == 0 {
        ann.post("/scales", composite_scale).status()
      } else {
        bo.post("/scales", rival).status()
      }
    }))

    cores = ann.get("/cores?scale=ccsf")
    tops = (cores.json_at("items.0.top_m"), cores.json_at("items.1.top_m"))
    expect (statuses == [201, 409] and tops == ("0.0000", "5.0000"))
      or (statuses == [409, 201] and tops == ("1.0000", "3.0000"))
  })
}
