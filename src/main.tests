// Tests of the whole server, which find each route by themselves.
import json
import server/access_test { Customer }
import server/request_search
import server/scenarios
import ./scenes {
  composite_scale, define_type, example_splice, log_core, logged_in, member_with, record_at,
  sign_up, with_server,
}

// Both parties share a server, so each needs its own names for the examples' holes and scale.
fn renamed(body: Str, name: Str) -> Text {
  body.replace("ccsf", name).replace(`"A"`, json.quote(name)).replace(`"B"`, json.quote("{name}-B"))
}

// Sends each route a request that works, for the searches to copy and vary.
fn set_up_party(name: Str) -> Customer {
  scientist = member_with(name, ["lab_lead", "technician", "correlator"])
  define_type(scientist, name)
  log_core(scientist, name, 1, 0)
  ids = record_at(scientist, name, name, 1, [(1, 10), (2, 150)])
  withdrawal = json.object().put("samples", [ids[0]]).put("reason", name).finish()
  expect scientist.post("/withdrawals", withdrawal).status() == 204
  log_core(scientist, "{name}-B", 1, 2)
  log_core(scientist, name, 2, 3)
  expect scientist.post("/scales", renamed(composite_scale, name)).status() == 201
  expect scientist.get("/measurements?type={name}&scale={name}&hole={name}").status() == 200
  expect scientist.get("/conversions?hole={name}&depth_m=4&from=drilled&to={name}").status() == 200
  expect scientist.post("/splices", renamed(example_splice, name).replace("main", name)).status()
    == 201
  expect scientist.get("/splices/{name}/measurements?type={name}").status() == 200
  log_core(scientist, name, 3, 6)
  expect scientist.delete("/cores/{name}/3").status() == 204
  log_core(scientist, name, 3, 6.5)

  (reader, stranger) = (member_with("{name}-reader", ["reader"]), sign_up("{name}-stranger"))
  spare = logged_in(name)
  Customer {
    people: [scientist, reader, stranger],
    staff: [logged_in("chief")],
    staff_only: ["/members/*"],
    refused: [
      (reader, "POST PUT DELETE /* except /join /login /logout"),
      (stranger, "/* except /join /login /logout /healthz"),
    ],
    leavers: [(spare, spare.new_request("POST", "/logout", ""))],
  }
}

// Everyone aboard shares the data, so this is about roles, guests and forged credentials.
test "each route refuses those who lack its role" with scenarios {
  set_time_limit(5m)
  access_test.run(with_server, set_up_party, [:shared("/*")])
}

test "no sequence of requests breaks a rule, panics or gets a 500" (seed: request_search.Seed)
    with scenarios {
  request_search.run(with_server, seed, set_up_party)
}
