// A request that works for each route that writes, for the tests that try them all.
import json
import server/scenarios { Reply, TestClient, served_routes }
import ./readme { readme_example }
import ./scenes { log_core }

pub data Write { method: Text, path: Text, body: Text }

pub fn Write.send(self, client: TestClient) -> Reply { client.call(@method, @path, @body) }

fn write_of(method: Str, pattern: Str, sample_id: Str) -> Write {
  body: Text = match "{method} {pattern}" {
    "POST /join" => `{"name":"bo","password":"bo password"}`
    "POST /login" => `{"name":"chief","password":"chief password"}`
    "POST /logout" | "DELETE /cores/:hole/:core" => ""
    "POST /password" => `{"old_password":"chief password","new_password":"a new long password"}`
    "PUT /members/:name/roles" => `{"roles":["reader","lab_lead","technician","correlator"]}`
    "POST /types" => `{"name":"smell","values":{"kind":"text"}}`
    "POST /cores" => `{"hole":"D","core":1,"top_m":0,"section_lengths_cm":[150]}`
    "PUT /cores/:hole/:core/sections" => `{"section_lengths_cm":[150,150,20]}`
    "POST /samples" =>
      `{"type":"caco3","hole":"A","core":1,"samples":[{"section":1,"offset_cm":0,"value":1}]}`
    "POST /withdrawals" => json.object().put("samples", [sample_id]).put("reason", "wet").finish()
    "POST /scales" => `{"name":"again","based_on":"ccsf"}`
    "POST /splices" => `{"name":"again","based_on":"main","scale":"ccsf"}`
    else => panic("add a request for {method} {pattern} here")
  }

  core = if method == "DELETE" { "C/1" } else { "A/1" }
  Write { method, path: pattern.replace(":name", "chief").replace(":hole/:core", core), body }
}

// Loads README.md's example and an unused core, and returns a write for every route that the server
// has, other than its reads. The chief may send them in any order, but /password has to be last.
pub fn every_write() -> List<Write> {
  chief = readme_example()
  log_core(chief, "C", 1, 0)
  sample_id = chief.get("/measurements?type=caco3").text_at("items.0.id")
  routes = served_routes().filter(route => route.0 != "GET")
  expect routes.has(("POST", "/samples"))
  routes
    .sorted_by(route => route.1 == "/password")
    .map(((method, pattern)) => write_of(method, pattern, sample_id))
}
