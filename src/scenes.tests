// Helpers for the tests that run the real server on a simulated network, disk and clock.
import json { Json }
import server/scenarios { Reply, TestClient, anonymous, as_user }
import ./geometry { Centimeters, Meters }
import ./main

pub fn with_server(scene: fn()) {
  scenarios.run(main.main, settings: ["ADMIN_NAME=chief", "ADMIN_PASSWORD=chief password"], scene)
}

pub fn sign_up(name: Str) -> TestClient {
  as_user(name).with_login(anonymous().post("/join", "name={name}&password={name}+password", :form))
}

pub fn logged_in(name: Str) -> TestClient {
  as_user(name)
    .with_login(anonymous().post("/login", "name={name}&password={name}+password", :form))
}

pub fn change_password(client: TestClient, from: Str, to: Str) -> Reply {
  client.post("/password", json.object().put("old_password", from).put("new_password", to).finish())
}

pub fn give_roles(name: Str, roles: [Text]) {
  body = json.object().put("roles", roles).finish()
  expect logged_in("chief").put("/members/{name}/roles", body).status() == 200
}

pub fn member_with(name: Str, roles: [Text]) -> TestClient {
  client = sign_up(name)
  give_roles(name, roles)
  client
}

// Defines a type whose values are numbers from 0 up.
pub fn define_type(lab_lead: TestClient, name: Str) {
  values = json.object().put("kind", "number").put("unit", "SI").put("min", 0)
  body = json.object().put("name", name).object("values", values).finish()
  expect lab_lead.post("/types", body).status() == 201
}

// Logs a core of 3 m, in two equal sections.
pub fn log_core(technician: TestClient, hole: Str, core: Int, top_m: Meters) {
  body = json.object()
    .put("hole", hole)
    .put("core", core)
    .put("top_m", top_m)
    .put("section_lengths_cm", [150, 150])
    .finish()
  expect technician.post("/cores", body).status() == 201
}

// `core` is a hole and a number, as in "A/1".
pub fn correct_core(technician: TestClient, core: Str, lengths: [Centimeters]) -> Reply {
  technician.put(
    "/cores/{core}/sections",
    json.object().put("section_lengths_cm", lengths).finish(),
  )
}

data Reading is Json { section: Int, offset_cm: Centimeters, value: Int }

// Records a sample at each section and offset, whose value is its index. Returns their ids.
pub fn record_at(
  technician: TestClient,
  type_name: Str,
  hole: Str,
  core: Int,
  points: [(Int, Centimeters)],
) -> List<Text> {
  samples = List.filled_by(points.size, i => Reading {
    section: points[i].0,
    offset_cm: points[i].1,
    value: i,
  })

  body = json.object().put("type", type_name).put("hole", hole).put("core", core)
  reply = technician.post("/samples", body.put("samples", samples).finish())
  expect reply.status() == 201
  List.filled_by(points.size, i => reply.text_at("ids.{i}"))
}

pub fn withdraw_samples(technician: TestClient, ids: [Text], reason: Str = "cracked") -> Reply {
  technician.post("/withdrawals", json.object().put("samples", ids).put("reason", reason).finish())
}

// Reads a list of samples two at a time, and returns each one's core and depth, as in "A1 0.5000".
pub fn places_at(reader: TestClient, path: Str) -> Text {
  var places = List<Text>(), cursor = ""
  loop {
    page = reader.get("{path}&limit=2&cursor={cursor}")
    for i in 0..page.int_at("items.size") {
      core = page.text_at("items.{i}.hole") + page.json_at("items.{i}.core")
      places.push("{core} {page.json_at("items.{i}.depth_m")}")
    }

    if page.json_at("next") == "null" { return places.join(", ") }
    cursor = page.text_at("next")
  }
}

data Placed { depth_m: Meters }
data Page is Json { items: List<Placed> }

// The depth of each sample on a page.
pub fn depths_in(page: Reply) -> List<Meters> {
  expect page.status() == 200
  json.decode<Page>(page.body).items.map(item => item.depth_m)
}

// Returns each piece's core, depths and points, as in "A1 0 (1, 0) to 3 (2, 150)".
pub fn pieces_of(reader: TestClient, splice: Str) -> List<Text> {
  shown = reader.get("/splices/{splice}")
  List.filled_by(shown.int_at("pieces.size"), i => {
    core = shown.text_at("pieces.{i}.hole") + shown.json_at("pieces.{i}.core")
    "{core} {end_at(shown, "pieces.{i}.top")} to {end_at(shown, "pieces.{i}.bottom")}"
  })
}

fn end_at(shown: Reply, path: Str) -> Text {
  depth = shown.json_at("{path}_m").without_trailing_zeros()
  offset = shown.json_at("{path}.offset_cm").without_trailing_zeros()
  "{depth} ({shown.int_at("{path}.section")}, {offset})"
}

data Refusal is Json { error: Text, field: Text? }

// A refusal's status, code and any field, as in "422 outside_core samples[0]" or "409 in_use".
pub fn fault(reply: Reply) -> Text {
  expect reply.status() >= 400
  refusal = json.decode<Refusal>(reply.body)
  code = "{reply.status()} {refusal.error}"
  if refusal.field is some(field) { "{code} {field}" } else { code }
}
