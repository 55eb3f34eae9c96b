// Revisions through the real server. Each scene goes on from the end of README.md's example.
import server/scenarios { TestClient }
import ./scenes { fault, log_core, member_with, places_at, readme_example, record_at, with_server }

const v2 = `
  {"name":"v2","based_on":"ccsf","cores":[{"hole":"A","core":2,"ties":[
    {"section":1,"offset_cm":50,"matches":{"hole":"B","core":1,"section":2,"offset_cm":100}}]}]}
  `

const v3 = `
  {"name":"v3","based_on":"v2","cores":[
    {"hole":"A","core":1,"ties":[{"section":1,"offset_cm":0,"depth_m":-0.3}]}]}
  `

const v4 = `
  {"name":"v4","based_on":"v2","cores":[{"hole":"B","core":1,"ties":[
    {"section":1,"offset_cm":0,"matches":{"hole":"A","core":1,"section":2,"offset_cm":100}}]}]}
  `

const v2_without_b1 = `{"name":"v5","based_on":"v2","without":[{"hole":"B","core":1}]}`

// Logs A-2 with a sample, and ties it on v2. Returns the chief.
fn with_a2_tied() -> TestClient {
  chief = readme_example()
  log_core(chief, "A", 2, 3)
  _ = record_at(chief, "caco3", "A", 2, [(1, 100)])
  expect chief.post("/scales", v2).status() == 201
  chief
}

fn samples_on(reader: TestClient, scale: Str) -> Text {
  places_at(reader, "/measurements?type=caco3&scale={scale}")
}

fn cores_of(reader: TestClient, scale: Str) -> Text {
  shown = reader.get("/scales/{scale}")
  List
    .filled_by(shown.int_at("cores.size"), i => {
      shown.text_at("cores.{i}.hole") + shown.json_at("cores.{i}.core")
    })
    .join(" ")
}

test "a revised scale has its base's cores and those that were sent" with scenarios {
  with_server(() => {
    chief = with_a2_tied()
    expect samples_on(chief, "v2") == "B1 2.8000, B1 4.0000, A2 6.5000"
    (shown, base) = (chief.get("/scales/v2"), chief.get("/scales/ccsf"))
    expect cores_of(chief, "v2") == "B1 A2" and shown.json_at("cores.0") == base.json_at("cores.0")
    expect shown.text_at("based_on") == "ccsf" and not base.contains("based_on")
    expect chief.get("/scales").text_at("items.1.based_on") == "ccsf"

    expect samples_on(chief, "ccsf") == "B1 2.8000, A2 4.0000, B1 4.0000"
    expect chief.get("/measurements?type=caco3&scale=ccsf").json_at("items.1.is_tied") == "false"

    cores = "[{shown.json_at("cores.1")},{shown.json_at("cores.0")}]"
    expect chief.post("/scales", `{"name":"whole","cores":` + cores + `}`).status() == 201
    expect samples_on(chief, "whole") == samples_on(chief, "v2")
  })
}

test "moving a core moves all that's matched to it, but not a tie to a depth" with scenarios {
  with_server(() => {
    chief = with_a2_tied()
    expect chief.post("/scales", v3).text_at("based_on") == "v2"
    expect cores_of(chief, "v3") == "B1 A2 A1"
    expect samples_on(chief, "v3") == "B1 2.5300, B1 3.8500, A2 6.5000"

    expect chief.post("/scales", v4).status() == 201
    expect cores_of(chief, "v4") == "B1 A2"
    expect samples_on(chief, "v4") == "B1 2.7000, B1 3.5000, A2 5.5000"
    expect samples_on(chief, "v2") == "B1 2.8000, B1 4.0000, A2 6.5000"
  })
}

test "a dropped core goes back to its drilled depth, with what's matched to it" with scenarios {
  with_server(() => {
    chief = with_a2_tied()
    expect chief.post("/scales", v2_without_b1).status() == 201
    expect cores_of(chief, "v5") == "A2"
    expect samples_on(chief, "v5") == "B1 2.2000, B1 3.0000, A2 5.0000"
    expect chief.get("/measurements?type=caco3&scale=v5").json_at("items.0.is_tied") == "false"
  })
}

test "a scale may be based on drilled, which has no cores" with scenarios {
  with_server(() => {
    chief = readme_example()
    expect chief.post("/scales", v3.replace("v2", "drilled")).text_at("based_on") == "drilled"
    expect cores_of(chief, "v3") == "A1"
    for body in [`{"name":"x","based_on":"drilled"}`, `{"name":"x"}`, `{"name":"v3","cores":[]}`] {
      expect fault(chief.post("/scales", body)) == "400 bad_request cores"
    }
  })
}

test "a refused revision of a scale says what's at fault, and saves nothing" with scenarios {
  with_server(() => {
    chief = with_a2_tied()
    before = chief.get("/scales").body
    reversed = chief.post("/scales", v3.replace("-0.3", "3"))
    expect fault(reversed) == "422 reverses_order based_on"
    expect reversed.text_at("message").contains("B-1")

    on_a2 = `"matches":{"hole":"A","core":2,"section":1,"offset_cm":0}`
    b1 = `{"hole":"B","core":1,"ties":[{"section":1,"offset_cm":0,"depth_m":2}]}`
    refused: List<(Text, Text)> = [
      (v3.replace(`"depth_m":-0.3`, on_a2), "422 circular cores[0]"),
      (v3.replace(`"section":1`, `"section":3`), "422 outside_core cores[0]"),
      (v4.replace(`"cores":[`, `"cores":[` + "{b1},"), "422 listed_twice cores[1]"),
      (v2_without_b1.replace("B", "A"), "400 bad_request without[0]"),
      (v2_without_b1.replace("]", `,{"hole":"Z","core":1}]`), "400 bad_request without[1]"),
      (v2_without_b1.replace("]", `],"cores":` + "[{b1}]"), "400 bad_request without[0]"),
      (v2_without_b1.replace("v2", "ccsf"), "400 bad_request cores"),
      (v3.replace("v2", "nope"), "404 not_found based_on"),
      (v3.replace("v2", "v3"), "404 not_found based_on"),
    ]

    for (body, expected) in refused { expect fault(chief.post("/scales", body)) == expected }
    expect chief.post("/scales", v3.replace("v3", "v2")).status() == 409
    expect member_with("tom", ["technician"]).post("/scales", v3).status() == 403
    expect chief.get("/scales").body == before
  })
}
