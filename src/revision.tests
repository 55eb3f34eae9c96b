// Revisions through the real server. Each scene goes on from the end of README.md's example.
import json
import tasks
import server/scenarios { Reply, TestClient, power_loss, start }
import ./readme { readme_example }
import ./scenes {
  fault, log_core, member_with, pieces_of, places_at, record_at, with_server, withdraw_samples,
}

const v2 = `
  {"name":"v2","based_on":"ccsf","cores":[{"hole":"A","core":2,"ties":[
    {"section":1,"offset_cm":50,"matches":{"hole":"B","core":1,"section":2,"offset_cm":100}}]}]}
  `

const v3 = `
  {"name":"v3","based_on":"v2","cores":[
    {"hole":"A","core":1,"ties":[{"section":1,"offset_cm":0,"depth_m":-0.3}]}]}
  `

const v4 = `
  {"name":"v4","based_on":"v2","cores":[{"hole":"B","core":1,"ties":[
    {"section":1,"offset_cm":0,"matches":{"hole":"A","core":1,"section":2,"offset_cm":100}}]}]}
  `

const v2_without_b1 = `{"name":"v5","based_on":"v2","without":[{"hole":"B","core":1}]}`

// Logs A-2 with a sample, and ties it on v2. Returns the chief.
fn with_a2_tied() -> TestClient {
  chief = readme_example()
  log_core(chief, "A", 2, 3)
  _ = record_at(chief, "caco3", "A", 2, [(1, 100)])
  expect chief.post("/scales", v2).status() == 201
  chief
}

fn samples_on(reader: TestClient, scale: Str) -> Text {
  places_at(reader, "/measurements?type=caco3&scale={scale}")
}

fn cores_of(reader: TestClient, scale: Str) -> Text {
  shown = reader.get("/scales/{scale}")
  List
    .filled_by(shown.int_at("cores.size"), i => {
      shown.text_at("cores.{i}.hole") + shown.json_at("cores.{i}.core")
    })
    .join(" ")
}

test "a revised scale has its base's cores and those that were sent" with scenarios {
  with_server(() => {
    chief = with_a2_tied()
    expect samples_on(chief, "v2") == "B1 2.8000, B1 4.0000, A2 6.5000"
    (shown, base) = (chief.get("/scales/v2"), chief.get("/scales/ccsf"))
    expect cores_of(chief, "v2") == "B1 A2" and shown.json_at("cores.0") == base.json_at("cores.0")
    expect shown.text_at("based_on") == "ccsf" and not base.contains("based_on")
    expect chief.get("/scales").text_at("items.1.based_on") == "ccsf"

    expect samples_on(chief, "ccsf") == "B1 2.8000, A2 4.0000, B1 4.0000"
    expect chief.get("/measurements?type=caco3&scale=ccsf").json_at("items.1.is_tied") == "false"

    cores = "[{shown.json_at("cores.1")},{shown.json_at("cores.0")}]"
    expect chief.post("/scales", `{"name":"whole","cores":` + cores + `}`).status() == 201
    expect samples_on(chief, "whole") == samples_on(chief, "v2")
  })
}

test "moving a core moves all that's matched to it, but not a tie to a depth" with scenarios {
  with_server(() => {
    chief = with_a2_tied()
    expect chief.post("/scales", v3).text_at("based_on") == "v2"
    expect cores_of(chief, "v3") == "B1 A2 A1"
    expect samples_on(chief, "v3") == "B1 2.5300, B1 3.8500, A2 6.5000"

    expect chief.post("/scales", v4).status() == 201
    expect cores_of(chief, "v4") == "B1 A2"
    expect samples_on(chief, "v4") == "B1 2.7000, B1 3.5000, A2 5.5000"
    expect samples_on(chief, "v2") == "B1 2.8000, B1 4.0000, A2 6.5000"
  })
}

test "a dropped core goes back to its drilled depth, with what's matched to it" with scenarios {
  with_server(() => {
    chief = with_a2_tied()
    expect chief.post("/scales", v2_without_b1).status() == 201
    expect cores_of(chief, "v5") == "A2"
    expect samples_on(chief, "v5") == "B1 2.2000, B1 3.0000, A2 5.0000"
    expect chief.get("/measurements?type=caco3&scale=v5").json_at("items.0.is_tied") == "false"
  })
}

test "a scale may be based on drilled, which has no cores" with scenarios {
  with_server(() => {
    chief = readme_example()
    expect chief.post("/scales", v3.replace("v2", "drilled")).text_at("based_on") == "drilled"
    expect cores_of(chief, "v3") == "A1"
    for body in [`{"name":"x","based_on":"drilled"}`, `{"name":"x"}`, `{"name":"v3","cores":[]}`] {
      expect fault(chief.post("/scales", body)) == "400 bad_request cores"
    }
  })
}

test "a refused revision of a scale says what's at fault, and saves nothing" with scenarios {
  with_server(() => {
    chief = with_a2_tied()
    before = chief.get("/scales").body
    reversed = chief.post("/scales", v3.replace("-0.3", "3"))
    expect fault(reversed) == "422 reverses_order based_on"
    expect reversed.text_at("message").contains("B-1")

    on_a2 = `"matches":{"hole":"A","core":2,"section":1,"offset_cm":0}`
    b1 = `{"hole":"B","core":1,"ties":[{"section":1,"offset_cm":0,"depth_m":2}]}`
    refused: List<(Text, Text)> = [
      (v3.replace(`"depth_m":-0.3`, on_a2), "422 circular cores[0]"),
      (v3.replace(`"section":1`, `"section":3`), "422 outside_core cores[0]"),
      (v4.replace(`"cores":[`, `"cores":[` + "{b1},"), "422 listed_twice cores[1]"),
      (v2_without_b1.replace("B", "A"), "400 bad_request without[0]"),
      (v2_without_b1.replace("]", `,{"hole":"Z","core":1}]`), "400 bad_request without[1]"),
      (v2_without_b1.replace("]", `],"cores":` + "[{b1}]"), "400 bad_request without[0]"),
      (v2_without_b1.replace("v2", "ccsf"), "400 bad_request cores"),
      (v3.replace("v2", "nope"), "404 not_found based_on"),
      (v3.replace("v2", "v3"), "404 not_found based_on"),
    ]

    for (body, expected) in refused { expect fault(chief.post("/scales", body)) == expected }
    expect chief.post("/scales", v3.replace("v3", "v2")).status() == 409
    expect member_with("tom", ["technician"]).post("/scales", v3).status() == 403
    expect chief.get("/scales").body == before
  })
}

test "a revision with no cores is refused in the same words as an empty batch" with scenarios {
  with_server(() => {
    chief = readme_example()
    words = "must have 1 to 10,000 items"
    empty = chief.post("/scales", `{"name":"x","based_on":"drilled"}`)
    expect empty.text_at("message") == "cores: {words}"
    expect withdraw_samples(chief, []).text_at("message") == "samples: {words}"
  })
}

test "only a whole core is dropped" with scenarios {
  with_server(() => {
    body = `{"name":"x","based_on":"ccsf","without":[{"hole":"B","core":1,"section":1}]}`
    expect fault(readme_example().post("/scales", body)) == "400 unknown_name without[0].section"
  })
}

const s2 = `
  {"name":"s2","based_on":"main","scale":"v2","pieces":[
    {"hole":"B","core":1,"top_m":3,"bottom":{"section":2,"offset_cm":100}},
    {"hole":"A","core":2,"top":{"section":1,"offset_cm":50},"bottom":{"section":2,"offset_cm":150}}]}
  `

const s4 = `
  {"name":"s4","based_on":"s2","scale":"v4","pieces":[
    {"hole":"A","core":1,"top_m":0,"bottom_m":2.8333}]}
  `

const s2_without_b1 = `{"name":"s5","based_on":"s2","scale":"v2","without":[{"hole":"B","core":1}]}`

// Defines the scales v2 to v4, and the splice s2. Returns the chief.
fn with_a2_spliced() -> TestClient {
  chief = with_a2_tied()
  for scale in [v3, v4] { expect chief.post("/scales", scale).status() == 201 }
  expect chief.post("/splices", s2).status() == 201
  chief
}

fn carry(correlator: TestClient, base: Str, scale: Str, name: Str) -> Reply {
  body = json.object().put("name", name).put("based_on", base).put("scale", scale)
  correlator.post("/splices", body.finish())
}

fn samples_along(reader: TestClient, splice: Str) -> Text {
  places_at(reader, "/splices/{splice}/measurements?type=caco3")
}

test "a revised splice has its base's pieces of the cores that weren't sent" with scenarios {
  with_server(() => {
    chief = with_a2_spliced()
    expect pieces_of(chief, "s2") == [
      "A1 0 (1, 0) to 3 (2, 150)",
      "B1 3 (1, 33.34) to 6 (2, 100)",  // That top's point is at 3.0001 m.
      "A2 6 (1, 50) to 8.5 (2, 150)",
    ]
    expect chief.get("/splices/s2").json_at("gaps") == "[]"
    expect samples_along(chief, "s2") == "B1 4.0000, A2 6.5000"
    expect chief.get("/splices/s2").text_at("based_on") == "main"
    expect chief.get("/splices").text_at("items.1.based_on") == "main"

    expect carry(chief, "s2", "v2", "same").json_at("gaps") == "[]"
    expect pieces_of(chief, "same") == pieces_of(chief, "s2")
    expect pieces_of(chief, "main")
      == ["A1 0 (1, 0) to 3 (2, 150)", "B1 3.5 (1, 66.67) to 6.5 (2, 150)"]
    expect not chief.get("/splices/main").contains("based_on")
  })
}

test "a piece that's sent replaces all of the base's pieces of its core" with scenarios {
  with_server(() => {
    chief = readme_example()
    base = `
      {"name":"split","scale":"ccsf","pieces":[
        {"hole":"A","core":1,"top_m":0,"bottom_m":1},{"hole":"A","core":1,"top_m":1.2,"bottom_m":3},
        {"hole":"B","core":1,"top_m":3,"bottom_m":6.5}]}
      `
    expect chief.post("/splices", base).json_at("gaps") == `[{"top_m":1.0000,"bottom_m":1.2000}]`

    revised = `
      {"name":"lower","based_on":"split","scale":"ccsf","pieces":[
        {"hole":"A","core":1,"top_m":1.3,"bottom_m":3}]}
      `
    expect chief.post("/splices", revised).json_at("gaps") == "[]"
    expect pieces_of(chief, "lower")
      == ["A1 1.3 (1, 130) to 3 (2, 150)", "B1 3 (1, 33.34) to 6.5 (2, 150)"]
  })
}

test "a carried piece keeps its points, and a gap that opens is reported" with scenarios {
  with_server(() => {
    chief = with_a2_spliced()
    expect carry(chief, "s2", "v3", "s3").json_at("gaps") == `[{"top_m":2.7000,"bottom_m":2.7500}]`
    expect pieces_of(chief, "s3") == [
      "A1 -0.3 (1, 0) to 2.7 (2, 150)",
      "B1 2.75 (1, 33.34) to 6 (2, 100)",
      "A2 6 (1, 50) to 8.5 (2, 150)",
    ]

    expect carry(chief, "s3", "v2", "back").status() == 201
    expect pieces_of(chief, "back") == pieces_of(chief, "s2")
  })
}

test "carried pieces that overlap are refused, until one of them is replaced" with scenarios {
  with_server(() => {
    chief = with_a2_spliced()
    refused = carry(chief, "s2", "v4", "s4")
    expect fault(refused) == "422 overlap"
    expect refused.text_at("message").contains("A-1 and B-1, from 2.8333 m to 3 m")

    expect chief.post("/splices", s4).json_at("gaps") == "[]"
    expect pieces_of(chief, "s4") == [
      "A1 0 (1, 0) to 2.8333 (2, 133.33)",
      "B1 2.8333 (1, 33.34) to 5 (2, 100)",
      "A2 5 (1, 50) to 7.5 (2, 150)",
    ]
    expect samples_along(chief, "s4") == "B1 3.5000, A2 5.5000"
  })
}

test "a core that's dropped from a splice leaves a gap" with scenarios {
  with_server(() => {
    chief = with_a2_spliced()
    expect chief.post("/splices", s2_without_b1).json_at("gaps")
      == `[{"top_m":3.0000,"bottom_m":6.0000}]`
    expect samples_along(chief, "s5") == "A2 6.5000"
  })
}

test "a refused revision of a splice says what's at fault, and saves nothing" with scenarios {
  with_server(() => {
    chief = with_a2_spliced()
    before = chief.get("/splices").body
    both_of_a = `,{"hole":"A","core":1},{"hole":"A","core":2}]`
    refused: List<(Text, Text)> = [
      (s4.replace("2.8333", "3.1"), "422 outside_core pieces[0]"),
      (s4.replace("]", `],"without":[{"hole":"A","core":1}]`), "400 bad_request without[0]"),
      (s2_without_b1.replace("B", "C"), "400 bad_request without[0]"),
      (s2_without_b1.replace("]", both_of_a), "400 bad_request pieces"),
      (s4.replace(`"scale":"v4",`, ""), "400 bad_request scale"),
      (`{"name":"s2","scale":"v2","pieces":[]}`, "400 bad_request pieces"),
      (s4.replace("s2", "v2"), "404 not_found based_on"),
    ]

    for (body, expected) in refused { expect fault(chief.post("/splices", body)) == expected }
    expect carry(chief, "s2", "nope", "s4").status() == 404
    expect carry(chief, "s2", "v3", "s2").status() == 409
    expect member_with("tom", ["technician"]).post("/splices", s4).status() == 403
    expect chief.get("/splices").body == before
  })
}

test "sending no pieces is the first fault with no base, and isn't one with a base" with scenarios {
  with_server(() => {
    (chief, reader) = (readme_example(), member_with("rae", ["reader"]))
    for client in [chief, reader] {
      expect fault(client.post("/splices", `{"name":"main","scale":"no"}`))
        == "400 bad_request pieces"
    }

    expect fault(carry(reader, base: "no", scale: "no", name: "main")) == "403 not_allowed"
    expect fault(carry(chief, base: "no", scale: "no", name: "main")) == "409 taken"
    no_scale = carry(chief, base: "no", scale: "no", name: "x")
    expect no_scale.status() == 404 and no_scale.text_at("message") == "there's no such scale"
    expect fault(carry(chief, base: "no", scale: "ccsf", name: "x")) == "404 not_found based_on"
  })
}

// Defines a scale that has A-1's top at 0 m, and a point of its first section at this depth.
fn stretch_a1(chief: TestClient, name: Str, offset_cm: Str, depth_m: Str) {
  body = `
    {"name":"NAME","cores":[{"hole":"A","core":1,"ties":[
      {"section":1,"offset_cm":0,"depth_m":0},{"section":1,"offset_cm":OFFSET,"depth_m":DEPTH}]}]}
    `
  filled = body.replace("NAME", name).replace("OFFSET", offset_cm).replace("DEPTH", depth_m)
  expect chief.post("/scales", filled).status() == 201
}

test "a carried piece that's empty or outside its core is refused by name" with scenarios {
  with_server(() => {
    chief = readme_example()
    stretch_a1(chief, "flat", "150", "0.0001")
    stretch_a1(chief, "long", "0.01", "1")
    body = `{"name":"on-X","scale":"X","pieces":[{"hole":"A","core":1,"top_m":0.5,"bottom_m":1.2}]}`

    // On `long`, the top is 0.5 m above its point, which is only 0.1 mm below the core's top.
    for (from, to, code) in [
      ("drilled", "flat", "empty_piece"),
      ("long", "drilled", "outside_core"),
    ] {
      expect chief.post("/splices", body.replace("X", from)).status() == 201
      refused = carry(chief, "on-{from}", to, "carried")
      expect fault(refused) == "422 {code} based_on" and refused.text_at("message").contains("A-1")
    }

    // A piece that's replaced isn't carried, so it can't be at fault.
    replacing = body.replace(`"on-X"`, `"mended","based_on":"on-long"`).replace("X", "drilled")
    expect chief.post("/splices", replacing).status() == 201
  })
}

test "revisions read back as before after a power failure" with scenarios {
  with_server(() => {
    chief = with_a2_spliced()
    expect chief.post("/scales", v2_without_b1).status() == 201
    expect carry(chief, "s2", "v3", "s3").status() == 201
    for splice in [s4, s2_without_b1] { expect chief.post("/splices", splice).status() == 201 }
    paths = ["ccsf", "v2", "v3", "v4", "v5"].map(name => "/scales/{name}")
      + ["main", "s2", "s3", "s4", "s5"].map(name => "/splices/{name}")
    before = paths.map(path => chief.get(path).body)

    power_loss()
    start([])
    expect paths.map(path => chief.get(path).body) == before
  })
}

test "revisions of one base at the same moment don't mix, or change it" with scenarios {
  with_server(() => {
    (chief, bo) = (with_a2_tied(), member_with("bo", ["correlator"]))
    expect chief.post("/splices", s2).status() == 201
    bases = ["/scales/v2", "/splices/s2"]
    before = bases.map(path => chief.get(path).body)
    statuses = simulate(only: [], () => tasks.map_index(4, i => match i {
      0 => chief.post("/scales", v3).status()
      1 => bo.post("/scales", v4).status()
      2 => chief.post("/splices", s2_without_b1).status()
      else => carry(bo, "s2", "v3", "s3").status()
    }))

    // The carry may have come before its scale, and then saved nothing.
    expect statuses == [201, 201, 201, 201] or statuses == [201, 201, 201, 404]
    expect carry(bo, "s2", "v3", "s3").status() == if statuses[3] == 201 { 409 } else { 201 }
    expect samples_on(bo, "v3") == "B1 2.5300, B1 3.8500, A2 6.5000"
    expect samples_on(bo, "v4") == "B1 2.7000, B1 3.5000, A2 5.5000"
    expect samples_along(bo, "s3") == "B1 3.8500, A2 6.5000"
    expect samples_along(bo, "s5") == "A2 6.5000"
    expect bases.map(path => chief.get(path).body) == before
  })
}
