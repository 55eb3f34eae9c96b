import json
import tasks
import server/scenarios { TestClient, day, power_loss, start, wait }
import ./geometry { Centimeters }
import ./old_data { before_corrections, with_saved_data }
import ./readme { readme_example }
import ./scenes {
  correct_core, fault, log_core, member_with, places_at, record_at, with_server, withdraw_samples,
}
import ./two_holes { composite_scale, drill_two_holes }

test "a technician logs a core once, and it may overlap the next" with scenarios {
  with_server(() => {
    (tech, lead) = (member_with("tom", ["technician"]), member_with("lea", ["lab_lead"]))
    body = `{"hole":"A","core":1,"top_m":0,"section_lengths_cm":[150,150,12.5]}`
    expect lead.post("/cores", body).status() == 403
    expect tech.post("/cores", body).status() == 201 and tech.post("/cores", body).status() == 409
    log_core(tech, "A", 2, 3)

    expect lead.get("/cores/A/1").json_at("bottom_m") == "3.1250"
    expect lead.get("/cores").json_at("items.1.top_m") == "3.0000"
    expect lead.get("/cores/A/3").status() == 404 and lead.get("/cores/B/1").status() == 404
  })
}

test "a core that couldn't exist, or is given too finely, is refused" with scenarios {
  with_server(() => {
    tech = member_with("tom", ["technician"])
    for body in [
      `{"hole":"A","core":0,"top_m":0,"section_lengths_cm":[150]}`,
      `{"hole":"A","core":1,"top_m":-1,"section_lengths_cm":[150]}`,
      `{"hole":"A","core":1,"top_m":0.00001,"section_lengths_cm":[150]}`,
      `{"hole":"A","core":1,"top_m":0,"section_lengths_cm":[]}`,
      `{"hole":"A","core":1,"top_m":0,"section_lengths_cm":[150,0]}`,
    ] {
      expect tech.post("/cores", body).status() == 400
    }
  })
}

test "a core's top is within 100 km, though its samples may be deeper" with scenarios {
  with_server(() => {
    chief = readme_example()
    log_core(chief, "D", 1, 99_999)
    _ = record_at(chief, "caco3", "D", 1, [(2, 150)])
    expect places_at(chief, "/measurements?type=caco3&hole=D") == "D1 100002.0000"

    too_deep = `{"hole":"D","core":2,"top_m":100000.0001,"section_lengths_cm":[150,150]}`
    expect fault(chief.post("/cores", too_deep)) == "400 bad_request top_m"
  })
}

test "a mistyped core can be removed and logged again" with scenarios {
  with_server(() => {
    ann = drill_two_holes()
    _ = record_at(ann, "ms", "A", 1, [(1, 0)])
    expect ann.delete("/cores/A/2").status() == 204 and ann.delete("/cores/A/2").status() == 404
    log_core(ann, "A", 2, 30)
    expect ann.get("/cores/A/2").json_at("top_m") == "30.0000"
  })
}

// This is the exception in rule 6. A scale that doesn't mention a core doesn't keep it in place.
test "an unused core that's logged again moves on every scale" with scenarios {
  with_server(() => {
    ann = drill_two_holes()
    expect ann.post("/scales", composite_scale).status() == 201
    log_core(ann, "B", 2, 5.1)
    expect ann.get("/cores/B/2?scale=composite").json_at("top_m") == "5.1000"
    expect ann.delete("/cores/B/2").status() == 204
    log_core(ann, "B", 2, 6)
    expect ann.get("/cores/B/2?scale=composite").json_at("top_m") == "6.0000"
  })
}

type Use = sample | withdrawn_sample | match_on_scale | listed_on_scale | piece

// Has something refer to A-1.
fn put_to(use: Use, ann: TestClient) {
  match use {
    :sample => _ = record_at(ann, "ms", "A", 1, [(1, 0)])
    :withdrawn_sample => {
      expect withdraw_samples(ann, record_at(ann, "ms", "A", 1, [(1, 0)]), reason: "").status()
        == 204
    }
    :match_on_scale => expect ann.post("/scales", composite_scale).status() == 201
    :listed_on_scale =>
      expect ann.post("/scales", scale_shifting_a1("composite", 1)).status() == 201
    :piece => {
      body =
        `{"name":"s","scale":"drilled","pieces":[{"hole":"A","core":1,"top_m":0,"bottom_m":1}]}`
      expect ann.post("/splices", body).status() == 201
    }
  }
}

fn scale_shifting_a1(name: Str, depth_m: Int) -> Text {
  body = `{"name":"NAME","cores":[{"hole":"A","core":1,"ties":[{"section":1,"offset_cm":0,"depth_m":0}]}]}`
  body.replace("NAME", name).replace(`"depth_m":0`, `"depth_m":` + "{depth_m}")
}

test "a core can't be removed once anything refers to it" with scenarios {
  use = each(Use.all)
  with_server(() => {
    ann = drill_two_holes()
    put_to(use, ann)
    expect ann.delete("/cores/A/1").text_at("error") == "in_use"
  })
}

test "a depth in a core that's in use is the same tomorrow, whatever is tried" with scenarios {
  use = each(Use.all)
  with_server(() => {
    ann = drill_two_holes()
    put_to(use, ann)
    other = `{"name":"other","cores":[{"hole":"B","core":1,"ties":[{"section":1,"offset_cm":0,"depth_m":7}]}]}`
    expect ann.post("/scales", other).status() == 201
    names = if use is :match_on_scale | :listed_on_scale {
      ["other", "composite"]
    } else {
      ["other", "drilled"]
    }

    paths = names.flat_map(name => [
      "/cores/A/1?scale={name}",
      "/conversions?hole=A&depth_m=1.25&from={name}&to=drilled",
      "/measurements?type=ms&scale={name}",
    ])

    quoted = paths.map(path => ann.get(path).body)
    expect paths.all(path => ann.get(path).status() == 200)

    relogged = `{"hole":"A","core":1,"top_m":0.5,"section_lengths_cm":[100,150]}`
    expect ann.delete("/cores/A/1").status() == 409 and ann.post("/cores", relogged).status() == 409
    expect correct_core(ann, "A/1", [100, 150]).status() == 409
    for name in names {
      expect ann.post("/scales", scale_shifting_a1(name, 2)).status() == 409
    }

    expect ann.post("/scales", scale_shifting_a1("revised", 2)).status() == 201
    log_core(ann, "A", 3, 6)
    power_loss()
    start([])
    wait(day)
    expect paths.map(path => ann.get(path).body) == quoted
  })
}

test "when a core is removed just as it's sampled, only one of the two succeeds" with scenarios {
  with_server(() => {
    ann = drill_two_holes()
    body = `{"type":"ms","hole":"A","core":1,"samples":[{"section":1,"offset_cm":0,"value":1}]}`
    statuses = simulate(only: [], () => tasks.map_index(2, i => {
      if i == 0 { ann.post("/samples", body).status() } else { ann.delete("/cores/A/1").status() }
    }))

    expect statuses == [201, 409] or statuses == [404, 204]
  })
}

// Corrections

// A core's top and bottom, as in "2 to 5.2".
fn extent_at(reader: TestClient, path: Str) -> Text {
  shown = reader.get(path)
  ["top_m", "bottom_m"].map(end => shown.json_at(end).without_trailing_zeros()).join(" to ")
}

// Gives B-1 of README's example a third section. `name` is the technician's.
fn add_core_catcher(tech: TestClient, name: Str) {
  sample = `{"type":"caco3","hole":"B","core":1,"samples":[{"section":3,"offset_cm":10,"value":1}]}`
  expect fault(tech.post("/samples", sample)) == "422 outside_core samples[0]"

  before = tech.get("/cores/B/1")
  reply = tech.put("/cores/B/1/sections", `{"section_lengths_cm":[150,150,20]}`)
  expect reply.status() == 200 and reply.body == tech.get("/cores/B/1").body
  expect reply.json_at("section_lengths_cm") == "[150.00,150.00,20.00]"
  expect reply.json_at("logged") == before.json_at("logged")
  expect reply.text_at("corrected.by") == name
  expect extent_at(tech, "/cores/B/1") == "2 to 5.2"
  expect extent_at(tech, "/cores/B/1?scale=ccsf") == "2.5 to 6.7"
}

fn check_survives_power_failure(reader: TestClient) {
  paths = ["/cores", "/measurements?type=caco3", "/measurements?type=caco3&scale=ccsf"]
  before = paths.map(path => reader.get(path).json_at("items"))
  power_loss()
  start([])
  expect paths.map(path => reader.get(path).json_at("items")) == before
}

// The cores that the list shows as corrected, as in "A2 B1".
fn corrected_cores(reader: TestClient) -> Text {
  listed = reader.get("/cores")
  List
    .filled_by(listed.int_at("items.size"), i => "items.{i}")
    .filter(item => listed.json_at(item).contains("corrected"))
    .map(item => listed.text_at("{item}.hole") + listed.json_at("{item}.core"))
    .join(" ")
}

test "a core catcher that's added later can be sampled, converted and spliced" with scenarios {
  with_server(() => {
    chief = readme_example()
    add_core_catcher(chief, "chief")
    ids = record_at(chief, "caco3", "B", 1, [(3, 10)])
    expect chief.get("/samples/{ids[0]}").json_at("depth_m") == "5.1000"
    expect chief.get("/samples/{ids[0]}?scale=ccsf").json_at("depth_m") == "6.6000"
    points = chief.get("/conversions?hole=B&depth_m=6.6&from=ccsf&to=drilled").json_at("points")
    expect points.starts_with(`[{"core":1,"section":3,"offset_cm":10.00,"depth_m":5.1000,`)

    splice = `
      {"name":"longer","based_on":"main","scale":"ccsf","pieces":[
        {"hole":"B","core":1,"top_m":3.5,"bottom":{"section":3,"offset_cm":20}}]}
      `
    expect chief.post("/splices", splice).status() == 201
    expect places_at(chief, "/splices/longer/measurements?type=caco3") == "B1 4.0000, B1 6.6000"
    check_survives_power_failure(chief)
  })
}

test "a last section that has a sample can be lengthened" with scenarios {
  with_server(() => {
    chief = readme_example()
    core = `{"hole":"A","core":2,"top_m":3,"section_lengths_cm":[150,15]}`
    expect chief.post("/cores", core).status() == 201
    _ = record_at(chief, "caco3", "A", 2, [(2, 10)])
    expect correct_core(chief, "A/2", [150, 150]).json_at("bottom_m") == "6.0000"
    _ = record_at(chief, "caco3", "A", 2, [(2, 100)])
    expect places_at(chief, "/measurements?type=caco3&hole=A") == "A2 4.6000, A2 5.5000"
    expect corrected_cores(chief) == "A2"
    check_survives_power_failure(chief)
  })
}

test "an unused core takes any lengths, and starts afresh if it's logged again" with scenarios {
  with_server(() => {
    chief = readme_example()
    core = `{"hole":"C","core":1,"top_m":1,"section_lengths_cm":[15,150,150]}`
    expect chief.post("/cores", core).status() == 201
    expect correct_core(chief, "C/1", [150, 140]).json_at("bottom_m") == "3.9000"
    points = chief.get("/conversions?hole=C&depth_m=3&from=drilled&to=drilled").json_at("points")
    expect points.starts_with(`[{"core":1,"section":2,"offset_cm":50.00,`)

    expect chief.delete("/cores/C/1").status() == 204 and chief.post("/cores", core).status() == 201
    expect not chief.get("/cores/C/1").contains("corrected")
    expect corrected_cores(chief) == ""
    check_survives_power_failure(chief)
  })
}

test "a core that's sent the lengths that it has doesn't show as corrected" with scenarios {
  with_server(() => {
    chief = readme_example()
    add_core_catcher(chief, "chief")
    reply = correct_core(chief, "A/1", [150, 150])
    expect reply.status() == 200 and not reply.contains("corrected")
    expect corrected_cores(chief) == "B1"
    check_survives_power_failure(chief)
  })
}

test "a correction is refused for its body, then its sender's role, then its core" with scenarios {
  with_server(() => {
    chief = readme_example()
    add_core_catcher(chief, "chief")
    (cora, before) = (member_with("cora", ["correlator"]), chief.get("/cores").body)
    bad_bodies: List<Text> = [
      `{"section_lengths_cm":[]}`,
      `{"section_lengths_cm":[150,150,0]}`,
      json.object().put("section_lengths_cm", List.filled(101, 150)).finish(),
      `{"section_lengths_cm":[150,150,25],"top_m":2}`,
      `{"section_lengths_cm":[150,150,1000.01]}`,
      `{"section_lengths_cm":[150,150,25.001]}`,
      `{}`,
    ]

    for body in bad_bodies {
      expect chief.put("/cores/B/1/sections", body).status() == 400
      expect cora.put("/cores/A/9/sections", body).status() == 400
    }

    expect correct_core(chief, "A/9", [150, 150, 25]).status() == 404
    for core in ["B/1", "A/9"] {
      expect correct_core(cora, core, [150, 150, 25]).status() == 403
    }

    expect correct_core(cora, "B/1", [150, 150, 20]).status() == 403  // though it has those lengths
    expect correct_core(cora, "A/0", [150]).status() == 404
    expect chief.get("/cores").body == before
    check_survives_power_failure(chief)
  })
}

test "a core that was saved before there were corrections can be corrected" with scenarios {
  with_saved_data(before_corrections, "ann", ann => {
    expect not ann.get("/cores").contains("corrected")
    add_core_catcher(ann, "ann")
  })
}

test "a core shows the latest correction that changed it" with scenarios {
  with_server(() => {
    (ann, tom) = (drill_two_holes(), member_with("tom", ["technician"]))
    first = correct_core(ann, "A/1", [150, 15])
    wait(1h)
    expect correct_core(tom, "A/1", [150, 15]).body == first.body

    undone = correct_core(tom, "A/1", [150, 150])
    expect undone.text_at("corrected.by") == "tom"
    expect undone.text_at("corrected.at") > first.text_at("corrected.at")
    expect undone.json_at("logged") == first.json_at("logged")
  })
}

test "a core that's in use can be extended, but no point of it moved or cut off" with scenarios {
  use = each(Use.all)
  with_server(() => {
    ann = drill_two_holes()
    put_to(use, ann)
    before = ann.get("/cores/A/1").body
    harmful: List<List<Centimeters>> = [
      [150.01, 150],
      [149.99, 150.01],
      [150, 149.99],
      [150, 100, 50],
      [150],
      [300],
    ]
    for lengths in harmful {
      expect fault(correct_core(ann, "A/1", lengths)) == "409 in_use"
    }

    expect ann.get("/cores/A/1").body == before
    expect correct_core(ann, "A/1", [150, 160, 20]).json_at("bottom_m") == "3.3000"
  })
}

test "extending its cores leaves a splice's pieces, gaps and samples as they were" with scenarios {
  with_server(() => {
    chief = readme_example()
    paths = ["/scales/ccsf", "/splices/main", "/splices/main/measurements?type=caco3"]
    quoted = paths.map(path => chief.get(path).body)
    expect correct_core(chief, "A/1", [150, 250]).status() == 200  // It now spans the gap.
    expect correct_core(chief, "B/1", [150, 150, 20]).status() == 200
    _ = record_at(chief, "caco3", "A", 1, [(2, 150.01), (2, 250)])
    _ = record_at(chief, "caco3", "B", 1, [(3, 0.01)])
    expect paths.map(path => chief.get(path).body) == quoted
  })
}

test "when a core is shortened just as its end is sampled, only one of the two succeeds"
    with scenarios {
  with_server(() => {
    ann = drill_two_holes()
    body = `{"type":"ms","hole":"A","core":1,"samples":[{"section":2,"offset_cm":100,"value":1}]}`
    statuses = simulate(only: [], () => tasks.map_index(2, i => {
      reply = if i == 0 { ann.post("/samples", body) } else { correct_core(ann, "A/1", [150, 15]) }
      reply.status()
    }))

    expect statuses == [201, 409] or statuses == [422, 200]
  })
}

test "when two technicians extend a core in ways that disagree, one of them is refused"
    with scenarios {
  with_server(() => {
    (ann, tom) = (drill_two_holes(), member_with("tom", ["technician"]))
    put_to(:sample, ann)
    replies = simulate(only: [], () => tasks.map_index(2, i => {
      if i == 0 {
        correct_core(ann, "A/1", [150, 160])
      } else {
        correct_core(tom, "A/1", [150, 150, 20])
      }
    }))

    expect replies.map(reply => reply.status()).sorted() == [200, 409]
    expect replies.any(reply => reply.body == ann.get("/cores/A/1").body)
  })
}

test "whatever fails, a correction is saved whole or not at all, and is kept if it was accepted"
    with scenarios {
  with_server(() => {
    ann = drill_two_holes()
    before = ann.get("/cores/A/1").body
    reply = simulate(() => correct_core(ann, "A/1", [150, 150, 20]))

    saved = ann.get("/cores/A/1")
    if reply.end is :status(200) or saved.body != before {
      expect saved.json_at("bottom_m") == "3.2000" and saved.text_at("corrected.by") == "ann"
    }
  })
}
