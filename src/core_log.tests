import json
import tasks
import server/scenarios { TestClient, day, power_loss, start, wait }
import ./scenes { composite_scale, drill_two_holes, log_core, member_with, record_at, with_server }

test "a technician logs a core once, and it may overlap the next" with scenarios {
  with_server(() => {
    (tech, lead) = (member_with("tom", ["technician"]), member_with("lea", ["lab_lead"]))
    body = `{"hole":"A","core":1,"top_m":0,"section_lengths_cm":[150,150,12.5]}`
    expect lead.post("/cores", body).status() == 403
    expect tech.post("/cores", body).status() == 201 and tech.post("/cores", body).status() == 409
    log_core(tech, "A", 2, 3)

    expect lead.get("/cores/A/1").json_at("bottom_m") == "3.1250"
    expect lead.get("/cores").json_at("items.1.top_m") == "3.0000"
    expect lead.get("/cores/A/3").status() == 404 and lead.get("/cores/B/1").status() == 404
  })
}

test "a core that couldn't exist, or is given too finely, is refused" with scenarios {
  with_server(() => {
    tech = member_with("tom", ["technician"])
    for body in [
      `{"hole":"A","core":0,"top_m":0,"section_lengths_cm":[150]}`,
      `{"hole":"A","core":1,"top_m":-1,"section_lengths_cm":[150]}`,
      `{"hole":"A","core":1,"top_m":0.00001,"section_lengths_cm":[150]}`,
      `{"hole":"A","core":1,"top_m":0,"section_lengths_cm":[]}`,
      `{"hole":"A","core":1,"top_m":0,"section_lengths_cm":[150,0]}`,
    ] {
      expect tech.post("/cores", body).status() == 400
    }
  })
}

test "a mistyped core can be removed and logged again" with scenarios {
  with_server(() => {
    ann = drill_two_holes()
    _ = record_at(ann, "ms", "A", 1, [(1, 0)])
    expect ann.delete("/cores/A/2").status() == 204 and ann.delete("/cores/A/2").status() == 404
    log_core(ann, "A", 2, 30)
    expect ann.get("/cores/A/2").json_at("top_m") == "30.0000"
  })
}

// This is the exception in rule 6. A scale that doesn't mention a core doesn't keep it in place.
test "an unused core that's logged again moves on every scale" with scenarios {
  with_server(() => {
    ann = drill_two_holes()
    expect ann.post("/scales", composite_scale).status() == 201
    log_core(ann, "B", 2, 5.1)
    expect ann.get("/cores/B/2?scale=ccsf").json_at("top_m") == "5.1000"
    expect ann.delete("/cores/B/2").status() == 204
    log_core(ann, "B", 2, 6)
    expect ann.get("/cores/B/2?scale=ccsf").json_at("top_m") == "6.0000"
  })
}

type Use = sample | withdrawn_sample | match_on_scale | listed_on_scale | piece

// Has something refer to A-1.
fn put_to(use: Use, ann: TestClient) {
  match use {
    :sample => _ = record_at(ann, "ms", "A", 1, [(1, 0)])
    :withdrawn_sample => {
      body = json.object().put("samples", record_at(ann, "ms", "A", 1, [(1, 0)])).put("reason", "")
      expect ann.post("/withdrawals", body.finish()).status() == 204
    }
    :match_on_scale => expect ann.post("/scales", composite_scale).status() == 201
    :listed_on_scale => expect ann.post("/scales", scale_shifting_a1("ccsf", 1)).status() == 201
    :piece => {
      body =
        `{"name":"s","scale":"drilled","pieces":[{"hole":"A","core":1,"top_m":0,"bottom_m":1}]}`
      expect ann.post("/splices", body).status() == 201
    }
  }
}

fn scale_shifting_a1(name: Str, depth_m: Int) -> Text {
  body = `{"name":"NAME","cores":[{"hole":"A","core":1,"ties":[{"section":1,"offset_cm":0,"depth_m":0}]}]}`
  body.replace("NAME", name).replace(`"depth_m":0`, `"depth_m":` + "{depth_m}")
}

test "a core can't be removed once anything refers to it" with scenarios {
  use = each(Use.all)
  with_server(() => {
    ann = drill_two_holes()
    put_to(use, ann)
    expect ann.delete("/cores/A/1").text_at("error") == "in_use"
  })
}

test "a depth in a core that's in use is the same tomorrow, whatever is tried" with scenarios {
  use = each(Use.all)
  with_server(() => {
    ann = drill_two_holes()
    put_to(use, ann)
    other = `{"name":"other","cores":[{"hole":"B","core":1,"ties":[{"section":1,"offset_cm":0,"depth_m":7}]}]}`
    expect ann.post("/scales", other).status() == 201
    names = if use is :match_on_scale | :listed_on_scale {
      ["other", "ccsf"]
    } else {
      ["other", "drilled"]
    }

    paths = names.flat_map(name => [
      "/cores/A/1?scale={name}",
      "/conversions?hole=A&depth_m=1.25&from={name}&to=drilled",
      "/measurements?type=ms&scale={name}",
    ])

    quoted = paths.map(path => ann.get(path).body)
    expect paths.all(path => ann.get(path).status() == 200)

    relogged = `{"hole":"A","core":1,"top_m":0.5,"section_lengths_cm":[100,150]}`
    expect ann.delete("/cores/A/1").status() == 409 and ann.post("/cores", relogged).status() == 409
    for name in names {
      expect ann.post("/scales", scale_shifting_a1(name, 2)).status() == 409
    }

    expect ann.post("/scales", scale_shifting_a1("revised", 2)).status() == 201
    log_core(ann, "A", 3, 6)
    power_loss()
    start([])
    wait(day)
    expect paths.map(path => ann.get(path).body) == quoted
  })
}

test "when a core is removed just as it's sampled, only one of the two succeeds" with scenarios {
  with_server(() => {
    ann = drill_two_holes()
    body = `{"type":"ms","hole":"A","core":1,"samples":[{"section":1,"offset_cm":0,"value":1}]}`
    statuses = simulate(only: [], () => tasks.map_index(2, i => {
      if i == 0 { ann.post("/samples", body).status() } else { ann.delete("/cores/A/1").status() }
    }))

    expect statuses == [201, 409] or statuses == [404, 204]
  })
}
