import json
import server/scenarios
import ./readme { readme_example }
import ./reads { every_read }
import ./scenes { fault, log_core, member_with, places_at, record_at, with_server }
import ./two_holes { composite_scale, drill_two_holes }

test "a correlator defines a scale once, and it reads back as it was sent" with scenarios {
  with_server(() => {
    (ann, tech) = (drill_two_holes(), member_with("tom", ["technician"]))
    expect tech.post("/scales", composite_scale).status() == 403
    expect ann.post("/scales", composite_scale).status() == 201
    expect ann.post("/scales", composite_scale).status() == 409
    expect ann.post("/scales", composite_scale.replace("composite", "drilled")).status() == 409

    shown = tech.get("/scales/composite")
    expect shown.json_at("cores.0.ties.0.matches")
      == `{"hole":"A","core":1,"section":2,"offset_cm":100.00}`
    expect tech.get("/scales").text_at("items.0.defined.by") == "ann"
    expect tech.get("/scales/drilled").status() == 200 and tech.get("/scales/mcd").status() == 404
  })
}

fn described_as(description: Str) -> Text {
  composite_scale.replace(`"cores"`, `"description":` + json.quote(description) + `,"cores"`)
}

test "a scale's description is shown wherever the scale is, and has a limit" with scenarios {
  with_server(() => {
    (ann, description) = (drill_two_holes(), "Tied on \"ms\" peaks, to ±1 cm")
    expect ann.post("/scales", described_as("a".repeat(4_001))).status() == 400
    expect ann.post("/scales", described_as(description)).text_at("description") == description
    expect ann.post("/scales", composite_scale.replace("composite", "plain")).status() == 201

    expect ann.get("/scales/composite").text_at("description") == description
    expect ann.get("/scales").text_at("items.0.description") == description
    expect ann.get("/scales/plain").text_at("description") == ""
  })
}

test "a scale that would reverse one core is refused whole" with scenarios {
  with_server(() => {
    ann = drill_two_holes()
    reply = ann.post("/scales", composite_scale.replace(`"depth_m":9`, `"depth_m":4`))
    expect fault(reply) == "422 reverses_order cores[1]"
    expect ann.get("/scales/composite").status() == 404
    expect ann.post("/scales", composite_scale).status() == 201
  })
}

test "a tie has a depth or a match, and not both" with scenarios {
  with_server(() => {
    ann = drill_two_holes()
    neither = composite_scale.replace(`,"depth_m":9`, "")
    both = composite_scale.replace(`"matches"`, `"depth_m":1,"matches"`)
    expect ann.post("/scales", neither).status() == 400
      and ann.post("/scales", both).status() == 400
  })
}

test "a match has to be a point in the other core" with scenarios {
  with_server(() => {
    body = `
      {"name":"x","cores":[{"hole":"B","core":1,"ties":[
        {"section":1,"offset_cm":0,"matches":{"hole":"A","core":1,"section":3,"offset_cm":0}}]}]}
      `
    expect fault(readme_example().post("/scales", body)) == "422 outside_core cores[0]"
  })
}

test "a sample has a depth on every scale, and the same point on each" with scenarios {
  with_server(() => {
    ann = drill_two_holes()
    id = record_at(ann, "ms", "A", 2, [(1, 100)])[0]
    expect ann.post("/scales", composite_scale).status() == 201
    for (query, depth) in [
      ("", "4.0000"),
      ("?scale=drilled", "4.0000"),
      ("?scale=composite", "7.0000"),
    ] {
      sample = ann.get("/samples/{id}{query}")
      expect sample.json_at("depth_m") == depth
      expect sample.int_at("section") == 1 and sample.json_at("offset_cm") == "100.00"
    }

    expect ann.get("/samples/{id}?scale=compsite").status() == 404
  })
}

test "a core that a scale doesn't list stays at its drilled depth" with scenarios {
  with_server(() => {
    ann = drill_two_holes()
    expect ann.post("/scales", composite_scale).status() == 201
    log_core(ann, "A", 3, 6)
    (moved, later) = (ann.get("/cores/A/2?scale=composite"), ann.get("/cores/A/3?scale=composite"))
    expect moved.json_at("bottom_m") == "10.0000" and moved.json_at("is_tied") == "true"
    expect later.json_at("bottom_m") == "9.0000" and later.json_at("is_tied") == "false"
    expect ann.get("/cores?scale=composite").json_at("items.1.top_m") == "5.0000"
  })
}

// Whether any object in the reply has a core and a depth, without saying if that core is tied.
fn has_unmarked_depth(reply: json.Tree) -> Bool {
  match reply {
    :list(items) => items.any(item => has_unmarked_depth(item))
    :object(_) => {
      names = reply.root().entries().map(entry => copy entry.name)
      has_depth = names.has("core") and names.any(name => name.ends_with("_m"))
      (has_depth and not names.any(name => name.starts_with("is_tied")))
        or names.any(name => reply.get(name) is some(inner) and has_unmarked_depth(inner))
    }
    else => false
  }
}

test "no read gives a depth in a core without saying whether the core is tied" with scenarios {
  with_server(() => {
    chief = readme_example()
    for read in every_read(chief) {
      reply = chief.get(read.with([]))
      expect reply.status() == 200 and not has_unmarked_depth(json.decode<json.Tree>(reply.body))
    }
  })
}

// Ties the top and the bottom of each of B-1's sections. The second and third are the same point.
const by_section = `
  {"name":"by_section","cores":[{"hole":"B","core":1,"ties":[
    {"section":1,"offset_cm":0,"depth_m":2},{"section":1,"offset_cm":150,"depth_m":3.8},
    {"section":2,"offset_cm":0,"depth_m":3.8},{"section":2,"offset_cm":150,"depth_m":5}]}]}
  `

test "ties that repeat each other count as one, and all read back" with scenarios {
  with_server(() => {
    chief = readme_example()
    expect chief.post("/scales", by_section).status() == 201
    shown = chief.get("/scales/by_section")
    expect shown.int_at("cores.0.ties.size") == 4
    expect shown.json_at("cores.0.ties.2") == `{"section":2,"offset_cm":0.00,"depth_m":3.8000}`
    expect places_at(chief, "/measurements?type=caco3&scale=by_section") == "B1 2.2400, B1 3.2000"
  })
}

test "one point with two depths is refused, and so are two points with one depth" with scenarios {
  with_server(() => {
    chief = readme_example()
    for third in [`"offset_cm":0,"depth_m":3.8001`, `"offset_cm":1,"depth_m":3.8`] {
      reply = chief.post("/scales", by_section.replace(`"offset_cm":0,"depth_m":3.8`, third))
      expect fault(reply) == "422 reverses_order cores[0]"
    }
  })
}

test "a match that only repeats a depth still keeps its core from being removed" with scenarios {
  with_server(() => {
    chief = readme_example()
    log_core(chief, "C", 1, 0)
    twice = `
      {"name":"twice","cores":[{"hole":"B","core":1,"ties":[
        {"section":1,"offset_cm":0,"depth_m":2.5},
        {"section":1,"offset_cm":0,"matches":{"hole":"C","core":1,"section":2,"offset_cm":100}}]}]}
      `
    expect chief.post("/scales", twice).status() == 201
    expect places_at(chief, "/measurements?type=caco3&scale=twice") == "B1 2.7000, B1 3.5000"
    expect chief.delete("/cores/C/1").text_at("error") == "in_use"
  })
}
