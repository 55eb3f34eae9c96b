import server/scenarios { TestClient }
import ./old_data { before_withdrawn_lists, with_saved_data }
import ./readme { readme_example }
import ./scenes { fault, log_core, member_with, places_at, record_at, with_server }
import ./two_holes { correlated_holes, drill_two_holes, zigzag_splice }

const example_gaps = `[{"top_m":5.5000,"bottom_m":6.0000}]`

test "a correlator defines a splice once, and its gaps are shown wherever it is" with scenarios {
  with_server(() => {
    (ann, tech) = (correlated_holes(), member_with("tom", ["technician"]))
    expect tech.post("/splices", zigzag_splice).status() == 403
    expect ann.post("/splices", zigzag_splice).json_at("gaps") == example_gaps
    expect ann.post("/splices", zigzag_splice).status() == 409

    shown = tech.get("/splices/zigzag")
    expect shown.json_at("top_m") == "0.5000" and shown.json_at("bottom_m") == "10.0000"
    expect shown.json_at("gaps") == example_gaps and shown.text_at("pieces.1.hole") == "B"
    expect tech.get("/splices").json_at("items.0.gaps") == example_gaps
    expect tech.get("/splices/zigzag/measurements?type=ms&to_m=1").json_at("gaps") == example_gaps
    expect tech.get("/splices/other").status() == 404
  })
}

test "a splice takes each depth from one core, even where pieces touch" with scenarios {
  with_server(() => {
    ann = correlated_holes()
    _ = record_at(ann, "ms", "A", 1, [(1, 49.99), (1, 50), (2, 124.99), (2, 125), (2, 150)])
    _ = record_at(ann, "ms", "B", 1, [(1, 24.99), (1, 25), (2, 150)])
    _ = record_at(ann, "ms", "A", 2, [(1, 25), (1, 49.99), (1, 50), (2, 150)])
    expect ann.post("/splices", zigzag_splice).status() == 201

    path = "/splices/zigzag/measurements?type=ms"
    expect places_at(ann, path)
      == "A1 0.5000, A1 2.7499, B1 2.7500, B1 5.5000, A2 6.0000, A2 10.0000"
    expect places_at(ann, "{path}&from_m=2.75&to_m=5.9") == "B1 2.7500, B1 5.5000"
  })
}

test "a splice may go back to a core that it has left" with scenarios {
  with_server(() => {
    ann = drill_two_holes()
    _ = record_at(ann, "ms", "A", 1, [(2, 40), (2, 70), (2, 120)])
    _ = record_at(ann, "ms", "B", 1, [(1, 25), (1, 75)])
    body = `
      {"name":"patched","scale":"drilled","pieces":[
        {"hole":"A","core":1,"top_m":0,"bottom_m":2},
        {"hole":"B","core":1,"top_m":2,"bottom_m":2.5},
        {"hole":"A","core":1,"top_m":2.5,"bottom_m":3}]}
      `
    expect ann.post("/splices", body).json_at("gaps") == "[]"
    expect places_at(ann, "/splices/patched/measurements?type=ms")
      == "A1 1.9000, B1 2.2500, A1 2.7000"
  })
}

fn post_with(client: TestClient, part: Str, replacement: Str) -> scenarios.Reply {
  client.post("/splices", zigzag_splice.replace(part, replacement))
}

test "a splice's description is shown wherever the splice is" with scenarios {
  with_server(() => {
    ann = correlated_holes()
    reply = post_with(ann, `"scale"`, `"description":"Avoids the ash","scale"`)
    expect reply.text_at("description") == "Avoids the ash"
    expect ann.get("/splices/zigzag").text_at("description") == "Avoids the ash"
    expect ann.get("/splices").text_at("items.0.description") == "Avoids the ash"
  })
}

test "pieces can't overlap, or hide a gap by going beyond their cores" with scenarios {
  with_server(() => {
    ann = correlated_holes()
    expect post_with(ann, `"top_m":2.75`, `"top_m":2.7499`).text_at("error") == "overlap"
    expect post_with(ann, `"top_m":0.5`, `"top_m":-0.0001`).text_at("error") == "outside_core"
    too_long = post_with(ann, `"bottom_m":5.5`, `"bottom_m":5.5001`)
    expect too_long.status() == 422 and too_long.text_at("field") == "pieces[2]"
    expect too_long.contains("2.5000 to 5.5000 m")

    expect post_with(ann, `"top_m":6`, `"top_m":10`).status() == 400
    expect post_with(ann, "composite", "mcd").status() == 404
    expect post_with(ann, `"B"`, `"C"`).status() == 404
    expect ann.get("/splices").int_at("items.size") == 0
  })
}

test "a refusal names the cores of the shallowest overlap, and the depths that they share"
    with scenarios {
  with_server(() => {
    ann = correlated_holes()
    twice =
      zigzag_splice.replace(`"top_m":6`, `"top_m":5`).replace(`"bottom_m":2.75`, `"bottom_m":3`)
    reply = ann.post("/splices", twice)
    expect reply.status() == 422
    expect reply.body
      == `{"error":"overlap","message":"two of the pieces overlap (A-1 and B-1, from 2.75 m to 3 m)"}`
  })
}

test "a splice takes no scale but its own" with scenarios {
  with_server(() => {
    chief = readme_example()
    expect places_at(chief, "/splices/main/measurements?type=caco3&scale=ccsf") == "B1 4.0000"
    expect chief.get("/splices/main?scale=ccsf").body == chief.get("/splices/main").body
    for path in ["/splices/main?", "/splices/main/measurements?type=caco3&"] {
      for scale in ["drilled", "nope", "CCSF", ""] {
        expect fault(chief.get("{path}scale={scale}")) == "400 bad_request scale"
      }
    }
  })
}

fn marks_of(reader: TestClient, splice: Str) -> List<Text> {
  shown = reader.get("/splices/{splice}")
  List.filled_by(shown.int_at("pieces.size"), i => shown.json_at("pieces.{i}.is_tied"))
}

test "each piece says whether the splice's scale placed its core" with scenarios {
  with_server(() => {
    chief = readme_example()
    expect marks_of(chief, "main") == ["false", "true"]

    scale = `
      {"name":"v2","based_on":"ccsf","cores":[
        {"hole":"A","core":1,"ties":[{"section":1,"offset_cm":0,"depth_m":1}]}]}
      `
    expect chief.post("/scales", scale).status() == 201
    expect chief.post("/splices", `{"name":"carried","based_on":"main","scale":"v2"}`).status()
      == 201
    expect marks_of(chief, "carried") == ["true", "true"]

    log_core(chief, "B", 2, 6)
    deeper = `
      {"name":"deeper","scale":"ccsf","pieces":[
        {"hole":"B","core":1,"top_m":3.5,"bottom_m":6.5},{"hole":"B","core":2,"top_m":6.5,"bottom_m":7}]}
      `
    expect chief.post("/splices", deeper).status() == 201
    expect marks_of(chief, "deeper") == ["true", "false"]
  })
}

test "each piece that an earlier build saved says whether its core is tied" with scenarios {
  with_saved_data(before_withdrawn_lists, "rae", reader => {
    expect marks_of(reader, "main") == ["false", "true"]
  })
}
