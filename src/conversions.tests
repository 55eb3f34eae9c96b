import server/scenarios { TestClient }
import ./scenes { log_core, with_server }
import ./two_holes { correlated_holes }

fn points(reader: TestClient, query: Str) -> Text {
  reader.get("/conversions?{query}").json_at("points")
}

test "a depth converts to another scale and back" with scenarios {
  with_server(() => {
    ann = correlated_holes()
    expect points(ann, "hole=A&depth_m=4.25&from=drilled&to=composite")
      == `[{"core":2,"section":1,"offset_cm":125.00,"depth_m":7.5000,`
        + `"is_tied_on_from":false,"is_tied_on_to":true}]`
    expect points(ann, "hole=A&depth_m=7.5&from=composite&to=drilled")
      == `[{"core":2,"section":1,"offset_cm":125.00,"depth_m":4.2500,`
        + `"is_tied_on_from":true,"is_tied_on_to":false}]`
  })
}

// This halves A-2's first meter and triples the rest, where `composite` doubles its first two.
const rival_scale = `
  {"name":"mcd","cores":[{"hole":"A","core":2,"ties":[
    {"section":1,"offset_cm":0,"depth_m":20},
    {"section":1,"offset_cm":100,"depth_m":20.5},
    {"section":2,"offset_cm":150,"depth_m":26.5}]}]}
  `

// Returns the one point's section, offset and depth, as in "1 50.00 6.0000".
fn only_point(reader: TestClient, depth: Str, from: Str, to: Str) -> Text {
  reply = reader.get("/conversions?hole=A&depth_m={depth}&from={from}&to={to}")
  expect reply.int_at("points.size") == 1 and reply.int_at("points.0.core") == 2
  ["section", "offset_cm", "depth_m"].map(field => reply.json_at("points.0.{field}")).join(" ")
}

test "a depth converts between two scales that stretch its core differently" with scenarios {
  with_server(() => {
    ann = correlated_holes()
    expect ann.post("/scales", rival_scale).status() == 201
    for (point, on_composite, on_mcd) in [
      ("1 0.00", "5.0000", "20.0000"),
      ("1 50.00", "6.0000", "20.2500"),
      ("1 100.00", "7.0000", "20.5000"),
      ("1 150.00", "8.0000", "22.0000"),
      ("2 50.00", "9.0000", "23.5000"),
      ("2 100.00", "9.5000", "25.0000"),
      ("2 150.00", "10.0000", "26.5000"),
    ] {
      expect only_point(ann, on_composite, "composite", "mcd") == "{point} {on_mcd}"
      expect only_point(ann, on_mcd, "mcd", "composite") == "{point} {on_composite}"
    }

    // No point has these depths, so each takes the next point down.
    expect only_point(ann, "7.5001", "composite", "mcd") == "1 125.01 21.2503"
    expect only_point(ann, "21.2501", "mcd", "composite") == "1 125.01 7.5002"

    // Two points have this depth on mcd, and it takes the higher.
    expect only_point(ann, "6.0002", "composite", "mcd") == "1 50.01 20.2500"
    expect only_point(ann, "20.25", "mcd", "composite") == "1 50.00 6.0000"
  })
}

test "a depth in two cores has two answers, and one in a gap has none" with scenarios {
  with_server(() => {
    ann = correlated_holes()
    both = ann.get("/conversions?hole=A&depth_m=3&from=drilled&to=composite")
    expect both.json_at("points.0.depth_m") == "3.0000"
      and both.json_at("points.1.depth_m") == "5.0000"
    for depth in ["-0.0001", "3.0001", "4.9999", "10.0001", "900000000000000"] {
      expect points(ann, "hole=A&depth_m={depth}&from=composite&to=drilled") == "[]"
    }
  })
}

// A-3 comes aboard after the scale was defined, so it stays at its drilled depth, on top of A-2.
test "a conversion says when a scale didn't place the core" with scenarios {
  with_server(() => {
    ann = correlated_holes()
    log_core(ann, "A", 3, 6)

    onto = ann.get("/conversions?hole=A&depth_m=7&from=drilled&to=composite")
    expect onto.int_at("points.0.core") == 3 and onto.json_at("points.0.depth_m") == "7.0000"
    expect onto.json_at("points.0.is_tied_on_to") == "false"

    back = ann.get("/conversions?hole=A&depth_m=7&from=composite&to=drilled")
    expect back.int_at("points.0.core") == 2 and back.json_at("points.0.is_tied_on_from") == "true"
    expect back.int_at("points.1.core") == 3 and back.json_at("points.1.is_tied_on_from") == "false"
  })
}

test "the hole and both scales have to exist" with scenarios {
  with_server(() => {
    ann = correlated_holes()
    for query in [
      "hole=C&from=composite&to=composite", "hole=A&from=x&to=composite",
      "hole=A&from=composite&to=x",
    ] {
      expect ann.get("/conversions?depth_m=1&{query}").status() == 404
    }
  })
}
