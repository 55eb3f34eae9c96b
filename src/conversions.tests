import server/scenarios { TestClient }
import ./scenes { composite_scale, drill_two_holes, with_server }

fn correlated_holes() -> TestClient {
  ann = drill_two_holes()
  expect ann.post("/scales", composite_scale).status() == 201
  ann
}

fn points(reader: TestClient, query: Str) -> Text {
  reader.get("/conversions?{query}").json_at("points")
}

test "a depth converts to another scale and back" with scenarios {
  with_server(() => {
    ann = correlated_holes()
    expect points(ann, "hole=A&depth_m=4.25&from=drilled&to=ccsf")
      == `[{"core":2,"section":1,"offset_cm":125.00,"depth_m":7.5000}]`
    expect points(ann, "hole=A&depth_m=7.5&from=ccsf&to=drilled")
      == `[{"core":2,"section":1,"offset_cm":125.00,"depth_m":4.2500}]`
  })
}

test "a depth in two cores has two answers, and one in a gap has none" with scenarios {
  with_server(() => {
    ann = correlated_holes()
    both = ann.get("/conversions?hole=A&depth_m=3&from=drilled&to=ccsf")
    expect both.json_at("points.0.depth_m") == "3.0000"
      and both.json_at("points.1.depth_m") == "5.0000"
    for depth in ["-0.0001", "3.0001", "4.9999", "10.0001", "900000000000000"] {
      expect points(ann, "hole=A&depth_m={depth}&from=ccsf&to=drilled") == "[]"
    }
  })
}

test "the hole and both scales have to exist" with scenarios {
  with_server(() => {
    ann = correlated_holes()
    for query in ["hole=C&from=ccsf&to=ccsf", "hole=A&from=x&to=ccsf", "hole=A&from=ccsf&to=x"] {
      expect ann.get("/conversions?depth_m=1&{query}").status() == 404
    }
  })
}
