import server/scenarios { TestClient }
import ./scenes { places_at, record_at, with_server, withdraw_samples }
import ./two_holes { composite_scale, drill_two_holes }

// Each core has samples 0.5 m and 2.75 m from its top.
fn sampled_holes() -> TestClient {
  ann = drill_two_holes()
  for (hole, core) in [("A", 2), ("B", 1), ("A", 1)] {
    _ = record_at(ann, "ms", hole, core, [(2, 125), (1, 50)])
  }

  expect ann.post("/scales", composite_scale).status() == 201
  ann
}

test "measurements come in order of depth on the scale that's asked for" with scenarios {
  with_server(() => {
    ann = sampled_holes()
    expect places_at(ann, "/measurements?type=ms")
      == "A1 0.5000, B1 2.5000, A1 2.7500, A2 3.5000, B1 4.7500, A2 5.7500"
    expect places_at(ann, "/measurements?type=ms&scale=composite")
      == "A1 0.5000, A1 2.7500, B1 3.0000, B1 5.2500, A2 6.0000, A2 9.7500"
  })
}

test "a reader can pick holes and an inclusive range of depths" with scenarios {
  with_server(() => {
    (ann, path) = (sampled_holes(), "/measurements?type=ms&scale=composite")
    expect places_at(ann, "{path}&hole=B&hole=B") == "B1 3.0000, B1 5.2500"
    expect places_at(ann, "{path}&hole=A&hole=B&from_m=3&to_m=6")
      == "B1 3.0000, B1 5.2500, A2 6.0000"
    expect places_at(ann, "{path}&from_m=3.0001&to_m=5.2499") == ""
  })
}

test "a misspelled name is refused, and isn't taken for having no data" with scenarios {
  with_server(() => {
    ann = sampled_holes()
    for query in ["type=sm", "type=ms&scale=compsite", "type=ms&hole=A&hole=C"] {
      expect ann.get("/measurements?{query}").status() == 404
    }

    for query in ["", "type=ms&from_m=2&to_m=1", "type=ms&cursor=nothing", "type=ms&limit=0"] {
      expect ann.get("/measurements?{query}").status() == 400
    }
  })
}

test "a withdrawn sample is left out, but the cursor after it still works" with scenarios {
  with_server(() => {
    ann = sampled_holes()
    first = ann.get("/measurements?type=ms&hole=B&limit=1")
    (id, next) = (first.text_at("items.0.id"), first.text_at("next"))
    expect withdraw_samples(ann, [id]).status() == 204
    expect places_at(ann, "/measurements?type=ms&hole=B") == "B1 4.7500"
    rest = ann.get("/measurements?type=ms&hole=B&cursor={next}")
    expect rest.int_at("items.size") == 1 and rest.json_at("items.0.depth_m") == "4.7500"
  })
}
