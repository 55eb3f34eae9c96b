import server/scenarios { TestClient }
import ./old_data { before_withdrawn_lists, with_saved_data }
import ./readme { readme_example }
import ./scenes {
  depths_in, fault, member_with, places_at, record_at, sign_up, with_server, withdraw_samples,
}
import ./two_holes { composite_scale, drill_two_holes }

// Each core has samples 0.5 m and 2.75 m from its top.
fn sampled_holes() -> TestClient {
  ann = drill_two_holes()
  for (hole, core) in [("A", 2), ("B", 1), ("A", 1)] {
    _ = record_at(ann, "ms", hole, core, [(2, 125), (1, 50)])
  }

  expect ann.post("/scales", composite_scale).status() == 201
  ann
}

test "measurements come in order of depth on the scale that's asked for" with scenarios {
  with_server(() => {
    ann = sampled_holes()
    expect places_at(ann, "/measurements?type=ms")
      == "A1 0.5000, B1 2.5000, A1 2.7500, A2 3.5000, B1 4.7500, A2 5.7500"
    expect places_at(ann, "/measurements?type=ms&scale=composite")
      == "A1 0.5000, A1 2.7500, B1 3.0000, B1 5.2500, A2 6.0000, A2 9.7500"
  })
}

test "a reader can pick holes and an inclusive range of depths" with scenarios {
  with_server(() => {
    (ann, path) = (sampled_holes(), "/measurements?type=ms&scale=composite")
    expect places_at(ann, "{path}&hole=B&hole=B") == "B1 3.0000, B1 5.2500"
    expect places_at(ann, "{path}&hole=A&hole=B&from_m=3&to_m=6")
      == "B1 3.0000, B1 5.2500, A2 6.0000"
    expect places_at(ann, "{path}&from_m=3.0001&to_m=5.2499") == ""
  })
}

test "a misspelled name is refused, and isn't taken for having no data" with scenarios {
  with_server(() => {
    ann = sampled_holes()
    for query in ["type=sm", "type=ms&scale=compsite", "type=ms&hole=A&hole=C"] {
      expect ann.get("/measurements?{query}").status() == 404
    }

    for query in ["", "type=ms&from_m=2&to_m=1", "type=ms&cursor=nothing", "type=ms&limit=0"] {
      expect ann.get("/measurements?{query}").status() == 400
    }
  })
}

test "a list is refused for its scale, then a hole, then its type, then its cursor" with scenarios {
  with_server(() => {
    chief = readme_example()
    for (query, missing) in [
      ("type=no&scale=no&hole=Z", "scale"),
      ("type=no&hole=Z", "hole"),
      ("type=no", "measurement type"),
    ] {
      reply = chief.get("/measurements?{query}&cursor=junk")
      expect reply.status() == 404 and reply.text_at("message") == "there's no such {missing}"
    }

    expect fault(chief.get("/measurements?type=caco3&cursor=junk")) == "400 bad_cursor"
  })
}

// Withdrawn samples

test "a withdrawn sample is left out, but the cursor after it still works" with scenarios {
  with_server(() => {
    ann = sampled_holes()
    first = ann.get("/measurements?type=ms&hole=B&limit=1")
    (id, next) = (first.text_at("items.0.id"), first.text_at("next"))
    expect withdraw_samples(ann, [id]).status() == 204
    expect places_at(ann, "/measurements?type=ms&hole=B") == "B1 4.7500"
    rest = ann.get("/measurements?type=ms&hole=B&cursor={next}")
    expect rest.int_at("items.size") == 1 and rest.json_at("items.0.depth_m") == "4.7500"
  })
}

const on_ccsf = "/measurements?type=caco3&scale=ccsf"

// Both of B-1's samples in README.md's example have to be listed, as Ann withdrew them.
fn check_both_listed(reader: TestClient) {
  listed = reader.get("{on_ccsf}&withdrawn=true")
  expect depths_in(listed) == [2.8, 4]
  var cursor = ""
  for i, value in ["41.50", "63.2"] {
    page = reader.get("{on_ccsf}&withdrawn=true&limit=1&cursor={cursor}")
    expect page.json_at("items.0.value") == value
      and page.text_at("items.0.withdrawal.signed.by") == "ann"
    by_id = reader.get("/samples/{page.text_at("items.0.id")}?scale=ccsf").body
    expect page.json_at("items") == "[{by_id}]" and listed.json_at("items.{i}") == by_id
    expect (page.json_at("next") == "null") == (i == 1)
    if i == 0 { cursor = page.text_at("next") }
  }
}

test "withdrawn samples are listed by themselves, with who withdrew them" with scenarios {
  with_server(() => {
    chief = readme_example()
    in_b = chief.get(on_ccsf)
    ids = [in_b.text_at("items.0.id"), in_b.text_at("items.1.id")]
    _ = record_at(chief, "caco3", "A", 1, [(2, 100)])
    expect withdraw_samples(member_with("ann", ["technician"]), ids).status() == 204

    expect places_at(chief, on_ccsf) == "A1 2.5000"
    expect places_at(chief, "{on_ccsf}&withdrawn=false") == "A1 2.5000"
    check_both_listed(member_with("rae", ["reader"]))
    expect places_at(chief, "{on_ccsf}&withdrawn=true&from_m=3") == "B1 4.0000"
    expect places_at(chief, "{on_ccsf}&withdrawn=true&hole=A") == ""
    expect sign_up("sam").get("{on_ccsf}&withdrawn=true").status() == 403
  })
}

test "withdrawn is true or false, and a splice doesn't take it" with scenarios {
  with_server(() => {
    chief = readme_example()
    for path in [
      "{on_ccsf}&withdrawn=maybe",
      "{on_ccsf}&withdrawn",
      "{on_ccsf}&withdrawn=",
      "{on_ccsf}&withdrawn=true&withdrawn=false",
      "/splices/main/measurements?type=caco3&withdrawn=true",
      "/splices/main/measurements?type=caco3&withdrawn=false",
    ] {
      expect fault(chief.get(path)) == "400 bad_request withdrawn"
    }
  })
}

test "other ways to write true and false mean the same" with scenarios {
  with_server(() => {
    chief = readme_example()
    for (yes, no) in [("TRUE", "False"), ("1", "0"), ("yes", "no"), ("on", "off")] {
      expect places_at(chief, "{on_ccsf}&withdrawn={yes}") == ""
      expect places_at(chief, "{on_ccsf}&withdrawn={no}") == "B1 2.8000, B1 4.0000"
    }
  })
}

test "samples that were withdrawn before they could be listed are found too" with scenarios {
  with_saved_data(before_withdrawn_lists, "rae", reader => {
    check_both_listed(reader)
    expect places_at(reader, on_ccsf) == ""
  })
}
