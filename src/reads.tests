// A request that works for each route that reads, for the tests that try them all.
import server/scenarios { TestClient, served_routes }
import ./scenes { define_type, record_at, sign_up }

// A request that works, with the parameters that it needs. `takes` has the names that README.md
// gives its route.
pub data Read { path: Text, needs: List<Text> = [], takes: List<Text> = [] }

pub fn Read.with(self, pairs: [Text]) -> Text { "{@path}?{(@needs + pairs).join("&")}" }

fn read_of(pattern: Str, sample_id: Str) -> Read {
  paging: List<Text> = ["cursor", "limit"]
  search = paging + ["type", "scale", "from_m", "to_m"]
  match pattern {
    "/members" | "/types" | "/scales" | "/splices" => Read { path: pattern, takes: paging }
    "/types/:name" => Read { path: "/types/caco3" }
    "/scales/:name" => Read { path: "/scales/ccsf" }
    "/splices/:name" => Read { path: "/splices/main", takes: ["scale"] }
    "/cores" => Read { path: pattern, takes: paging + ["scale"] }
    "/cores/:hole/:core" => Read { path: "/cores/B/1", takes: ["scale"] }
    "/samples/:id" => Read { path: "/samples/{sample_id}", takes: ["scale"] }
    "/measurements" => Read {
      path: pattern,
      needs: ["type=caco3"],
      takes: search + ["hole", "withdrawn"],
    }
    "/splices/:name/measurements" => Read {
      path: "/splices/main/measurements",
      needs: ["type=caco3"],
      takes: search,
    }
    "/conversions" => Read {
      path: pattern,
      needs: ["hole=B", "depth_m=4", "from=ccsf", "to=drilled"],
      takes: ["hole", "depth_m", "from", "to"],
    }
    else => panic("add a request for GET {pattern} here")
  }
}

// Adds to README.md's example until each list has two items, and returns a read for every GET route
// that the server has.
pub fn every_read(chief: TestClient) -> List<Read> {
  _ = sign_up("bo")
  define_type(chief, "ms")
  ids = record_at(chief, "caco3", "A", 1, [(1, 10)]) + record_at(chief, "caco3", "B", 1, [(2, 0)])
  scale = `{"name":"deep","cores":[{"hole":"B","core":1,"ties":[{"section":1,"offset_cm":0,"depth_m":9}]}]}`
  splice = `{"name":"short","scale":"deep","pieces":[{"hole":"A","core":1,"top_m":0,"bottom_m":1}]}`
  expect chief.post("/scales", scale).status() == 201
  expect chief.post("/splices", splice).status() == 201

  patterns = served_routes().filter(route => route.0 == "GET").map(route => route.1)
  expect patterns.has("/measurements")
  patterns.filter(pattern => pattern != "/healthz").map(pattern => read_of(pattern, ids[1]))
}
