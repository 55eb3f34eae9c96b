// Tests that a list of samples takes its own cursors, and no others.
import codec
import random
import sha256
import server/scenarios { TestClient, power_loss, start }
import ./geometry { Centimeters, Meters }
import ./old_data { before_withdrawn_lists, with_saved_data }
import ./readme { readme_example }
import ./scenes { define_type, depths_in, fault, record_at, with_server, withdraw_samples }

// README.md's example, with a sample in A-1 at 2.5 m and a second type.
fn three_samples() -> TestClient {
  chief = readme_example()
  _ = record_at(chief, "caco3", "A", 1, [(2, 100)])
  define_type(chief, "ms")
  chief
}

test "a cursor is refused by any list but its own, where it outlasts a restart" with scenarios {
  with_server(() => {
    (chief, list) = (three_samples(), "/measurements?type=caco3&scale=ccsf")
    first = chief.get("{list}&limit=1")
    expect depths_in(first) == [2.5]
    next = first.text_at("next")
    expect depths_in(chief.get("{list}&limit=5&cursor={next}")) == [2.8, 4]
    power_loss()
    start([])
    expect depths_in(chief.get("{list}&limit=5&cursor={next}")) == [2.8, 4]

    others: List<Text> = [
      "/measurements?type=caco3",
      "/measurements?type=ms&scale=ccsf",
      "{list}&hole=B",
      "{list}&to_m=3",
      "{list}&withdrawn=true",
      "/splices/main/measurements?type=caco3&scale=ccsf",
    ]
    for other in others {
      expect fault(chief.get("{other}&cursor={next}")) == "400 bad_cursor"
    }

    expect fault(chief.get("{list}&cursor={first.text_at("items.0.id")}")) == "400 bad_cursor"
  })
}

test "a cursor works however its list is asked for" with scenarios {
  with_server(() => {
    chief = three_samples()
    first = chief.get("/measurements?type=caco3&hole=A&hole=B&from_m=1&limit=1")
    expect depths_in(first) == [2.2]
    same = "/measurements?from_m=1.00&hole=B&hole=A&hole=B&scale=drilled&withdrawn=false&type=caco3"
    expect depths_in(chief.get("{same}&cursor={first.text_at("next")}")) == [2.5, 3]

    spliced = "/splices/main/measurements?type=caco3"
    top = chief.get("{spliced}&limit=1")
    expect depths_in(top) == [2.5]
    expect depths_in(chief.get("{spliced}&scale=ccsf&cursor={top.text_at("next")}")) == [4]
  })
}

// If this test or the next fails, every cursor that a reader holds has stopped working.
test "a cursor is the same as an earlier build gave" with scenarios {
  with_saved_data(before_withdrawn_lists, "rae", reader => {
    list = "/measurements?type=caco3&scale=ccsf&hole=B&from_m=1&withdrawn=true&limit=1"
    held = "0664824559b528eb76dd385fe7798ff8.d1a818d33046d4c39d4ce4ad"
    first = reader.get(list)
    expect depths_in(first) == [2.8] and first.text_at("next") == held
    expect depths_in(reader.get("{list}&cursor={held}")) == [4]
  })
}

test "each kind of list puts the same text in its checksum as earlier builds did" with scenarios {
  with_server(() => {
    chief = three_samples()
    for (list, identity) in [
      (
        "/splices/main/measurements?type=caco3&to_m=9",
        `{"source":{"splice":"main"},"scale":"ccsf","wanted":{"type":"caco3","to_m":9.0000},"is_withdrawn":false}`,
      ),
      (
        "/measurements?type=caco3&scale=ccsf&from_m=-1&to_m=9",
        `{"source":{"holes":[]},"scale":"ccsf","wanted":{"type":"caco3","from_m":-1.0000,"to_m":9.0000},"is_withdrawn":false}`,
      ),
    ] {
      first = chief.get("{list}&limit=1")
      id = first.text_at("items.0.id")
      checksum = sha256.sha256(identity + id)
      expect first.text_at("next") == "{id}.{codec.hex(checksum[..12])}"
    }
  })
}

// Two of these are equal only if they mean the same list.
data Asked {
  splice: Text?,
  holes: List<Text>,
  scale: Text,
  type: Text,
  from: Int?,
  to: Int?,
  is_withdrawn: Bool = false,
}

// Some have the same samples as others, such as the two splices, and are still other lists.
fn every_list() -> List<Asked> {
  var sources: List<(Text?, List<Text>, Text)> = [("main", [], "ccsf"), ("ccsf", [], "ccsf")]
  for scale in ["drilled", "ccsf"] {
    for holes in ["", "A", "B", "A B"] {
      sources.push((none, holes.words().map(hole => copy hole), scale))
    }
  }

  ends: List<Int?> = [none, 0, 3]
  var all = List<Asked>()
  for (splice, holes, scale) in sources {
    for type_name in ["caco3", "ms"] {
      for from in ends {
        for to in ends.filter(end => (from else 0) <= (end else 3)) {
          all.push(Asked { splice, holes, scale, type: type_name, from, to })
        }
      }
    }
  }

  all
    + all.filter(asked => asked.splice is none).map(asked => Asked { ..asked, is_withdrawn: true })
}

// Writes the query in any of the ways that mean the same, with any limit.
fn Asked.any_path(self, edit rng: random.Rng, cursor: Str) -> Text {
  var parts: List<Text> = ["type={@type}", "cursor={cursor}", "limit={1 + rng.below(3)}"]
  is_usual_scale = @splice is not none or @scale == "drilled"
  if not is_usual_scale or rng.below(2) == 0 { parts.push("scale={@scale}") }
  if @is_withdrawn or (@splice is none and rng.below(2) == 0) {
    parts.push("withdrawn={@is_withdrawn}")
  }

  for hole in @holes { parts.append(List.filled(1 + rng.below(2), "hole={hole}")) }
  for (name, end) in [("from_m", @from), ("to_m", @to)] {
    match (end, rng.below(2) == 0) {
      (some(depth), true) => parts.push("{name}={depth}")
      (some(depth), false) => parts.push("{name}={Meters(depth)}")
      (none, true) => parts.push("{name}=")
      (none, false) => {}
    }
  }

  rng.shuffle(edit parts)
  route = if @splice is some(name) { "/splices/{name}/measurements" } else { "/measurements" }
  "{route}?{parts.join("&")}"
}

// Gives most of those lists more than a page of samples, and returns a reader.
fn fill_lists() -> TestClient {
  chief = three_samples()
  for type_name in ["caco3", "ms"] {
    for hole in ["A", "B"] {
      for (section, offset) in [(1, 0), (2, 150)] {
        ids = record_at(chief, type_name, hole, 1, List.filled(8, (section, Centimeters(offset))))
        expect withdraw_samples(chief, ids[..4]).status() == 204
      }
    }
  }

  twin = `{"name":"ccsf","based_on":"main","scale":"ccsf"}`
  expect chief.post("/splices", twin).status() == 201
  chief
}

test "a list takes a cursor exactly when it's from the same list" (seed: u64) with scenarios {
  set_time_limit(120s)
  with_server(() => {
    chief = fill_lists()
    var rng = random.new(seed), lists = every_list()
    rng.shuffle(edit lists)
    for asked in lists {
      first = chief.get(asked.any_path(edit rng, ""))
      if first.json_at("next") == "null" { continue }
      for other in lists {
        reply = chief.get(other.any_path(edit rng, first.text_at("next")))
        expect if other == asked { reply.status() == 200 } else { fault(reply) == "400 bad_cursor" }
      }

      return
    }

    panic("no list had a second page")
  })
}

test "a cursor that's cut, changed or pieced together from two others is refused" with scenarios {
  with_server(() => {
    (chief, list) = (three_samples(), "/measurements?type=caco3")
    (a, b) =
      (chief.get("{list}&limit=1").text_at("next"), chief.get("{list}&limit=2").text_at("next"))
    var damaged: List<Text> = ["{a}0", "0{a}", "{a}.", "{a}{b}"]
    for i in 1..a.size {
      damaged.append([copy a[..i], copy a[i..], "{a[..i]}~{a[i + 1..]}", "{a[..i]}{b[i..]}"])
    }

    for cursor in damaged.filter(it => it != a and it != b) {
      expect fault(chief.get("{list}&cursor={cursor}")) == "400 bad_cursor"
    }
  })
}
