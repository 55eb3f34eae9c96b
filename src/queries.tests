import random
import server/scenarios { TestClient, anonymous, stored_rows }
import ./fixtures { pick }
import ./readme { readme_example }
import ./reads { every_read }
import ./scenes {
  fault, log_core, logged_in, member_with, places_at, record_at, sign_up, with_server,
}
import ./writes { every_write, Write }

test "a read refuses the first parameter that it doesn't take" with scenarios {
  with_server(() => {
    chief = readme_example()
    for (path, field) in [
      ("/measurements?type=caco3&Scale=ccsf", "Scale"),
      ("/measurements?type=caco3&scale=ccsf&holes=A&from=3", "holes"),
      ("/measurements?Type=caco3", "Type"),
      ("/cores?hole=A", "hole"),
      ("/cores/B/1?scael=", "scael"),
      ("/cores/B/1??scale=ccsf", "?scale"),
      ("/conversions?hole=B&depth_m=4&from=ccsf&to=drilled&core=2", "core"),
      ("/splices/main/measurements?type=caco3&hole=A", "hole"),
    ] {
      expect fault(chief.get(path)) == "400 bad_request {field}"
    }

    expect places_at(chief, "/measurements?type=caco3&%73cale=ccsf&") == "B1 2.8000, B1 4.0000"
    expect chief.get("/healthz?x=1").status() == 200
  })
}

test "someone who may not read is told so, whatever their query" with scenarios {
  with_server(() => {
    _ = readme_example()
    ann = sign_up("ann")
    for path in ["/measurements?type=caco3&Scale=ccsf", "/splices/main?scale=drilled"] {
      expect anonymous().get(path).status() == 401 and ann.get(path).status() == 403
    }
  })
}

// Each parameter that any route takes, with a value that has to make a difference to the reply.
fn parameters(cursor: Str) -> List<(Text, Text)> {
  [
    ("scale", "deep"),
    ("hole", "A"),
    ("type", "ms"),
    ("from_m", "3"),
    ("to_m", "3"),
    ("depth_m", "3"),
    ("from", "deep"),
    ("to", "deep"),
    ("withdrawn", "true"),
    ("limit", "1"),
    ("cursor", cursor),
  ]
}

// This doesn't look at which parameters a route is meant to take.
test "a parameter either changes a read's reply or gets it refused" with scenarios {
  with_server(() => {
    chief = readme_example()
    for read in every_read(chief) {
      (plain, first) = (chief.get(read.with([])), chief.get(read.with(["limit=1"])))
      expect plain.status() == 200
      cursor = if first.contains(`"next":"`) { first.text_at("next") } else { "1" }
      for (name, value) in parameters(cursor) {
        reply = chief.get(read.with(["{name}={value}"]))
        expect (reply.status() == 200 and reply.body != plain.body)
          or fault(reply) == "400 bad_request {name}"
      }
    }
  })
}

// A name that another route takes, or a near miss of one.
fn any_name(edit rng: random.Rng) -> Text {
  name = pick(edit rng, parameters("").map(parameter => parameter.0))
  misses: List<Text> = [name.upper_ascii(), name[1..], "{name}s", "{name}[]", "{name} ", "?{name}"]
  pick(edit rng, misses + [name, name, "é", "?", "a=b&c", "{name};limit"])
}

// Escapes the bytes of a name that need it, and some that don't.
fn any_spelling(edit rng: random.Rng, name: Str) -> Text {
  var spelling = ""
  for byte in name.bytes {
    is_plain = byte.is_letter() and rng.below(4) > 0
    spelling.add(if is_plain { "{Char(byte)}" } else { "%{Int(byte).hex(2)}" })
  }

  spelling
}

test "every read names the first parameter that it doesn't take, to those who may read" (seed: u64)
    with scenarios {
  with_server(() => {
    (chief, stranger) = (readme_example(), sign_up("sam"))
    var rng = random.new(seed)
    for read in every_read(chief) {
      // Each of these is a part of the query, and the name that's wrong in it, if any.
      var parts: List<(Text, Text?)> = [("", none), ("?", none)]
      for pair in read.needs {
        (name, value) = pair.cut('=')
        parts.push(("{any_spelling(edit rng, name)}={value else ""}", none))
      }

      for _ in 0..rng.below(4) {
        name = any_name(edit rng)
        if read.takes.has(name) { continue }
        parts.push((any_spelling(edit rng, name) + pick(edit rng, ["", "=", "=1", "=ccsf"]), name))
      }

      rng.shuffle(edit parts)
      path = "{read.path}?{parts.map(part => part.0).join("&")}"
      match parts.filter_map(part => part.1).first() {
        some(wrong) => expect fault(chief.get(path)) == "400 bad_request {wrong}"
        none => expect chief.get(path).body == chief.get(read.with([])).body
      }

      expect anonymous().get(path).status() == 401 and stranger.get(path).status() == 403
    }
  })
}

const scale_v2 =
  `{"name":"v2","cores":[{"hole":"A","core":1,"ties":[{"section":1,"offset_cm":0,"depth_m":1}]}]}`

test "a scale's base is refused in the query, and taken in the body" with scenarios {
  with_server(() => {
    chief = readme_example()
    _ = record_at(chief, "caco3", "A", 1, [(2, 100)])
    expect fault(chief.post("/scales?based_on=ccsf", scale_v2)) == "400 bad_request based_on"
    expect chief.get("/scales/v2").status() == 404

    revision = scale_v2.replace(`"cores"`, `"based_on":"ccsf","cores"`)
    expect chief.post("/scales", revision).status() == 201
    expect places_at(chief, "/measurements?type=caco3&scale=v2")
      == "A1 3.5000, B1 3.7000, B1 4.5000"
  })
}

test "a write that has a parameter is refused, and changes nothing" with scenarios {
  with_server(() => {
    chief = readme_example()
    log_core(chief, "C", 1, 0)
    expect fault(chief.delete("/cores/C/1?dry_run=true")) == "400 bad_request dry_run"
    expect anonymous().delete("/cores/C/1?dry_run=true").status() == 401
    expect fault(chief.post("/logout?all=", "")) == "400 bad_request all"
    expect chief.get("/cores/C/1").status() == 200
    expect fault(chief.post("/cores?x=1&y=2", `{}`)) == "400 bad_request x"
    expect chief.delete("/cores/C/1?").status() == 204
  })
}

type Sender = guest | other_site | stranger | reader | chief

// A browser that another site's page has made send a request.
fn other_site() -> TestClient {
  anonymous()
    .with_header("origin", "http://other.example")
    .with_header("sec-fetch-site", "cross-site")
    .with_header("cookie", "a=b")
}

// The refusal that doesn't depend on a write's body, and so comes ahead of its query.
fn refusal_of(sender: Sender, write: Write) -> Int? {
  match sender {
    :guest => if write.path == "/join" or write.path == "/login" { none } else { 401 }
    :other_site => 403
    :stranger | :reader => {
      if write.method == "DELETE" or write.path.starts_with("/members/") { 403 } else { none }
    }
    :chief => none
  }
}

// Returns a query with at least one parameter, and the name of its first.
fn any_stray_query(edit rng: random.Rng) -> (Text, Text) {
  var parts: List<(Text, Text?)> = [("", none), ("?", none)]
  for _ in 0..=rng.below(3) {
    name = any_name(edit rng)
    name_in_body = pick(edit rng, ["name", "password", "based_on", "core"])
    chosen = pick(edit rng, [name, name_in_body])
    parts.push((any_spelling(edit rng, chosen) + pick(edit rng, ["", "=", "=1"]), chosen))
  }

  rng.shuffle(edit parts)
  (parts.map(part => part.0).join("&"), parts.filter_map(part => part.1)[0])
}

test "every write names its first parameter, whatever its body, and changes nothing" (seed: u64)
    with scenarios {
  set_time_limit(120s)
  with_server(() => {
    all = every_write()
    (stranger, reader, chief) = (sign_up("sam"), member_with("rae", ["reader"]), logged_in("chief"))
    saved = stored_rows()
    var rng = random.new(seed)
    for sender in Sender.all {
      client = match sender {
        :guest => anonymous()
        :other_site => other_site()
        :stranger => stranger
        :reader => reader
        :chief => chief
      }

      for write in all {
        (query, first) = any_stray_query(edit rng)
        body = pick(edit rng, [write.body, write.body, "", `{`, `{}`, " ".repeat(70_000)])
        reply = Write { ..write, path: "{write.path}?{query}", body }.send(client)
        match refusal_of(sender, write) {
          some(status) => expect reply.status() == status
          none => expect fault(reply) == "400 bad_request {first}"
        }
      }
    }

    expect stored_rows() == saved
    for write in all {
      path = write.path + pick(edit rng, ["?", "?&", "??"])
      expect Write { ..write, path }.send(logged_in("chief")).status() < 300
    }
  })
}
