// Tries the built server, with real sockets and files, on the largest batches that it takes. It's
// run in an empty folder, with the program's path in PROGRAM, a free port in PORT, and that port's
// address in URL.
import exec
import json { Json }
import settings
import tasks
import web

const largest_batch = 10_000
const password = "a long password"
const new_password = "a new long password"

type Meters = Decimal(4)
type Centimeters = Decimal(2)

data Session is Json { token: Text }
data Recorded is Json { ids: List<Text> }
data Reading is Json { section: Int, offset_cm: Int, value: Int }
data Point { hole: Text, core: Int, section: Int, offset_cm: Int }
data Tie is Json { section: Int, offset_cm: Int, depth_m: Int? = none, matches: Point? = none }
data CoreTies is Json { hole: Text, core: Int, ties: List<Tie> }
data Piece is Json { hole: Text, core: Int, top_m: Int, bottom_m: Int }
data Cut { section: Int, offset_cm: Centimeters }
data ShownPiece { core: Int, top_m: Meters, bottom_m: Meters, top: Cut, bottom: Cut }
data Splice is Json { pieces: List<ShownPiece> }
data Served { id: Text, depth_m: Meters }
data Gap { top_m: Meters, bottom_m: Meters }
data Extent is Json { top_m: Meters, bottom_m: Meters }
data Record is Json { items: List<Served>, gaps: List<Gap>, next: Text? }

// Starts the server, and waits until it says that it's ready.
fn start() -> exec.Child {
  program = settings.program("PROGRAM") else panic("PROGRAM isn't set")
  admin = [
    exec.EnvVar { name: "ADMIN_NAME", value: "chief" },
    exec.EnvVar { name: "ADMIN_PASSWORD", value: password },
  ]

  options = exec.Start {
    output: :pipe,
    error: :inherit,
    settings: admin,
    overrides: exec.any_environment(),
  }

  :started(server) = exec.start(program, options) else panic("the server didn't start")
  if Exec.stream(server, :output)?.next() is none { panic("the server didn't start") }
  server
}

fn log_in_with_every_role(edit api: web.Client, url: Url) {
  login = json.object().put("name", "chief").put("password", password).finish()
  api.auth = web.bearer_from_secret(api.post_json<Session>("/login", login).token, url)
  roles = `{"roles":["lab_lead","technician","correlator"]}`
  _ = api.request("/members/chief/roles", web.Request { method: "PUT", body: :json(roles) })
}

// Logs a core of 100 m, and samples each centimeter of it. Returns the samples' ids, from the top.
fn record_core(api: web.Client) -> List<Text> {
  _ = api.post("/types", :json(`{"name":"ms","values":{"kind":"number","unit":"SI"}}`))
  core = json.object().put("hole", "A").put("core", 1).put("top_m", 0)
  _ = api.post("/cores", :json(core.put("section_lengths_cm", List.filled(100, 100)).finish()))

  samples = List.filled_by(largest_batch, i => Reading {
    section: i / 100 + 1,
    offset_cm: i % 100,
    value: i,
  })

  batch = json.object().put("type", "ms").put("hole", "A").put("core", 1).put("samples", samples)
  api.post_json<Recorded>("/samples", batch.finish()).ids
}

// Ties sample i to a depth of 2i m, and gives it a piece of its own, with a gap below. Each
// section's bottom is tied too, and each tie is sent eight times, which nearly fills the largest
// body.
fn correlate(api: web.Client) {
  var ties = List.filled_by(largest_batch, i => Tie {
    section: i / 100 + 1,
    offset_cm: i % 100,
    depth_m: 2 * i,
  })

  for section in 1..=100 {
    ties.push(Tie { section, offset_cm: 100, depth_m: 200 * section })
  }

  ties = List.filled(8, ties).flat_map(each => each)
  scale = json.object().put("name", "long").put("cores", [CoreTies { hole: "A", core: 1, ties }])
  _ = api.post("/scales", :json(scale.finish()))

  pieces = List.filled_by(largest_batch, i => Piece {
    hole: "A",
    core: 1,
    top_m: 2 * i,
    bottom_m: 2 * i + 1,
  })

  splice = json.object().put("name", "dashed").put("scale", "long").put("pieces", pieces)
  _ = api.post("/splices", :json(splice.finish()))
}

// Logs cores of 1 m in hole B, hangs each from the bottom of the one before, and splices them all.
// The rules on saved data read every one of them, within the time that a change is allowed.
fn chain_cores(api: web.Client) {
  _ = tasks.map_index(largest_batch, max_tasks: 20, i => {
    core = json.object().put("hole", "B").put("core", i + 1).put("top_m", 2 * i)
    _ = api.post("/cores", :json(core.put("section_lengths_cm", [100]).finish()))
  })

  cores = List.filled_by(largest_batch, i => {
    above = Point { hole: "B", core: i, section: 1, offset_cm: 100 }
    tie = if i == 0 {
      Tie { section: 1, offset_cm: 0, depth_m: 0 }
    } else {
      Tie { section: 1, offset_cm: 0, matches: above }
    }

    CoreTies { hole: "B", core: i + 1, ties: [tie] }
  })

  _ = api.post("/scales", :json(json.object().put("name", "chain").put("cores", cores).finish()))
  pieces =
    List.filled_by(largest_batch, i => Piece { hole: "B", core: i + 1, top_m: i, bottom_m: i + 1 })
  splice = json.object().put("name", "whole").put("scale", "chain").put("pieces", pieces)
  _ = api.post("/splices", :json(splice.finish()))
}

// Moves the chain's first core up by 1 m, so that all the others follow, and carries the splice.
fn revise_chain(api: web.Client) {
  moved = `
    {"name":"raised","based_on":"chain","cores":[
      {"hole":"B","core":1,"ties":[{"section":1,"offset_cm":0,"depth_m":-1}]}]}
    `
  one_more_piece = `
    {"name":"carried","based_on":"whole","scale":"chain","pieces":[
      {"hole":"A","core":1,"top_m":0,"bottom_m":1}]}
    `
  to_last = `"matches":{"hole":"B","core":10000,"section":1,"offset_cm":0}`
  refused: List<(Url, Text, Int)> = [
    ("/scales", moved.replace(`"B"`, `"A"`), 400),  // It would have 10,001 cores.
    ("/splices", one_more_piece, 400),
    ("/scales", moved.replace(`"depth_m":-1`, to_last), 422),
  ]

  for (path, body, status) in refused {
    if status_of(api, path, web.Request { method: "POST", body: :json(body) }) != status {
      panic("a revision wasn't refused as it should be")
    }
  }

  began = Clock.monotonic()
  _ = api.post("/scales", :json(moved))
  _ = api.post("/splices", :json(`{"name":"carried","based_on":"whole","scale":"raised"}`))
  if Clock.monotonic() - began > 5s { panic("the revisions took more than a few seconds") }
}

fn check_carried(api: web.Client) {
  expected = List.filled_by(largest_batch, i => ShownPiece {
    core: i + 1,
    top_m: Meters(i - 1),
    bottom_m: Meters(i),
    top: Cut { section: 1, offset_cm: 0 },
    bottom: Cut { section: 1, offset_cm: 100 },
  })

  if api.get_json<Splice>("/splices/carried").pieces != expected {
    panic("the carried pieces are wrong")
  }
}

// Extends the chain's first core, which every other hangs from, to the longest that a core may be.
fn extend_core(api: web.Client) {
  lengths = json.object().put("section_lengths_cm", List.filled(100, 1_000)).finish()
  _ = api.request("/cores/B/1/sections", web.Request { method: "PUT", body: :json(lengths) })
}

// Keys are kept for a year, so a member has to be able to hold more than one day's 100,000.
fn use_many_keys(api: web.Client) {
  sample = `{"type":"gra","hole":"A","core":1,"samples":[{"section":1,"offset_cm":0,"value":1}]}`
  _ = api.post("/types", :json(`{"name":"gra","values":{"kind":"number","unit":"g/cm3"}}`))
  _ = tasks.map_index(100_001, max_tasks: 50, i => {
    key = "run-{i}"
    headers = [("idempotency-key", key[..])]
    _ = api.request("/samples", web.Request { method: "POST", headers, body: :json(sample) })
  })
}

fn change_password(edit api: web.Client, url: Url) {
  change = json.object().put("old_password", password).put("new_password", new_password)
  api.auth = web.bearer_from_secret(api.post_json<Session>("/password", change.finish()).token, url)
}

fn status_of(api: web.Client, path: Url, request: web.Request) -> Int {
  :response(response) = api.send(path, request) else panic("the server didn't answer")
  response.status
}

// The scenes fake the hashing of passwords, so this is the only test of the real thing.
fn check_shut_out(leaked: web.Client, url: Url) {
  if status_of(leaked, "/types", web.Request {}) != 401 { panic("an earlier token still works") }
  guest = web.Client { site: web.site(url) }
  for (tried, status) in [(password, 401), (new_password, 200)] {
    login = json.object().put("name", "chief").put("password", tried).finish()
    if status_of(guest, "/login", web.Request { method: "POST", body: :json(login) }) != status {
      panic("the password wasn't changed")
    }
  }
}

fn main() {
  url = settings.url("URL") else panic("URL isn't set")
  var api = web.Client { site: web.site(url) }, server = start()
  log_in_with_every_role(edit api, url)
  ids = record_core(api)
  correlate(api)
  chain_cores(api)
  revise_chain(api)
  extend_core(api)
  use_many_keys(api)
  leaked = copy api
  change_password(edit api, url)

  _ = exec.stop(server, :kill, 0s)
  server = start()
  check_shut_out(leaked, url)
  record = api.get_json<Record>("/splices/dashed/measurements?type=ms&limit={largest_batch}")
  expected = List.filled_by(largest_batch, i => Served { id: ids[i], depth_m: Meters(2 * i) })
  if record.items != expected or record.next is not none { panic("the samples are wrong") }
  gaps = List.filled_by(largest_batch - 1, i => Gap {
    top_m: Meters(2 * i + 1),
    bottom_m: Meters(2 * i + 2),
  })

  if record.gaps != gaps { panic("the gaps are wrong") }

  first = api.get_json<Extent>("/cores/B/1?scale=raised")
  if first != Extent { top_m: -1, bottom_m: 999 } { panic("the correction was lost") }

  last = api.get_json<Extent>("/cores/B/{largest_batch}?scale=chain")
  if last != Extent { top_m: 9_999, bottom_m: 10_000 } {
    panic("the chain's last core is misplaced")
  }

  whole = api.get_json<Record>("/splices/whole/measurements?type=ms")
  if not whole.gaps.is_empty() { panic("the chain has gaps") }
  check_carried(api)

  if exec.stop(server, :term, 10s) is not :exited(0) { panic("the server didn't stop cleanly") }
}
