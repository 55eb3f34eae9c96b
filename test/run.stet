// Tries the built server, with real sockets and files, on the largest batches that it takes. It's
// run in an empty folder, with the program's path in PROGRAM, a free port in PORT, and that port's
// address in URL.
import exec
import json { Json }
import settings
import web

const largest_batch = 10_000
const password = "a long password"

type Meters = Decimal(4)

data Session is Json { token: Text }
data Recorded is Json { ids: List<Text> }
data Reading is Json { section: Int, offset_cm: Int, value: Int }
data Tie is Json { section: Int, offset_cm: Int, depth_m: Int }
data CoreTies is Json { hole: Text, core: Int, ties: List<Tie> }
data Piece is Json { hole: Text, core: Int, top_m: Int, bottom_m: Int }
data Served { id: Text, depth_m: Meters }
data Gap { top_m: Meters, bottom_m: Meters }
data Record is Json { items: List<Served>, gaps: List<Gap>, next: Text? }

// Starts the server, and waits until it says that it's ready.
fn start() -> exec.Child {
  program = settings.program("PROGRAM") else panic("PROGRAM isn't set")
  admin = [
    exec.EnvVar { name: "ADMIN_NAME", value: "chief" },
    exec.EnvVar { name: "ADMIN_PASSWORD", value: password },
  ]

  options = exec.Start {
    output: :pipe,
    error: :inherit,
    settings: admin,
    overrides: exec.any_environment(),
  }

  :started(server) = exec.start(program, options) else panic("the server didn't start")
  if Exec.stream(server, :output)?.next() is none { panic("the server didn't start") }
  server
}

fn log_in_with_every_role(edit api: web.Client, url: Url) {
  login = json.object().put("name", "chief").put("password", password).finish()
  api.auth = web.bearer_from_secret(api.post_json<Session>("/login", login).token, url)
  roles = `{"roles":["lab_lead","technician","correlator"]}`
  _ = api.request("/members/chief/roles", web.Request { method: "PUT", body: :json(roles) })
}

// Logs a core of 100 m, and samples each centimeter of it. Returns the samples' ids, from the top.
fn record_core(api: web.Client) -> List<Text> {
  _ = api.post("/types", :json(`{"name":"ms","values":{"kind":"number","unit":"SI"}}`))
  core = json.object().put("hole", "A").put("core", 1).put("top_m", 0)
  _ = api.post("/cores", :json(core.put("section_lengths_cm", List.filled(100, 100)).finish()))

  samples = List.filled_by(largest_batch, i => Reading {
    section: i / 100 + 1,
    offset_cm: i % 100,
    value: i,
  })

  batch = json.object().put("type", "ms").put("hole", "A").put("core", 1).put("samples", samples)
  api.post_json<Recorded>("/samples", batch.finish()).ids
}

// Ties sample i to a depth of 2i m, and gives it a piece of its own, with a gap below.
fn correlate(api: web.Client) {
  var ties = List.filled_by(largest_batch, i => Tie {
    section: i / 100 + 1,
    offset_cm: i % 100,
    depth_m: 2 * i,
  })

  ties.push(Tie { section: 100, offset_cm: 100, depth_m: 2 * largest_batch })
  scale = json.object().put("name", "long").put("cores", [CoreTies { hole: "A", core: 1, ties }])
  _ = api.post("/scales", :json(scale.finish()))

  pieces = List.filled_by(largest_batch, i => Piece {
    hole: "A",
    core: 1,
    top_m: 2 * i,
    bottom_m: 2 * i + 1,
  })

  splice = json.object().put("name", "dashed").put("scale", "long").put("pieces", pieces)
  _ = api.post("/splices", :json(splice.finish()))
}

fn main() {
  url = settings.url("URL") else panic("URL isn't set")
  var api = web.Client { site: web.site(url) }, server = start()
  log_in_with_every_role(edit api, url)
  ids = record_core(api)
  correlate(api)

  _ = exec.stop(server, :kill, 0s)
  server = start()
  record = api.get_json<Record>("/splices/dashed/measurements?type=ms&limit={largest_batch}")
  expected = List.filled_by(largest_batch, i => Served { id: ids[i], depth_m: Meters(2 * i) })
  if record.items != expected or record.next is not none { panic("the samples are wrong") }
  gaps = List.filled_by(largest_batch - 1, i => Gap {
    top_m: Meters(2 * i + 1),
    bottom_m: Meters(2 * i + 2),
  })

  if record.gaps != gaps { panic("the gaps are wrong") }

  if exec.stop(server, :term, 10s) is not :exited(0) { panic("the server didn't stop cleanly") }
}
