import server/scenarios { TestClient, move_clock, power_loss, start }
import ./scenes {
  define_type, fault, log_core, member_with, record_at, with_server, withdraw_samples,
}

// Returns a technician, once there's a type called ms and a core A-1.
fn ready_technician() -> TestClient {
  tech = member_with("tom", ["lab_lead", "technician"])
  define_type(tech, "ms")
  log_core(tech, "A", 1, 0)
  tech
}

// A batch whose first sample is good.
fn batch_ending_with(last: Str) -> Text {
  good = `{"section":1,"offset_cm":2,"value":1}`
  [`{"type":"ms","hole":"A","core":1,"samples":[`, good, ",", last, "]}"].join("")
}

test "a technician records values by section and offset" with scenarios {
  with_server(() => {
    (tech, correlator) = (ready_technician(), member_with("cora", ["correlator"]))
    body = batch_ending_with(`{"section":2,"offset_cm":150,"value":7.50}`)
    expect correlator.post("/samples", body).status() == 403

    sample = correlator.get("/samples/{tech.post("/samples", body).text_at("ids.1")}")
    expect sample.int_at("section") == 2 and sample.json_at("offset_cm") == "150.00"
    expect sample.json_at("value") == "7.50" and sample.text_at("recorded.by") == "tom"
    expect correlator.get("/samples/nothing").status() == 404
  })
}

test "a batch is refused for one bad sample, and the refusal says which" with scenarios {
  with_server(() => {
    tech = ready_technician()
    for (last, code, field) in [
      (`{"section":2,"offset_cm":150.01,"value":1}`, "outside_core", "samples[1]"),
      (`{"section":3,"offset_cm":0,"value":1}`, "outside_core", "samples[1]"),
      (`{"section":1,"offset_cm":0,"value":-1}`, "bad_value", "samples[1].value"),
      (`{"section":1,"offset_cm":0,"value":"high"}`, "bad_value", "samples[1].value"),
    ] {
      expect fault(tech.post("/samples", batch_ending_with(last))) == "422 {code} {field}"
    }

    good = batch_ending_with(`{"section":1,"offset_cm":0,"value":1}`)
    expect tech.post("/samples", good.replace(`"ms"`, `"gra"`)).status() == 404
    expect tech.post("/samples", good.replace(`"A"`, `"B"`)).status() == 404
  })
}

test "a withdrawn sample keeps its place, its value and its first reason" with scenarios {
  with_server(() => {
    tech = ready_technician()
    id = record_at(tech, "ms", "A", 1, [(2, 40)])[0]
    expect withdraw_samples(tech, [id, "nothing"]).status() == 404
    for reason in ["wrong section", "again"] {
      expect withdraw_samples(tech, [id], reason).status() == 204
    }

    sample = tech.get("/samples/{id}")
    expect sample.text_at("withdrawal.reason") == "wrong section"
    expect sample.int_at("section") == 2 and sample.json_at("offset_cm") == "40.00"
    expect sample.int_at("value") == 0
  })
}

data Listed { id: Text }
data Page is Json { items: List<Listed>, next: Text? }

// This order comes from the ids, which begin with the time.
test "samples at one point are listed in the order recorded, even if the clock goes back"
    with scenarios {
  with_server(() => {
    tech = ready_technician()
    var recorded = record_at(tech, "ms", "A", 1, List.filled(1_500, (1, 10)))
    recorded.append(record_at(tech, "ms", "A", 1, [(1, 10), (1, 10)]))
    move_clock(-1h)
    recorded.append(record_at(tech, "ms", "A", 1, [(1, 10), (1, 10)]))
    power_loss()
    move_clock(-1h)
    start([])
    recorded.append(record_at(tech, "ms", "A", 1, [(1, 10), (1, 10)]))

    first = json.decode<Page>(tech.get("/measurements?type=ms").body)
    rest = json.decode<Page>(tech.get("/measurements?type=ms&cursor={first.next else ""}").body)
    expect (first.items + rest.items).map(item => item.id) == recorded
  })
}
