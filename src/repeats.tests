// Tests of writes that are sent again with the same idempotency key.
import server/scenarios { Reply, TestClient, day, power_loss, start, stored_rows, wait }
import ./readme { readme_example }
import ./scenes { give_roles, logged_in, member_with, places_at, with_server }
import ./writes { every_write, Write }

fn upload(technician: TestClient, value: Str) -> Reply {
  body = `{"type":"caco3","hole":"A","core":1,"samples":[{"section":2,"offset_cm":100,"value":V}]}`
  technician.with_header("idempotency-key", "run-1").post("/samples", body.replace("V", value))
}

test "an upload that's run again is recorded once, until its key is 365 days old" with scenarios {
  with_server(() => {
    (chief, hole_a) = (readme_example(), "/measurements?type=caco3&hole=A")
    id = upload(chief, "1").text_at("ids.0")

    wait(25h)
    next_day = upload(chief, "1")
    expect next_day.status() == 201 and next_day.text_at("ids.0") == id
    other = upload(chief, "2")
    expect other.status() == 409 and other.text_at("error") == "key_reused"

    wait(day * 364 - 25h)
    power_loss()
    start([])
    returned = logged_in("chief")
    expect upload(returned, "1").text_at("ids.0") == id
    expect places_at(returned, hole_a) == "A1 2.5000"

    wait(day * 2)
    next_year = upload(returned, "1")
    expect next_year.status() == 201 and next_year.text_at("ids.0") != id
    expect places_at(returned, hole_a) == "A1 2.5000, A1 2.5000"
  })
}

// These take no notice of a key, as NOTES.md says.
const sign_in_paths: List<Text> = ["/join", "/login", "/logout", "/password"]

fn send_with_key(write: Write, client: TestClient, key: Int) -> (Int, Text) {
  reply = write.send(client.with_header("idempotency-key", "write-{key}"))
  (reply.status(), reply.body)
}

fn saved_data() -> List<scenarios.StoredRow> {
  stored_rows().filter(row => not row.table.starts_with("kit_"))
}

type HourOfYear = Int where 0 <= it < 365 * 24

// Each step is a time since the first writes, and whether the power fails then.
test "every write is done once for 365 days, however often it's repeated" (
  steps: [(HourOfYear, Bool); 3],
) with scenarios {
  set_time_limit(120s)
  with_server(() => {
    all = every_write().filter(write => not sign_in_paths.has(write.path))
    var chief = logged_in("chief")
    replies = List.filled_by(all.size, i => send_with_key(all[i], chief, i))
    expect replies.all(reply => reply.0 < 300)
    (began, saved) = (Clock.monotonic(), saved_data())

    ages = steps.map(((hour, restarts)) => (1h * hour, restarts)).sorted()
    for (age, restarts) in ages + [(day * 365 - 1m, false)] {
      wait(began + age - Clock.monotonic())
      if restarts {
        power_loss()
        start([])
      }

      chief = logged_in("chief")
      for i, write in all {
        expect send_with_key(write, chief, i) == replies[i]
        expect send_with_key(write, chief, (i + 1) % all.size).1.contains("key_reused")
      }

      expect saved_data() == saved
    }

    // The repeats didn't make the keys last any longer, so each is free for another request.
    wait(2m)
    for i in 0..all.size {
      new_type = `{"name":"NAME","values":{"kind":"text"}}`.replace("NAME", "type{i}")
      expect send_with_key(Write { method: "POST", path: "/types", body: new_type }, chief, i).0
        == 201
    }
  })
}

test "a dismissed member can't repeat a write to be shown its reply" with scenarios {
  with_server(() => {
    ann = member_with("ann", ["lab_lead"]).with_header("idempotency-key", "first")
    body = `{"name":"smell","values":{"kind":"text"}}`
    expect ann.post("/types", body).status() == 201 and ann.post("/types", body).status() == 201
    give_roles("ann", [])
    repeated = ann.post("/types", body)
    expect repeated.status() == 409 and not repeated.contains("smell")
  })
}

test "a dismissed member's repeat is neither shown nor done, for as long as its key lasts"
    with scenarios {
  with_server(() => {
    _ = readme_example()
    id = upload(member_with("ann", ["technician"]), "1").text_at("ids.0")
    give_roles("ann", [])
    wait(day * 364)
    repeated = upload(logged_in("ann"), "1")
    expect repeated.status() == 409 and not repeated.contains(id)

    give_roles("ann", ["technician"])
    ann = logged_in("ann")
    expect upload(ann, "1").text_at("error") == "already_done"
    expect places_at(ann, "/measurements?type=caco3&hole=A") == "A1 2.5000"
  })
}
