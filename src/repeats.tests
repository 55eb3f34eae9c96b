// Tests of writes that are sent again with the same idempotency key.
import server/scenarios { Reply, TestClient, day, power_loss, start, wait }
import ./scenes { logged_in, places_at, readme_example, with_server }

fn upload(technician: TestClient, value: Str) -> Reply {
  body = `{"type":"caco3","hole":"A","core":1,"samples":[{"section":2,"offset_cm":100,"value":V}]}`
  technician.with_header("idempotency-key", "run-1").post("/samples", body.replace("V", value))
}

test "an upload that's run again is recorded once, until its key is 365 days old" with scenarios {
  with_server(() => {
    (chief, hole_a) = (readme_example(), "/measurements?type=caco3&hole=A")
    id = upload(chief, "1").text_at("ids.0")

    wait(25h)
    next_day = upload(chief, "1")
    expect next_day.status() == 201 and next_day.text_at("ids.0") == id
    other = upload(chief, "2")
    expect other.status() == 409 and other.text_at("error") == "key_reused"

    wait(day * 364 - 25h)
    power_loss()
    start([])
    returned = logged_in("chief")
    expect upload(returned, "1").text_at("ids.0") == id
    expect places_at(returned, hole_a) == "A1 2.5000"

    wait(day * 2)
    next_year = upload(returned, "1")
    expect next_year.status() == 201 and next_year.text_at("ids.0") != id
    expect places_at(returned, hole_a) == "A1 2.5000, A1 2.5000"
  })
}
