// Tests that a list of samples takes its own cursors, and no others.
import server/scenarios { Reply, TestClient, power_loss, start }
import ./scenes { define_type, depths_in, readme_example, record_at, with_server }

fn is_bad_cursor(reply: Reply) -> Bool {
  reply.status() == 400 and reply.text_at("error") == "bad_cursor"
}

// README.md's example, with a sample in A-1 at 2.5 m and a second type.
fn three_samples() -> TestClient {
  chief = readme_example()
  _ = record_at(chief, "caco3", "A", 1, [(2, 100)])
  define_type(chief, "ms")
  chief
}

test "a cursor is refused by any list but its own, where it outlasts a restart" with scenarios {
  with_server(() => {
    (chief, list) = (three_samples(), "/measurements?type=caco3&scale=ccsf")
    first = chief.get("{list}&limit=1")
    expect depths_in(first) == [2.5]
    next = first.text_at("next")
    expect depths_in(chief.get("{list}&limit=5&cursor={next}")) == [2.8, 4]
    power_loss()
    start([])
    expect depths_in(chief.get("{list}&limit=5&cursor={next}")) == [2.8, 4]

    others: List<Text> = [
      "/measurements?type=caco3",
      "/measurements?type=ms&scale=ccsf",
      "{list}&hole=B",
      "{list}&to_m=3",
      "/splices/main/measurements?type=caco3&scale=ccsf",
    ]
    for other in others { expect is_bad_cursor(chief.get("{other}&cursor={next}")) }
    expect is_bad_cursor(chief.get("{list}&cursor={first.text_at("items.0.id")}"))
  })
}

test "a cursor works however its list is asked for" with scenarios {
  with_server(() => {
    chief = three_samples()
    first = chief.get("/measurements?type=caco3&hole=A&hole=B&from_m=1&limit=1")
    expect depths_in(first) == [2.2]
    same = "/measurements?from_m=1.00&hole=B&hole=A&hole=B&scale=drilled&type=caco3"
    expect depths_in(chief.get("{same}&cursor={first.text_at("next")}")) == [2.5, 3]

    spliced = "/splices/main/measurements?type=caco3"
    top = chief.get("{spliced}&limit=1")
    expect depths_in(top) == [2.5]
    expect depths_in(chief.get("{spliced}&scale=ccsf&cursor={top.text_at("next")}")) == [4]
  })
}
