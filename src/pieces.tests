import server/scenarios { Reply, TestClient }
import ./geometry { Offset }
import ./readme { readme_example }
import ./scenes { fault, log_core, pieces_of, with_server }

test "an end that's given as a depth shows the point that a conversion gives" with scenarios {
  with_server(() => {
    chief = readme_example()
    expect pieces_of(chief, "main")
      == ["A1 0 (1, 0) to 3 (2, 150)", "B1 3.5 (1, 66.67) to 6.5 (2, 150)"]
    expect chief.get("/splices/main").json_at("pieces.1.top") == `{"section":1,"offset_cm":66.67}`
  })
}

// Sends the splice `cut`, with one piece of the hole's first core.
fn cut(chief: TestClient, hole: Str, ends: [Text]) -> Reply {
  body = `{"name":"cut","scale":"ccsf","pieces":[{"hole":"HOLE","core":1,ENDS}]}`
  chief.post("/splices", body.replace("HOLE", hole).replace("ENDS", ends.join(",")))
}

fn point(end: Str, section: Int, offset_cm: Offset) -> Text {
  "\"{end}\":\{\"section\":{section},\"offset_cm\":{offset_cm}}"
}

test "an end that's given as a point reads back as sent, with its depth" with scenarios {
  with_server(() => {
    chief = readme_example()
    expect cut(chief, "B", [point("top", 2, 0), `"bottom_m":6`]).status() == 201
    expect pieces_of(chief, "cut") == ["B1 4.75 (2, 0) to 6 (2, 100)"]
  })
}

test "each end is given one way, is in the core, and leaves something between" with scenarios {
  with_server(() => {
    chief = readme_example()
    refused: List<(List<Text>, Text)> = [
      ([point("top", 1, 150), point("bottom", 2, 0)], "422 empty_piece"),
      ([point("top", 2, 10), `"bottom_m":1`], "422 empty_piece"),
      ([`"top_m":9`, point("bottom", 1, 10)], "422 empty_piece"),
      ([`"top_m":0`, point("bottom", 3, 0)], "422 outside_core"),
      ([point("top", 1, 150.01), `"bottom_m":3`], "422 outside_core"),
      ([point("top", 1, 0), `"bottom_m":3.0001`], "422 outside_core"),
      ([point("top", 1, 0), `"top_m":0`, `"bottom_m":3`], "400 bad_request"),
      ([`"top_m":0`, point("bottom", 2, 150), `"bottom_m":3`], "400 bad_request"),
      ([`"top_m":0`], "400 bad_request"),
      ([`"bottom_m":3`], "400 bad_request"),
    ]

    for (ends, expected) in refused {
      expect fault(cut(chief, "A", ends)) == "{expected} pieces[0]"
    }

    log_core(chief, "Z", 1, 100_000)
    expect fault(cut(chief, "Z", [point("top", 1, 0), point("bottom", 1, 0.01)]))
      == "422 too_deep pieces[0]"
    expect chief.get("/splices/cut").status() == 404
  })
}

test "an end's point doesn't name a core" with scenarios {
  with_server(() => {
    ends: List<Text> = [`"top":{"section":1,"offset_cm":0,"hole":"A"}`, `"bottom_m":3`]
    expect fault(cut(readme_example(), "A", ends)) == "400 unknown_name pieces[0].top.hole"
  })
}
